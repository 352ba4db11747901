import server/access_test { Customer }
import server/scenarios { anonymous }
import server/two_worlds
import ./helpers { add_application, add_database, add_person, add_tested, set_period, signed_in }
import ./main { play }
import ./people

// The whole team shares one log. This finds each export by itself, and fails if it shows the log to
// a visitor, or if a role can use more than it should.
test "each route refuses those who may not use it" with scenarios {
  set_time_limit(5m)
  access_test.run(play, set_up_users, [:shared("/*")])
}

// The test above lets a `:shared` route send anything. This one plays a scene twice, changing only
// a secret, and fails if any route then sends an outsider something different.
test "only leads can tell what an engineer's email address is" with scenarios {
  set_time_limit(5m)
  two_worlds.run(play, worlds => {
    (admin, (bo, _)) = (signed_in("admin"), add_person("bo"))
    _ = worlds.secretly_either(
      owner: admin,
      outsiders: [bo, anonymous()],
      () => admin.post_call(Server.people.invite("Ann", "ann@example.com", :engineer)),
      () => admin.post_call(Server.people.invite("Ann", "amy@example.com", :engineer)),
    )
  })
}

// Only what follows `except` is open to a lower role, so a new route is expected to refuse them.
const only_for_admins = """
  /_calls/people/* except /_calls/people/list /_calls/people/invite /_calls/people/withdraw
  /_calls/people/set_disabled
  """

const only_for_leads: List<Text> = [
  "/_calls/people/*",
  "/_calls/applications/*",
  "/_calls/calendar/set_zone",
  "/_calls/places/* except /_calls/places/list",
  "/_calls/databases/* except /_calls/databases/list /_calls/databases/summaries",
]

const only_for_the_team = """
  /_calls/* except /_calls/account/join /_calls/account/sign_in /_calls/reset/* /_calls/session
  /_calls/sign_out
  """

// This is called for each of two users, on one server, and gives each export something to work on.
fn set_up_users(name: Str) -> Customer {
  (user, signed_out, admin) = (add_person(name).0, add_person("old-{name}").0, signed_in("admin"))
  expect signed_out.post("/_calls/sign_out", "").status() == 204
  ((lead, _), (leaver, leaver_id)) =
    (add_person("lead-{name}", :lead), add_person("left-{name}", :lead))
  admin.send(Server.people.set_disabled(leaver_id, true))

  database_id = add_database(lead, "Assays of {name}")
  _ = add_application(lead, "Model of {name}", [database_id])
  _ = add_tested(user, database_id, 25, :worked, "NAS of {name}")
  set_period(lead, "NAS of {name}", 30)

  Customer {
    people: [user],
    staff: [copy admin, copy lead],
    staff_only: only_for_leads,
    refused: [
      (signed_out, only_for_the_team),
      (leaver, only_for_the_team),
      (lead, only_for_admins),
    ],
  }
}
