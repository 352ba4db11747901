// Every helper that test files share, apart from `play`, which is in main.tests since it runs main.
//
// `Server.FILE.NAME(…)` makes the call that the page would. A client's `send` sends it and returns
// the result, or fails as it would on the page. `post_call` returns the whole reply.
import calls { Edit, Seen }
import random
import test_tabs { BrowserTab, css }
import time { Date }
import extra/data_table { Query }
import server/scenarios {
  Checkpoint, TestClient, anonymous, as_user, becomes_true, checkpoint, last_as_reply,
}
import ./account
import ./applications
import ./backups { Batch, InFull, Whereabouts }
import ./databases
import ./failing { Failing }
import ./outlook
import ./people
import ./places
import ./records { Outcome, Period, Report, reading_of }
import ./reset
import ./roles { Role }
import ./standing { Standing }
import ./trials

// ## Days

// A scene starts on March 1, 2027, which is `february(29)`.
pub fn february(day: Int) -> Date {
  Date.of(2027, 1, 31)?.plus_days(day) else panic("that's a date")
}

pub fn march(day: Int) -> Date { february(28 + day) }

// ## People

// Someone's address is NAME@example.com unless it's given, and every password is "a-password".
fn address_of(name: Str) -> Text { "{name.lower_ascii()}@example.com" }

// The settings in `play` add an admin, who is `signed_in("admin")`.
pub fn signed_in(name: Str) -> TestClient {
  signing_in = Server.account.sign_in(address_of(name), "a-password")
  as_user(name).with_login(anonymous().post_call(signing_in))
}

// Returns the code in the link that they're mailed.
pub fn invite(sender: TestClient, name: Str, role: Role = :engineer, address: Str? = none) -> Text {
  (email, since) = (Text(address else address_of(name)), checkpoint())
  sender.send(Server.people.invite(name, email, role))
  code_mailed_to(email, since)
}

// Returns the code in the newest mail to that address, which starts with a link that ends in it.
pub fn code_mailed_to(address: Str, since: Checkpoint) -> Text {
  to_them: Text = "MAIL {address}"
  expect becomes_true(20s, () => not since.outgoing_calls(to_them).is_empty())
  line = copy last_as_reply(since.outgoing_calls(to_them)).body.lines()[0]
  Text(line.cut('#').1 else panic("a link has a code"))
}

pub fn follow_link(code: Str) {
  anonymous().send(Server.reset.set_password(code, "a-password"))
}

// The admin invites someone, who accepts and signs in. Returns them, and their account's id.
pub fn add_person(name: Str, role: Role = :engineer) -> (TestClient, Text) {
  admin = signed_in("admin")
  follow_link(invite(admin, name, role))
  (signed_in(name), id_of(admin, name))
}

pub fn id_of(staff: TestClient, name: Str) -> Text {
  everyone = staff.send(Server.people.list())
  copy (everyone.first_where(it => it.email == address_of(name)) else panic("not listed")).id
}

// ## Changing the log

pub fn add_database(lead: TestClient, name: Str) -> Text {
  lead.send(Server.databases.add(databases.Details { name, description: "" }))
}

pub fn add_application(lead: TestClient, name: Str, needs: [Text], target_days: Int = 3) -> Text {
  details = applications.Details { name, description: "", needs, target_days }
  lead.send(Server.applications.add(details))
}

pub fn add_backup(
  engineer: TestClient,
  database_id: Str,
  day: Date,
  location: Str = "NAS",
) -> Text {
  engineer.send(Server.backups.record(Batch { day, database_ids: [database_id], location }))[0]
}

pub fn add_trial(
  engineer: TestClient,
  backup_id: Str,
  outcome: Outcome,
  tried_on: Date = february(29),
  notes: Str = "",
) -> Text {
  engineer.send(Server.trials.record(backup_id, Report { outcome, tried_on, notes }))
}

// Records a backup, and a trial of it that was run on the same day.
pub fn add_tested(
  engineer: TestClient,
  database_id: Str,
  day: Int,
  outcome: Outcome,
  location: Str = "NAS",
) -> Text {
  id = add_backup(engineer, database_id, february(day), location)
  _ = add_trial(engineer, id, outcome, february(day))
  id
}

pub fn retire(engineer: TestClient, backup_id: Str, may_fail: List<Failing> = []) {
  found = backup_in_full(engineer, backup_id)
  (seen, count) = (Seen.of(found.backup.standing), Seen.of(Int(found.corrections.size)))
  engineer.send(Server.backups.retire(backup_id, seen, count, may_fail, "Expired"))
}

pub fn correct_place(
  engineer: TestClient,
  backup_id: Str,
  location: Str,
  may_expire: Bool = false,
  may_fail: List<Failing> = [],
) {
  was = backup_in_full(engineer, backup_id).backup.location
  _ = engineer.send(
    Server.backups.correct_place(backup_id, may_expire, may_fail, moving(was, location))
  )
}

pub fn moving(from: Str, to: Str) -> Edit<Whereabouts> {
  Edit.of(Whereabouts { location: from }, Whereabouts { location: to })
}

pub fn set_period(lead: TestClient, place: Str, period: Period?) {
  seen = Seen.of(lead.send(Server.places.effect_of(reading_of(place), period)))
  lead.send(Server.places.set_period(reading_of(place), period, seen))
}

// ## Reading the log

// Gives the id of a backup that isn't retired.
pub fn find_backup(reader: TestClient, database: Str, day: Int, location: Str = "NAS") -> Text {
  rows =
    reader.send(Server.backups.list(Query { search: "{database} {location} {february(day)}" })).rows
  rows.first_where(it => it.standing is not :retired)?.id else panic("that has been recorded")
}

pub fn backup_in_full(reader: TestClient, id: Str) -> InFull { reader.send(Server.backups.one(id)) }

// Gives a backup's standing, and how many failures it has on record.
pub fn standing_and_failures(reader: TestClient, id: Str) -> (Standing, Int) {
  listed = backup_in_full(reader, id).backup
  (listed.standing, listed.failures)
}

// ## On the page

pub fn sign_in_by_form(tab: BrowserTab, name: Str, password: Str) {
  tab.type("Email", address_of(name))
  tab.type("Password", password)
  tab.click("Sign in")
}

// Gives the top of a backup's screen: its standing, its place, its last day, and any other copies.
pub fn facts(tab: BrowserTab) -> List<Text> { tab.texts(css(".facts dd")) }

pub const place_field = "Where it's kept"

// Opens the dialog if it isn't open, and sends it. Any warning is left for the test to answer.
pub fn correct_place_by_form(tab: BrowserTab, place: Str) {
  if not tab.is_visible("Save correction") { tab.click("Correct place") }
  tab.type(place_field, place)
  tab.press_in(place_field, "enter")
}

// This also gives a reason, so that it only remains to press "Retire it".
pub fn open_retire_dialog(tab: BrowserTab) {
  tab.click("Retire")
  tab.type("Reason", "It's gone")
}

// ## Drawing at random

pub fn pick(choices: [Text], edit rng: random.Rng) -> Text { choices[rng.below(choices.size)] }

// ## The teams that most scenes start with

// Lena is the lead, and Ann and Bo are engineers. The rest are ids. The application "Resource
// model" needs "Drill holes" and "Assays", and can afford to lose 3 days. Nothing needs "Surveys".
pub data Team {
  lena: TestClient,
  ann: TestClient,
  bo: TestClient,
  holes: Text,
  assays: Text,
  surveys: Text,
  model: Text,
}

pub fn Team.new(target_days: Int = 3) -> Team {
  (lena, _) = add_person("lena", :lead)
  (holes, assays) = (add_database(lena, "Drill holes"), add_database(lena, "Assays"))
  surveys = add_database(lena, "Surveys")
  model = add_application(lena, "Resource model", [holes, assays], target_days)
  Team { lena, ann: add_person("ann").0, bo: add_person("bo").0, holes, assays, surveys, model }
}

// Gives the resource model's.
pub fn Team.recovery_day(self) -> Date? { @bo.send(Server.outlook.of(@model)).recovery_day }

// The resource model can afford to lose 30 days here, and both of its databases have these:
//
//     February 24   untested, at NAS
//     February 22   proven, at NAS
//     February 10   proven, at Tape
pub fn with_nas_and_tape() -> Team {
  team = Team(target_days: 30)
  for id in [team.holes, team.assays] {
    _ = (add_tested(team.ann, id, 10, :worked, "Tape"), add_tested(team.ann, id, 22, :worked))
    _ = add_backup(team.ann, id, february(24))
  }

  team
}

// As above, but NAS keeps backups for 14 days, there are none from February 24, and Assays of
// February 22 was recorded at "NSA".
pub fn with_a_slip() -> Team {
  team = Team(target_days: 30)
  for (id, place) in [(team.holes, "NAS"), (team.assays, "NSA")] {
    _ = (
      add_tested(team.ann, id, 10, :worked, "Tape"),
      add_tested(team.ann, id, 22, :worked, place),
    )
  }

  set_period(team.lena, "NAS", 14)
  team
}

// Gives the resource model a history in which each day goes differently:
//
//     February   Drill holes          Assays
//     28         proven               no backup
//     27         untested             untested, in two places
//     26         untested             failed
//     25         proven               untested
//     23         proven, and failed   proven
//     20         untested             untested
pub fn Team.add_history(self) {
  _ = add_tested(@ann, @holes, 28, :worked)
  for id in [@holes, @assays, @surveys] { _ = add_backup(@ann, id, february(27)) }
  _ = add_backup(@ann, @assays, february(27), "Tape")
  _ = (add_backup(@ann, @holes, february(26)), add_tested(@bo, @assays, 26, :failed))
  _ = (add_tested(@ann, @holes, 25, :worked), add_backup(@ann, @assays, february(25)))
  _ = (add_tested(@ann, @holes, 23, :failed), add_tested(@ann, @holes, 23, :worked, "Tape"))
  _ = add_tested(@bo, @assays, 23, :worked)
  for id in [@holes, @assays] { _ = add_backup(@ann, id, february(20)) }
}
