// These tests break each rule in rules.stet on purpose. The mutations never do, so nothing else
// would notice if a rule were weakened or removed.

const assays = Database { name: "Assays", description: "" }
const model = Application { name: "Model", description: "", needs: ["assays"], target_days: 3 }

fn sample_state() -> State {
  var sample = State {}
  sample.book.databases.insert("assays", assays)
  sample.book.databases.insert("spare", Database { ..assays, name: "Spare" })
  sample.book.applications.insert("model", model)
  sample
}

// Returns whether the rules let `user_id` make this edit to the sample.
fn is_allowed(user_id: Str, role: Role = :engineer, make_edit: fn(edit State)) -> Bool {
  before = sample_state()
  var after = copy before, tx = saved_state.fake_tx(user_id, Moment.epoch(), role.rank())
  make_edit(edit after)
  saved_state.run_rules(before, after, edit tx)
  tx.broken_rule is none
}

test "only a lead can set someone else's name" {
  expect is_allowed("ann", it => it.names.put("ann", "Ann"))
  expect not is_allowed("bo", it => it.names.put("ann", "Ann"))
  expect is_allowed("bo", :lead, it => it.names.put("ann", "Ann"))
}

test "only a lead can change the databases" {
  role = each(Role.engineer, Role.lead)
  renamed = Database { ..assays, name: "Lab" }
  expect is_allowed("bo", role, it => it.book.databases.put(each("assays", "new"), renamed))
    == (role is :lead)
}

test "only a lead can change the applications" {
  role = each(Role.engineer, Role.lead)
  relaxed = Application { ..model, target_days: 99 }
  expect is_allowed("bo", role, it => it.book.applications.put("model", relaxed)) == (role is :lead)
  expect is_allowed("bo", role, it => it.book.applications.remove("model")) == (role is :lead)
}

test "an application's databases exist, and stay" {
  broken = Application { ..model, needs: ["assays", "gone"] }
  expect not is_allowed("lena", :lead, it => it.book.applications.put("model", broken))
  expect not is_allowed("lena", :lead, it => it.book.databases.remove("assays"))
  expect is_allowed("lena", :lead, it => it.book.databases.remove("spare"))
}

test "only a lead can change the time zone" {
  role = each(Role.engineer, Role.lead)
  expect is_allowed("bo", role, it => it.book.time_zone = "Asia/Tokyo") == (role is :lead)
}
