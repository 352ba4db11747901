// The rules that every change has to follow, whichever mutation makes it. `stet prove` shows that
// none can break one, and state.tests shows that each rule refuses a bad change.
part of state

pub State is saved_state.Stored {
  keeps_members = true
  keeps_jobs = true
  staff_role = Role.lead.rank()  // The lowest rank for an export that takes `Staff`.

  fn rules(before: State, after: State, edit tx: saved_state.Tx) {
    // A new table won't compile until it's listed here.
    State { names, book } = after
    Logbook { time_zone, databases, applications } = book
    is_lead = tx.role >= Role.lead.rank()

    only_own_name = names.all_changes(before.names, (member_id, _, _) => member_id == tx.user_id)
    tx.guard_rule("only a lead can set someone else's name", only_own_name or is_lead)

    is_same_setup = time_zone == before.book.time_zone
      and databases.all_changes(before.book.databases, (_, _, _) => false)
      and applications.all_changes(before.book.applications, (_, _, _) => false)
    kept_setup = tx.keeps_rule("only a lead can change what's tracked", is_same_setup or is_lead)
    proved require kept_setup
  }

  // A start tests these on all of the saved rows too.
  fn invariants(before: State, after: State, edit checks: saved_state.Checks) {
    Logbook { databases, applications, .. } = after.book

    needs_exist = applications.all_new_values(
      before.book.applications,
      application => application.needs,
      needs => needs.all(id => databases.has(id)),
    )
    kept_needs = checks.keeps_rule("an application's databases exist", needs_exist)
    proved require kept_needs

    only_unused = databases.all_changes(before.book.databases, (id, _, _) => {
      databases.has(id) or not after.book.is_needed(id)
    })

    kept_databases = checks.keeps_rule("a database that's in use isn't removed", only_unused)
    proved require kept_databases
  }
}
