// The databases that the team backs up.
import calls
import icons { Icon }
import locale
import time { Date }
import extra/data_table { actions_column, column }
import widgets/dialog
import ../../src/account
import ../../src/databases { Summary }
import ./database_forms { DatabaseEditor, NewDatabase }
import ./layout { Shell }

view DatabasesScreen() at "/databases" in Shell {
  live all = await Server.databases.summaries()
  live is_lead = await Server.account.is_lead()
  live table = data_table.table(@all, database => database.id, columns(@is_lead))
  var is_adding = false
  var editing_id: Text? = none

  <title>"Databases"</title>
  <header>
    <hgroup>
      <h1>"Databases"</h1>
      <p>"Everything that the applications draw on."</p>
    </hgroup>
    if @is_lead {
      <button class="primary" on.click={@is_adding = true}>
        <Icon name={icons.plus}/>"Add a database"
      </button>
    }
  </header>
  <data_table.Table table={@table} label="Databases" empty="A lead hasn't added any databases yet.">
    view cell(database, field) {
      match field {
        "needed_by" => "{if database.needed_by.is_empty() { "Nothing" } else { database.needed_by.join(", ") }}"
        "latest_backup" => <Day day={database.latest_backup}/>
        "latest_proven" => <Day day={database.latest_proven}/>
        "actions" => <Actions database={database} on.change={@editing_id = database.id}/>
        else => {
          <strong>
            <a href="/backups?filter=database:{database.id}">{database.details.name}</a>
          </strong>
          <small class="below">{database.details.description}</small>
        }
      }
    }
  </data_table.Table>
  if @table.page_count > 1 { <data_table.Footer table={@table}/> }
  if @is_adding { <NewDatabase on.close={@is_adding = false}/> }
  if @all.first_where(database => database.id == @editing_id) is some(database) {
    <DatabaseEditor database={database} on.close={@editing_id = none}/>
  }
}

fn columns(is_lead: Bool) -> List<data_table.Column> {
  var shown: List<data_table.Column> = [
    column("details.name", "Database", cell_class: "wrap"),
    column("needed_by", "Needed by", sortable: false, cell_class: "wrap"),
    column("latest_backup", "Latest backup"),
    column("latest_proven", "Latest proven backup"),
  ]

  if is_lead { shown.push(actions_column("Actions", width: 96)) }
  shown
}

view Day(day: Date?) {
  if day is some(known) { "{locale.date(known)}" } else { <span class="muted">"None"</span> }
}

view Actions(database: Summary, on.change) {
  live name = database.details.name
  live decision = calls.deciding_on(database.details)

  <button class="ghost icon small" aria-label="Edit {@name}" on.click={on.change()}>
    <Icon name={icons.pencil}/>
  </button>
  if not database.is_in_use {
    <button
      class="ghost icon small"
      aria-label="Remove {@name}"
      on.click={
        if await dialog.confirm("Remove {@name}?", accept: "Remove", is_destructive: true) {
          await Server.databases.remove(database.id, @decision.seen)
        }
      }
    >
      <Icon name={icons.trash}/>
    </button>
  }
}
