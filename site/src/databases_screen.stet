// The databases that the team backs up.
import calls
import icons { Icon }
import extra/data_table { actions_column, column }
import widgets/dialog
import ../../src/account
import ../../src/databases { Listed }
import ./database_forms { DatabaseEditor, NewDatabase }
import ./layout { Shell }

view DatabasesScreen() at "/databases" in Shell {
  live all = await Server.databases.list()
  live is_lead = await Server.account.is_lead()
  live table = data_table.table(@all, listed => listed.id, columns(@is_lead))
  var is_adding = false
  var editing_id: Text? = none

  <title>"Databases"</title>
  <header>
    <hgroup>
      <h1>"Databases"</h1>
      <p>"Everything that the applications draw on."</p>
    </hgroup>
    if @is_lead {
      <button class="primary" on.click={@is_adding = true}>
        <Icon name={icons.plus}/>"Add a database"
      </button>
    }
  </header>
  <data_table.Table table={@table} label="Databases" empty="A lead hasn't added any databases yet.">
    view cell(listed, field) {
      match field {
        "actions" => <Actions database={listed} on.change={@editing_id = listed.id}/>
        else => {
          <strong>{listed.details.name}</strong>
          <small class="below">{listed.details.description}</small>
        }
      }
    }
  </data_table.Table>
  if @table.page_count > 1 { <data_table.Footer table={@table}/> }
  if @is_adding { <NewDatabase on.close={@is_adding = false}/> }
  if @all.first_where(listed => listed.id == @editing_id) is some(listed) {
    <DatabaseEditor database={listed} on.close={@editing_id = none}/>
  }
}

fn columns(is_lead: Bool) -> List<data_table.Column> {
  var shown: List<data_table.Column> = [column("details.name", "Database", cell_class: "wrap")]
  if is_lead { shown.push(actions_column("Actions", width: 96)) }
  shown
}

view Actions(database: Listed, on.change) {
  live name = database.details.name
  live decision = calls.deciding_on(database.details)

  <button class="ghost icon small" aria-label="Edit {@name}" on.click={on.change()}>
    <Icon name={icons.pencil}/>
  </button>
  <button
    class="ghost icon small"
    aria-label="Remove {@name}"
    on.click={
      if await dialog.confirm("Remove {@name}?", accept: "Remove", is_destructive: true) {
        await Server.databases.remove(database.id, @decision.seen)
      }
    }
  >
    <Icon name={icons.trash}/>
  </button>
}
