// The databases that the team backs up.
import icons { Icon }
import extra/data_table
import widgets/dialog
import ../../src/account
import ../../src/databases { Listed }
import ./layout { Field, FormButtons, Shell }

view DatabasesScreen() at "/" in Shell {
  live all = await Server.databases.list()
  live is_lead = await Server.account.is_lead()
  live columns = [data_table.column("details.name", "Database", cell_class: "wrap")]
  live table = data_table.table(@all, listed => listed.id, @columns)
  var is_adding = false

  <title>"Databases"</title>
  <header>
    <hgroup>
      <h1>"Databases"</h1>
      <p>"Everything that the applications draw on."</p>
    </hgroup>
    if @is_lead {
      <button class="primary" on.click={@is_adding = true}>
        <Icon name={icons.plus}/>"Add a database"
      </button>
    }
  </header>
  <data_table.Table table={@table} label="Databases" empty="A lead hasn't added any databases yet.">
    view cell(listed, _) {
      <strong>{listed.details.name}</strong>
      <small class="below">{listed.details.description}</small>
    }
  </data_table.Table>
  if @table.page_count > 1 { <data_table.Footer table={@table}/> }
  if @is_adding { <NewDatabase on.close={@is_adding = false}/> }
}

view NewDatabase(on.close) {
  <dialog.Dialog aria-label="Add a database" on.close={on.close()}>
    <form
      on.submit={
        _ = await Server.databases.add(form)
        on.close()
      }
    >
      <h2>"Add a database"</h2>
      <Field label="Name" name="name" required autofocus autocomplete="off"/>
      <Field label="What it holds" name="description" autocomplete="off"/>
      <FormButtons submit="Add" on.cancel={on.close()}/>
    </form>
  </dialog.Dialog>
}
