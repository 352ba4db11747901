// The dialogs in which a lead adds a database or changes one.
import editing { Draft }
import widgets/dialog
import ../../src/databases { Details, Summary }
import ./layout { Field, FormButtons }

pub view NewDatabase(on.close) {
  var draft = Draft<Details>.blank()

  <dialog.Dialog aria-label="Add a database" on.close={on.close()}>
    <form
      edits={edit @draft}
      key={1}
      on.submit={
        _ = await Server.databases.add(form)
        on.close()
      }
    >
      <h2>"Add a database"</h2>
      <DatabaseFields details={edit @draft}/>
      <FormButtons submit="Add" on.cancel={on.close()}/>
    </form>
  </dialog.Dialog>
}

pub view DatabaseEditor(database: Summary, on.close) {
  var draft = Draft.of(database.details)

  <dialog.Dialog aria-label="Edit a database" on.close={on.close()}>
    <form
      edits={edit @draft}
      key={database.id}
      on.submit={
        await Server.databases.update(database.id, form)
        on.close()
      }
    >
      <h2>"Edit a database"</h2>
      <DatabaseFields details={edit @draft}/>
      <FormButtons submit="Save" on.cancel={on.close()}/>
    </form>
  </dialog.Dialog>
}

view DatabaseFields(edit details: Draft<Details>) {
  <Field label="Name" value={edit @details.name} required autofocus autocomplete="off"/>
  <Field label="What it holds" value={edit @details.description} autocomplete="off"/>
}
