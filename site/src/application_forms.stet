// The dialogs in which a lead adds an application or changes one.
import editing { Draft }
import router
import widgets/dialog
import ../../src/applications { Details }
import ../../src/databases
import ./layout { Field, FormButtons }

pub view NewApplication(on.close) {
  var draft = Draft<Details>.blank()

  <dialog.Dialog aria-label="Add an application" on.close={on.close()}>
    <form
      edits={edit @draft}
      key={1}
      on.submit={
        id = await Server.applications.add(form)
        router.push("/applications/{id}")
      }
    >
      <h2>"Add an application"</h2>
      <ApplicationFields details={edit @draft}/>
      <FormButtons submit="Add" on.cancel={on.close()}/>
    </form>
  </dialog.Dialog>
}

pub view ApplicationEditor(id: Text, details: Details, on.close) {
  var draft = Draft.of(details)

  <dialog.Dialog aria-label="Edit an application" on.close={on.close()}>
    <form
      edits={edit @draft}
      key={id}
      on.submit={
        await Server.applications.update(id, form)
        on.close()
      }
    >
      <h2>"Edit an application"</h2>
      <ApplicationFields details={edit @draft}/>
      <FormButtons submit="Save" on.cancel={on.close()}/>
    </form>
  </dialog.Dialog>
}

view ApplicationFields(edit details: Draft<Details>) {
  live choices = Server.databases.list()

  <Field label="Name" value={edit @details.name} required autofocus autocomplete="off"/>
  <Field label="What it's for" value={edit @details.description} autocomplete="off"/>
  <fieldset name="needs">
    <legend>"Databases that must be restored together"</legend>
    <div class="choices">
      for database in @choices else [] {
        <label>
          <input type="checkbox" value={database.id} checked={edit @details.needs}/>
          {database.details.name}
        </label>
      }
    </div>
    if @choices?.size == 0 { <a href="/databases">"Add the databases first."</a> }
  </fieldset>
  <Field
    label="Days of work it can afford to lose"
    hint="It's flagged when its recovery day is older than this."
    inputmode="numeric"
    value={edit @details.target_days}
    required
  />
}
