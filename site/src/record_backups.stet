// The button and the dialog for recording a day's backups.
import editing { Draft }
import icons { Icon }
import text_search
import time { Date }
import widgets/combobox
import widgets/dialog
import widgets/toasts
import ../../src/backups { Batch, Chosen }
import ../../src/databases
import ../../src/records { Location }
import ./layout { Field, FormButtons }

// `ticked` has the ids of the databases that the form starts with.
pub view RecordBackups(today: Date, ticked: List<Text> = []) {
  var is_open = false

  <button class="primary" on.click={@is_open = true}>
    <Icon name={icons.plus}/>"Record backups"
  </button>
  if @is_open {
    <dialog.Dialog aria-label="New backups" on.close={@is_open = false}>
      <BatchForm today={today} ticked={ticked} on.close={@is_open = false}/>
    </dialog.Dialog>
  }
}

view BatchForm(today: Date, ticked: List<Text>, on.close) {
  var draft = Draft<Batch>.blank().preset((edit new) => {
    new.day.set(today)
    for id in ticked { new.database_ids.add().set(id) }
  })

  <form
    edits={edit @draft}
    key={1}
    on.submit={
      ids = await Server.backups.record(form)
      toasts.show("Recorded {ids.size.with_noun("backup", "backups")}.", kind: :success)
      on.close()
    }
  >
    <h2>"Record backups"</h2>
    <Field label="Day of the backups" type="date" value={edit @draft.day} required/>
    <DatabaseChoices batch={edit @draft}/>
    <LocationField label="Where they're kept" place={edit @draft.location}/>
    <FormButtons submit="Record" on.cancel={on.close()}/>
  </form>
}

view DatabaseChoices(edit batch: Draft<Batch>) {
  live choices = Server.databases.list()

  <fieldset name="database_ids">
    <legend>"Databases that were backed up"</legend>
    <div class="choices">
      for database in @choices else [] {
        <label>
          <input type="checkbox" value={database.id} checked={edit @batch.database_ids}/>
          {database.details.name}
        </label>
      }
    </div>
    if @choices is some(all) {
      if Chosen.of(all.map(database => database.id)) is some(ids) {
        <button type="button" class="link" on.click={@batch.database_ids.set(ids)}>
          "Tick all"
        </button>
      } else {
        <p class="muted">"A lead has to add the databases first."</p>
      }
    }
  </fieldset>
}

pub view LocationField(label: Str, edit place: Draft<Location>) {
  live recent = Server.backups.recent_locations()
  live typed = @place.text()

  <div>
    <label>
      {label}
      <combobox.Combobox
        text={@typed}
        options={(@recent else []).filter(location => text_search.contains(location, @typed))}
        no_options=""
        placeholder="A server, a bucket or a tape"
        form-part={edit @place}
        on.input={editing.enter(edit @place, value)}
        on.pick={editing.enter(edit @place, value)}
      >
        view row(location) { {location} }
      </combobox.Combobox>
    </label>
  </div>
}
