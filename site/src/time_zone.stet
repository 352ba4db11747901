// Today's date, and the time zone that it comes from.
import locale
import time { Date }
import widgets/combobox { Option }
import widgets/dialog
import ../../src/calendar
import ./layout { FormButtons }

pub view Today(today: Date, zone: Text, may_change: Bool) {
  var is_changing = false

  <p class="today">
    "{locale.date(today, :full)} · "
    if may_change {
      <button class="link" aria-label="Change the time zone, {zone}" on.click={@is_changing = true}>
        {zone}
      </button>
    } else {
      {zone}
    }
  </p>
  if @is_changing {
    <ZonePicker zone={zone} on.close={@is_changing = false}/>
  }
}

view ZonePicker(zone: Text, on.close) {
  var search = ""
  live found = Server.calendar.find_zones(@search)

  <dialog.Dialog aria-label="The team's time zone" on.close={on.close()}>
    // allow(unchecked-edit): The field starts blank, so it can only send a zone that was chosen.
    <form
      on.submit={
        await Server.calendar.set_zone(form)
        on.close()
      }
    >
      <h2>"The team's time zone"</h2>
      <p class="muted">"A new day begins at midnight there, for everyone. It's {zone} now."</p>
      <label for="zone">"Time zone"</label>
      <combobox.SearchableSelect
        id="zone"
        name="zone"
        placeholder="Type a city, such as Perth"
        required
        options={@found.map(names => names.map(name => Option { value: name, label: name }))}
        on.search={@search = value}
      />
      <FormButtons submit="Save" on.cancel={on.close()}/>
    </form>
  </dialog.Dialog>
}
