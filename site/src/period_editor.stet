// The dialog in which a lead sets, changes or clears a place's period.
import widgets/dialog
import ../../src/places { Listed }
import ../../src/records { Period }
import ./layout { Field, FormButtons }

pub view PeriodEditor(place: Listed, on.close) {
  fn save(period: Period?) {
    await Server.places.set_period(place.id, period)
    await on.close()
  }

  <dialog.Dialog aria-label="Change a period" on.close={on.close()}>
    <form on.submit={await save(form)}>
      <h2>"The period of {place.name}"</h2>
      <Field
        label="Days that a backup is kept"
        hint="Leave this blank if they're kept until somebody retires them."
        name="period"
        inputmode="numeric"
        value={place.period}
        autofocus
        autocomplete="off"
      />
      <FormButtons submit="Save" on.cancel={on.close()}/>
    </form>
  </dialog.Dialog>
}
