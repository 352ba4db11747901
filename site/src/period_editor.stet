// The dialog in which a lead sets, changes or clears a place's period, and is told what that would
// do before it's saved.
import calls
import locale
import time { Date }
import widgets/dialog
import ../../src/effect { Effect }
import ../../src/places { Listed }
import ../../src/records { Period }
import ./layout { Field, FormButtons }
import ./marks { days }

type Step = entering | confirming(Period?)

pub view PeriodEditor(place: Listed, on.close) {
  var step = Step.entering

  fn review(period: Period?) { @step = :confirming(period) }

  <dialog.Dialog aria-label="Change a period" on.close={on.close()}>
    match @step {
      :entering => <form on.submit={review(form)}>
        <h2>"The period of {place.name}"</h2>
        <Field
          label="Days that a backup is kept"
          hint="Leave this blank if they're kept until somebody retires them."
          name="period"
          inputmode="numeric"
          value={place.period}
          autofocus
          autocomplete="off"
          data-never-store=""
        />
        <FormButtons submit="Continue" on.cancel={on.close()}/>
      </form>
      :confirming(period) => <Preview place={place} period={period} on.close={on.close()}/>
    }
  </dialog.Dialog>
}

view Preview(place: Listed, period: Period?, on.close) {
  live found = Server.places.effect_of(place.id, period)

  if @found is some(effect) {
    <Confirmation place={place} period={period} effect={effect} on.close={on.close()}/>
  } else {
    <p role="status">{@found.failure?.message else "Working out what that would do…"}</p>
  }
}

view Confirmation(place: Listed, period: Period?, effect: Effect, on.close) {
  live decision = calls.deciding_on(effect)

  <form
    class="effect"
    on.submit={
      await Server.places.set_period(place.id, period, @decision.seen)
      await on.close()
    }
  >
    <h2>"Change {place.name} from {describe(effect.old_period)} to {describe(period)}?"</h2>
    if effect.expiring == 0 {
      <p>"No backup would expire at once."</p>
    } else {
      <p class="alert warning">
        "{effect.expiring.with_noun("backup", "backups")} would expire at once. A longer period won't undo that."
      </p>
    }
    if effect.moves.is_empty() { <p>"No recovery day would change."</p> }
    for it in effect.moves {
      <p>"{it.application} would go from {day_or_none(it.before)} to {day_or_none(it.after)}."</p>
    }
    <footer>
      <button type="button" autofocus on.click={on.close()}>"Cancel"</button>
      <button class={if effect.expiring == 0 { "primary" } else { "danger" }}>
        "Save"
      </button>
    </footer>
  </form>
}

fn describe(period: Period?) -> Text { period.map(count => days(count)) else "no period" }

fn day_or_none(day: Date?) -> Text { day.map(it => locale.date(it)) else "no recovery day" }
