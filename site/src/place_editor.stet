// The button and the dialog for correcting a backup's place.
import editing { Draft }
import widgets/dialog
import ../../src/backups { Listed, Whereabouts }
import ./failure_warning { confirm_failing }
import ./layout { FormButtons }
import ./record_backups { LocationField }

pub view CorrectPlace(backup: Listed) {
  var is_open = false

  <button on.click={@is_open = true}>"Correct place"</button>
  if @is_open {
    <dialog.Dialog aria-label="Correct this backup's place" on.close={@is_open = false}>
      <PlaceForm backup={backup} on.close={@is_open = false}/>
    </dialog.Dialog>
  }
}

view PlaceForm(backup: Listed, on.close) {
  var draft = Draft.of(Whereabouts { location: backup.location })

  <form
    edits={edit @draft}
    key={backup.id}
    on.submit={
      // allow(unchecked-edit): this only asks, and saves nothing
      would_expire = await Server.backups.would_expire(backup.id, form)
      if would_expire and not await confirm_expiry() { return }
      // allow(unchecked-edit): so does this
      would_fail = await Server.backups.failing_if_corrected(backup.id, form)
      if not await confirm_failing(would_fail, "Save anyway") { return }
      await Server.backups.correct_place(backup.id, would_expire, would_fail, form)
      await on.close()
    }
  >
    <h2>"Correct this backup's place"</h2>
    <p class="muted">
      "Its trials stay with it, and the place before stays on show. "
      if backup.standing is :expired {
        "It has expired, and stays expired wherever it's kept. If it still exists, retire it and record it again."
      } else {
        "Its last day will go by the new place's period."
      }
    </p>
    <LocationField label="Where it's kept" place={edit @draft.location}/>
    <FormButtons submit="Save correction" on.cancel={on.close()}/>
  </form>
}

fn confirm_expiry() -> Bool {
  await dialog.confirm(
    "This backup would expire at once",
    detail: "That place doesn't keep backups this long. It would count for nothing, and correcting its place again won't undo that.",
    accept: "Save anyway",
    is_destructive: true,
  )
}
