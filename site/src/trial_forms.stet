// The forms for recording a trial restore, and for correcting one.
import editing { Draft }
import time { Date }
import widgets/dialog
import widgets/toasts
import ../../src/records { Report }
import ../../src/trials
import ./layout { Field, FormButtons }

pub view NewTrial(backup_id: Text, today: Date) {
  var draft = Draft<Report>.blank().preset((edit new) => new.tried_on.set(today))

  <form
    class="card"
    edits={edit @draft}
    key={backup_id}
    on.submit={
      _ = await Server.trials.record(backup_id, form)
      form.reset()
      toasts.show("Your trial is in the log.", kind: :success)
    }
  >
    <h2>"Record a trial"</h2>
    <ReportFields report={edit @draft}/>
    <button class="primary">"Record trial"</button>
  </form>
}

pub view TrialEditor(id: Text, report: Report, on.close) {
  var draft = Draft.of(report)

  <dialog.Dialog aria-label="Correct your trial" on.close={on.close()}>
    <form
      edits={edit @draft}
      key={id}
      on.submit={
        await Server.trials.correct(id, form)
        on.close()
      }
    >
      <h2>"Correct your trial"</h2>
      <p class="muted">
        "What it says now will stay on show. If you've tried the restore again, record a new trial instead."
      </p>
      <ReportFields report={edit @draft}/>
      <FormButtons submit="Save correction" on.cancel={on.close()}/>
    </form>
  </dialog.Dialog>
}

view ReportFields(edit report: Draft<Report>) {
  <fieldset name="outcome">
    <legend>"Did the restore work?"</legend>
    <div class="outcomes">
      <label class="ended-worked">
        <input type="radio" value="worked" checked={edit @report.outcome}/>
        "It worked"
      </label>
      <label class="ended-failed">
        <input type="radio" value="failed" checked={edit @report.outcome}/>
        "It failed"
      </label>
    </div>
  </fieldset>
  <Field
    label="Day of the trial"
    hint="The latest trial decides. A success that's written up late can't overtake a failure from its own day."
    type="date"
    value={edit @report.tried_on}
    required
  />
  <div>
    <label>
      "Notes"
      <textarea
        value={edit @report.notes}
        placeholder="What you checked, or what went wrong"
      ></textarea>
    </label>
  </div>
}
