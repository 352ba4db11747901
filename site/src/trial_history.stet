// Every trial of one backup, the latest first.
import calls
import icons { Icon }
import locale
import ../../src/records { Correction }
import ../../src/signatures { SignedReason }
import ../../src/trials { ShownTrial }
import ./marks { OutcomeBadge }
import ./reason_dialog { ReasonDialog }
import ./trial_forms { TrialEditor }

pub view TrialHistory(history: List<ShownTrial>, is_expired: Bool) {
  if history.is_empty() {
    <p class="empty">"Nobody has tried to restore this backup yet."</p>
  }
  <ol class="history">
    for trial in history { <TrialEntry trial={trial} is_expired={is_expired}/> }
  </ol>
}

view TrialEntry(trial: ShownTrial, is_expired: Bool) {
  live report = trial.report

  <li class="ended-{@report.outcome.name}" class.withdrawn={trial.withdrawal is not none}>
    <div class="row">
      <p class="row summary">
        <OutcomeBadge outcome={@report.outcome}/>
        <strong>"{locale.date(@report.tried_on)}, by {trial.recorded.name}"</strong>
        if trial.is_latest { <span class="badge">"Latest"</span> }
      </p>
      if trial.may_change { <AuthorActions trial={trial}/> }
    </div>
    if not @report.notes.is_blank() { <p class="notes">{@report.notes}</p> }
    if trial.is_too_late and not is_expired {
      <p class="amendment">
        "This wasn't written up until {locale.date(trial.recorded_on)}, so it counts as earlier than the failure on the day it was run. It takes a new trial to prove this backup."
      </p>
    }
    if trial.is_inherited {
      <p class="amendment">"From an earlier record of this backup, now retired."</p>
    }
    if trial.withdrawal is some(withdrawal) { <Withdrawal withdrawal={withdrawal}/> }
    for i, correction in trial.corrections.reversed() key i {
      <EarlierVersion correction={correction}/>
    }
    <small class="muted">"Recorded on {locale.date_time(trial.recorded.at)}"</small>
  </li>
}

view Withdrawal(withdrawal: SignedReason) {
  <p class="amendment">
    "Withdrawn on {locale.date_time(withdrawal.signature.at)}, so it doesn't count: {withdrawal.reason}"
  </p>
}

view EarlierVersion(correction: Correction) {
  live was = correction.was

  <div class="amendment">
    <p>
      "Until it was corrected on {locale.date_time(correction.at)}, this said: "
      <OutcomeBadge outcome={@was.outcome}/>
      " on {locale.date(@was.tried_on)}"
    </p>
    if not @was.notes.is_blank() { <p class="notes">{@was.notes}</p> }
  </div>
}

type OpenDialog = closed | correcting | withdrawing

view AuthorActions(trial: ShownTrial) {
  live decision = calls.deciding_on(trial.report)
  live name = "your trial of {locale.date(trial.report.tried_on)}"
  var open = OpenDialog.closed

  <div class="row end">
    <button class="ghost small" aria-label="Correct {@name}" on.click={@open = :correcting}>
      <Icon name={icons.pencil}/>"Correct"
    </button>
    <button class="ghost small" aria-label="Withdraw {@name}" on.click={@open = :withdrawing}>
      <Icon name={icons.undo_2}/>"Withdraw"
    </button>
  </div>
  if @open is :correcting {
    <TrialEditor id={trial.id} report={trial.report} on.close={@open = :closed}/>
  }
  if @open is :withdrawing {
    <ReasonDialog
      title="Withdraw {@name}?"
      verb="Withdraw it"
      on.confirm={
        await Server.trials.withdraw(trial.id, @decision.seen, value)
        @open = :closed
      }
      on.close={@open = :closed}
    >
      "It will stay on show, but won't count any more. This can't be undone."
    </ReasonDialog>
  }
}
