// Every trial of one backup, the latest first.
import locale
import ../../src/trials { ShownTrial }
import ./marks { OutcomeBadge }

pub view TrialHistory(history: List<ShownTrial>) {
  if history.is_empty() {
    <p class="empty">"Nobody has tried to restore this backup yet."</p>
  }
  <ol class="history">
    for trial in history { <TrialEntry trial={trial}/> }
  </ol>
}

view TrialEntry(trial: ShownTrial) {
  live report = trial.report

  <li class="ended-{@report.outcome.name}">
    <p class="row summary">
      <OutcomeBadge outcome={@report.outcome}/>
      <strong>"{locale.date(@report.tried_on)}, by {trial.recorded.name}"</strong>
      if trial.is_latest { <span class="badge">"Latest"</span> }
    </p>
    if not @report.notes.is_blank() { <p class="notes">{@report.notes}</p> }
    <small class="muted">"Recorded on {locale.date_time(trial.recorded.at)}"</small>
  </li>
}
