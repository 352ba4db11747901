// One application on the overview.
import locale
import time { Date }
import ../../src/day_log { Day, Verdict }
import ../../src/outlook { Outlook }
import ./marks { HealthBadges, LapseWarning, StandingIcon, days, work_lost }

pub view ApplicationCard(id: Text, outlook: Outlook, strip: List<Day>, today: Date) {
  live details = outlook.details

  <article class="card application">
    <div class="row">
      <h3><a href="/applications/{id}">{@details.name}</a></h3>
      <HealthBadges outlook={outlook} today={today}/>
    </div>
    <dl>
      if outlook.recovery_day is some(day) {
        <div><dt>"Recovers to"</dt><dd>{locale.date(day)}</dd></div>
      } else {
        <div><dt>"Recovers to"</dt><dd>"None yet"</dd></div>
      }
      <div><dt>"Would lose"</dt><dd>{work_lost(outlook.recovery_day, today)}</dd></div>
      <div><dt>"Can afford"</dt><dd>{days(@details.target_days)}</dd></div>
    </dl>
    <LapseWarning lapse={outlook.lapse} today={today}/>
    <div class="strip">
      for row in strip {
        label = "{locale.date(row.day, :month_and_day)}: {meaning(row.verdict)}"
        <div role="img" aria-label={label} data-tip={label}>
          <VerdictTile verdict={row.verdict}/>
          <small>"{row.day.day}"</small>
        </div>
      }
    </div>
  </article>
}

table meaning(verdict: Verdict) -> Str {
  :proven     => "Proven"
  :untested   => "Not fully tested"
  :failed     => "Trial failed"
  :incomplete => "Backup missing"
}

view VerdictTile(verdict: Verdict) {
  match verdict {
    :proven => <span class="tile is-proven"><StandingIcon standing={:proven}/></span>
    :untested => <span class="tile is-untested"><StandingIcon standing={:untested}/></span>
    :failed => <span class="tile is-failed"><StandingIcon standing={:failed}/></span>
    :incomplete => <span class="tile is-missing"></span>
  }
}

pub view StripLegend() {
  <p class="legend">
    "The last two weeks:"
    for verdict in Verdict.all {
      <span><VerdictTile verdict={verdict}/>{meaning(verdict)}</span>
    }
  </p>
}
