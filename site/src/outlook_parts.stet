// The parts of an application's screen that say where it stands.
import locale
import time { Date }
import ../../share/backup_name
import ../../share/loss { days_lost }
import ../../src/outlook { Chance, Copies, Outlook }
import ./marks {
  HealthBadges, LapseWarning, OtherFailure, PastFailures, days, describe_last_day, work_lost,
}

pub view Figures(outlook: Outlook, today: Date) {
  live target = outlook.details.target_days

  <dl class="stats">
    <div>
      <dt>"Proven recovery day"</dt>
      if outlook.recovery_day is some(day) {
        <dd>{locale.date(day)}</dd>
      } else {
        <dd>"None yet"</dd>
      }
      <dd><HealthBadges outlook={outlook} today={today}/></dd>
    </div>
    <div>
      <dt>"Work that would be lost"</dt>
      <dd>{work_lost(outlook.recovery_day, today)}</dd>
      <dd>"It can afford {days(@target)}"</dd>
    </div>
    if outlook.chances.first() is some(best) {
      <div>
        <dt>"Within reach"</dt>
        <dd>{locale.date(best.day)}</dd>
        <dd>{if_they_work(best.to_test.size)}</dd>
      </div>
    }
  </dl>
  <LapseWarning lapse={outlook.lapse} today={today}/>
}

fn if_they_work(trials: Int) -> Text {
  if trials == 1 { "If 1 trial works" } else { "If {trials} trials work" }
}

const chances_at_first = 3

const clock_advice = "That day hasn't come yet. Check the server's clock, and if it's right, retire that day's backups."

pub view Chances(outlook: Outlook, today: Date) {
  var is_expanded = false
  live hidden = if @is_expanded { 0 } else { max(0, outlook.chances.size - chances_at_first) }

  <section class="chances">
    <h2>"Untested backups that could improve it"</h2>
    if outlook.chances.is_empty() {
      <p class="empty">
        if outlook.recovery_day == today {
          "It's proven up to today, so there's nothing to gain."
        } else if outlook.recovery_day is some(day) and day > today {
          {clock_advice}
        } else {
          "None could. It takes a newer set of backups, or another try at one that failed."
        }
      </p>
    }
    for chance in outlook.chances[..outlook.chances.size - @hidden] {
      <ChanceCard chance={chance} today={today}/>
    }
    if @hidden > 0 {
      <button class="ghost" on.click={@is_expanded = true}>
        "Show {@hidden.with_noun("earlier day", "earlier days")}"
      </button>
    } else if outlook.earlier_chances > 0 {
      <p class="muted">"The day-by-day log has {outlook.earlier_chances} more."</p>
    }
  </section>
}

view ChanceCard(chance: Chance, today: Date) {
  <div class="card chance">
    <h3>{locale.date(chance.day)}</h3>
    <p class="muted">
      if days_lost(chance.day, today) is some(lost) {
        "{if_they_work(chance.to_test.size)}, {days(lost)} would be lost."
      } else {
        {clock_advice}
      }
    </p>
    <CopyList all={chance.to_test}/>
  </div>
}

pub view RestoreSet(outlook: Outlook) {
  if outlook.recovery_day is some(day) {
    <section class="restore-set">
      <h2>"To recover to {locale.date(day)}, restore these"</h2>
      <CopyList all={outlook.to_restore}/>
    </section>
  }
}

pub view CopyList(all: List<Copies>) {
  <ul class="copies">
    for copies in all {
      <li>
        <strong>{copies.database}</strong>
        <span>
          for i, backup in copies.backups {
            if i > 0 { " or " }
            <a
              href="/backups/{backup.id}"
              aria-label="{backup_name.write(backup.database, backup.day)}, at {backup.location}"
            >
              {backup.location}
            </a>
            " "
            <small class="last-day">"({describe_last_day(backup.last_day)})"</small>
            <PastFailures standing={backup.standing} count={backup.failures}/>
          }
          <OtherFailure has_failure={copies.has_failure} shown={copies.backups}/>
        </span>
      </li>
    }
  </ul>
}
