// How standings and outcomes look. Each has its own icon and word, so that none relies on color.
import icons { Icon }
import locale
import time { Date }
import ../../share/loss { Health, days_lost, is_expiring }
import ../../src/backups { Listed }
import ../../src/outlook { Outlook }
import ../../src/records { Outcome }
import ../../src/recovery { Lapse }
import ../../src/standing { Standing }

pub table word_for(standing: Standing) -> Str {
  :proven   => "Proven"
  :untested => "Untested"
  :failed   => "Failed"
  :expired  => "Expired"
  :retired  => "Retired"
}

pub view StandingIcon(standing: Standing) {
  match standing {
    :proven => <Icon name={icons.check}/>
    :untested => <Icon name={icons.circle_dashed}/>
    :failed => <Icon name={icons.x}/>
    :expired => <Icon name={icons.calendar_x}/>
    :retired => <Icon name={icons.archive}/>
  }
}

pub view StandingBadge(standing: Standing) {
  <span class="badge is-{standing.name}">
    <StandingIcon standing={standing}/>{word_for(standing)}
  </span>
}

pub view OutcomeBadge(outcome: Outcome) {
  match outcome {
    :worked => <span class="badge is-proven"><Icon name={icons.check}/>"Worked"</span>
    :failed => <span class="badge is-failed"><Icon name={icons.x}/>"Failed"</span>
  }
}

// Keeps a failure in sight once a backup's standing no longer shows it.
pub view PastFailures(standing: Standing, count: Int) {
  if count > 0 and standing is not :failed {
    " "
    <small class="past-failures">
      {count.with_noun("failure on record", "failures on record")}
    </small>
  }
}

// For a day that has a failure on record, when none of the copies that are shown has one.
pub view OtherFailure(has_failure: Bool, shown: List<Listed>) {
  if has_failure and shown.all(backup => backup.failures == 0) {
    " "
    <small class="past-failures">"another copy has a failure on record"</small>
  }
}

pub view HealthBadges(outlook: Outlook, today: Date) {
  <span class="health">
    <HealthBadge health={Health(outlook.recovery_day, today, outlook.details.target_days)}/>
    if is_expiring(outlook.lapse?.last_day, today) {
      " "
      <span class="badge is-untested"><Icon name={icons.hourglass}/>"Expiring"</span>
    }
  </span>
}

pub view LapseWarning(lapse: Lapse?, today: Date) {
  if lapse is some(Lapse { last_day, falls_back_to }) {
    <p class="lapse" class.soon={is_expiring(last_day, today)}>
      "If nothing more is recorded, the recovery day counts until {locale.date(last_day)}. "
      <span>
        if falls_back_to is some(day) {
          "It then falls back to {locale.date(day)}."
        } else {
          "There's then no day to fall back to."
        }
      </span>
    </p>
  }
}

view HealthBadge(health: Health) {
  match health {
    :within_target => <span class="badge is-proven">
      <Icon name={icons.shield_check}/>"Within target"
    </span>
    :over_target => <span class="badge is-untested">
      <Icon name={icons.triangle_alert}/>"Over target"
    </span>
    :in_future => <span class="badge is-failed">
      <Icon name={icons.triangle_alert}/>"Dated in the future"
    </span>
    :unproven => <span class="badge is-failed"><Icon name={icons.shield_x}/>"Not proven"</span>
  }
}

pub fn days(count: Int) -> Text { count.with_noun("day", "days") }

pub fn describe_last_day(last_day: Date?) -> Text {
  if last_day is some(day) { "last day {locale.date(day)}" } else { "no last day" }
}

pub fn work_lost(recovery_day: Date?, today: Date) -> Text {
  if recovery_day is some(day) and days_lost(day, today) is some(lost) {
    days(lost)
  } else {
    "Unknown"
  }
}
