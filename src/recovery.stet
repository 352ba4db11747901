// The day to which an application can be recovered, and the backups that could improve on it.
// The spec functions say what those mean, and the code is proved to agree with them.
import time { Date }
import ./records { Needs, end_of_calendar }
import ./standing { Standing }

// What's known about one backup. A list of these may be in any order.
pub data Evidence { id: Text, database_id: Text, day: Date, standing: Standing, last_day: Date? }

pub fn Evidence.kept_through(self) -> Date { @last_day else end_of_calendar }

// A recovery day counts through `last_day`, and on the day after it falls back.
pub data Lapse { last_day: Date, falls_back_to: Date? }

pub spec fn has_backup(
  backups: [Evidence],
  database_id: Str,
  day: Date,
  standing: Standing,
) -> Bool {
  any backup in backups {
    backup.database_id == database_id and backup.day == day and backup.standing == standing
  }
}

// A day counts only if every needed database has a proven backup from that day.
pub spec fn counts(needs: [Text], backups: [Evidence], day: Date) -> Bool {
  every id in needs { has_backup(backups, id, day, :proven) }
}

// Whether the day will still count on `date`, when some of these backups may have expired.
pub spec fn still_counts(needs: [Text], backups: [Evidence], day: Date, date: Date) -> Bool {
  every id in needs {
    any backup in backups {
      backup.database_id == id
        and backup.day == day
        and backup.standing is :proven
        and if backup.last_day is some(last) { date <= last }
    }
  }
}

// Whether trying the day's untested backups could be enough to make it count.
spec fn could_count(needs: [Text], backups: [Evidence], day: Date) -> Bool {
  every id in needs {
    has_backup(backups, id, day, :proven) or has_backup(backups, id, day, :untested)
  }
}

pub spec fn could_improve(needs: [Text], backups: [Evidence], backup: Evidence) -> Bool {
  backup.standing is :untested
    and needs.has(backup.database_id)
    and not has_backup(backups, backup.database_id, backup.day, :proven)
    and could_count(needs, backups, backup.day)
    and every day: Date {
      if counts(needs, backups, day) { day < backup.day }
    }
}

// Returns the latest day that counts, or none if no day does.
pub fn recovery_day(needs: Needs, backups: [Evidence]) -> Date? {
  claim if result is some(day) { counts(needs, backups, day) }
  claim every day: Date {
    if counts(needs, backups, day) { result is some(best) and day <= best }
  }

  proven = slots(backups, :proven)
  var latest: Date? = none
  for i, backup in backups {
    invariant if latest is some(day) { counts(needs, backups, day) }
    invariant every earlier in backups[..i] {
      if counts(needs, backups, earlier.day) { latest is some(day) and earlier.day <= day }
    }

    if latest is some(day) and backup.day <= day { continue }
    if needs.all(id => proven.has((id, backup.day))) { latest = backup.day }
  }

  // Something is always needed, so a day that counts is the day of some backup.
  prove every day: Date {
    if counts(needs, backups, day) { has_backup(backups, needs[0], day, :proven) }
  }

  latest
}

// Returns when the recovery day, `day`, will stop counting, or none if it never will.
pub fn lapse_of(needs: Needs, backups: [Evidence], day: Date) -> Lapse? {
  proved require counts(needs, backups, day)
  claim every date: Date {
    still_counts(needs, backups, day, date) == if result is some(lapse) { date <= lapse.last_day }
  }

  claim every next: Date {
    if result is some(lapse) and next.day_number() == lapse.last_day.day_number() + 1 {
      (if lapse.falls_back_to is some(best) { still_counts(needs, backups, best, next) })
        and every other: Date {
          if still_counts(needs, backups, other, next) {
            lapse.falls_back_to is some(best) and other <= best
          }
        }
    }
  }

  copies = backups.filter(backup => backup.standing is :proven and backup.day == day)
  ends = needs.map(id => longest_kept(copies, id))
  last_day = ends.min() else never
  prove every date: Date {
    every i, id in needs { still_counts([id], backups, day, date) == (date <= ends[i]) }
  }

  prove every date: Date {
    still_counts(needs, backups, day, date) == (date <= last_day)
  }

  if last_day == end_of_calendar { return none }
  left = backups.filter(backup => backup.standing is :proven and backup.kept_through() > last_day)
  spec next = last_day.plus_days(1) else last_day
  prove next.day_number() == last_day.day_number() + 1
  prove every date: Date {
    if date.day_number() == next.day_number() { date == next }
  }

  prove every backup in backups {
    (backup.kept_through() > last_day) == if backup.last_day is some(last) { next <= last }
  }

  prove every other: Date {
    counts(needs, left, other) == still_counts(needs, backups, other, next)
  }

  Lapse { last_day, falls_back_to: recovery_day(needs, left) }
}

fn longest_kept(copies: [Evidence], database_id: Str) -> Date {
  proved require copies.any(it => it.database_id == database_id)
  claim copies.any(it => it.database_id == database_id and it.kept_through() == result)
  claim every it in copies {
    if it.database_id == database_id { it.kept_through() <= result }
  }

  copies.filter(it => it.database_id == database_id).map(it => it.kept_through()).max() else never
}

// Returns the untested backups that could move the recovery day forward.
pub fn worth_testing(needs: Needs, backups: [Evidence]) -> List<Evidence> {
  claim result == backups.filter(backup => could_improve(needs, backups, backup))

  (proven, untested) = (slots(backups, :proven), slots(backups, :untested))
  current = recovery_day(needs, backups)
  backups.filter(backup => {
    if current is some(day) and backup.day <= day { return false }
    backup.standing is :untested
      and needs.has(backup.database_id)
      and not proven.has((backup.database_id, backup.day))
      and needs.all(id => proven.has((id, backup.day)) or untested.has((id, backup.day)))
  })
}

// Returns each database and day that has a backup with this standing.
fn slots(backups: [Evidence], standing: Standing) -> Set<(Text, Date)> {
  claim every id: Text {
    every day: Date {
      result.has((id, day)) == has_backup(backups, id, day, standing)
    }
  }

  var found = Set<(Text, Date)>()
  for backup in backups {
    if backup.standing == standing { found.add((backup.database_id, backup.day)) }
  }

  found
}

// Nobody is sent on a pointless errand. If the backups that are suggested for a day all turn out to
// work, and nothing else changes, the application can be recovered to a day that it couldn't
// before.
pub proof fn suggestions_pay_off(
  needs: Needs,
  before: [Evidence],
  after: [Evidence],
  chosen: Evidence,
) {
  require could_improve(needs, before, chosen)
  require after.size == before.size
  require every i, backup in before {
    after[i]
      == if backup.day == chosen.day and could_improve(needs, before, backup) {
        Evidence { ..backup, standing: :proven }
      } else {
        backup
      }
  }

  claim counts(needs, after, chosen.day) and not counts(needs, before, chosen.day)
}
