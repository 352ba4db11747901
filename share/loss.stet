// How much work would be lost, and whether an application can afford that.
import time { Date }

// A recovery day is only after today if the server's clock is wrong, or has been. There's then no
// telling how much its backups hold.
pub fn days_lost(recovery_day: Date, today: Date) -> Int? {
  claim (result is none) == (recovery_day > today)
  claim if result is some(days) { days == today.day_number() - recovery_day.day_number() }

  if recovery_day > today { return none }
  time.days_between(recovery_day, today)
}

// The most worrying comes first.
pub type Health = unproven | in_future | over_target | within_target

pub fn Health.new(recovery_day: Date?, today: Date, target_days: Int) -> Health {
  claim (result is :unproven) == (recovery_day is none)
  claim (result is :within_target)
    == (recovery_day is some(proven)
      and days_lost(proven, today) is some(days)
      and days <= target_days)

  // Nobody is reassured by backups that can't have been made yet.
  claim (result is :in_future) == (recovery_day is some(proven) and proven > today)

  day = recovery_day else return :unproven
  lost = days_lost(day, today) else return :in_future
  if lost <= target_days { :within_target } else { :over_target }
}

const days_of_warning = 3

// `last_day` is the last on which the recovery day counts, or none if it never stops.
pub fn is_expiring(last_day: Date?, today: Date) -> Bool {
  claim result == (last_day is some(last) and last.day_number() <= today.day_number() + 3)

  last_day is some(last) and time.days_between(today, last) <= days_of_warning
}

test "the days lost are counted across a leap day, and are never negative" {
  (february, march) = (Date.of(2028, 2, 27) else never, Date.of(2028, 3, 1) else never)
  expect days_lost(february, march) == 3 and days_lost(march, february) is none
  expect Health(february, march, 3) is :within_target and Health(february, march, 2) is :over_target
}
