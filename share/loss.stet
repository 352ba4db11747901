// How much work would be lost, and whether an application can afford that.
import time { Date }

// The recovery day is only after today if the server's clock has gone back.
pub fn days_lost(recovery_day: Date, today: Date) -> Int {
  claim result == max(0, today.day_number() - recovery_day.day_number())

  max(0, time.days_between(recovery_day, today))
}

// The most worrying comes first.
pub type Health = unproven | over_target | within_target

pub fn Health.new(recovery_day: Date?, today: Date, target_days: Int) -> Health {
  claim (result is :unproven) == (recovery_day is none)
  claim (result is :within_target)
    == (recovery_day is some(proven) and days_lost(proven, today) <= target_days)

  // Nobody is reassured by backups that can't have been made yet.
  claim if result is :within_target { recovery_day is some(proven) and proven <= today }

  day = recovery_day else return :unproven
  if days_lost(day, today) <= target_days { :within_target } else { :over_target }
}

test "the days lost are counted across a leap day, and are never negative" {
  (february, march) = (Date.of(2028, 2, 27) else never, Date.of(2028, 3, 1) else never)
  expect days_lost(february, march) == 3 and days_lost(march, february) == 0
  expect Health(february, march, 3) is :within_target and Health(february, march, 2) is :over_target
}
