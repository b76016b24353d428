// When a scheduled budget resets.
import time
import ./units { Instant, Period, day_ms }

// Each begins at its start in UTC, and a week begins on Monday.
pub type Schedule = minute | hour | day | week | month

const first_monday = 4 * day_ms  // January 5, 1970

// Returns the first reset after `at`, in milliseconds since the start of 1970.
pub fn Schedule.next_reset(self, at: Instant) -> Int {
  claim at < result <= at + 31 * day_ms

  match self {
    :minute => next_step(at, 60_000)
    :hour => next_step(at, 3_600_000)
    :day => next_step(at, day_ms)
    :week => next_step(at, 7 * day_ms, first_monday)
    :month => {
      today = time.Date.from_day_number(at / day_ms)
      days_after_today = time.days_in_month(today.year, today.month) - today.day
      next_step(at, day_ms) + days_after_today * day_ms
    }
  }
}

// Returns the first time after `at` that's a whole number of steps from `origin`.
fn next_step(at: Instant, step: Period, origin: Instant = 0) -> Int {
  at + step - (at - origin).floor_mod(step)
}
