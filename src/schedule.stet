// When a scheduled budget resets.
import time
import ./units { Instant, day_ms }

// Each begins at its start in UTC, and a week begins on Monday.
pub type Schedule = minute | hour | day | week | month

const first_monday = 4 * day_ms  // January 5, 1970

// Returns the first reset after `at`, in milliseconds since the start of 1970.
pub fn Schedule.next_reset(self, at: Instant) -> Int {
  match self {
    :minute => next_multiple(at, 60_000)
    :hour => next_multiple(at, 3_600_000)
    :day => next_multiple(at, day_ms)
    :week => first_monday + next_multiple(at - first_monday, 7 * day_ms)
    :month => {
      today = time.Date.from_day_number(at / day_ms)
      days_after_today = time.days_in_month(today.year, today.month) - today.day
      next_multiple(at, day_ms) + days_after_today * day_ms
    }
  }
}

fn next_multiple(at: Int, step: Int) -> Int { (at.floor_div(step) + 1) * step }
