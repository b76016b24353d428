// When a scheduled budget resets.
import time
import ./units { Instant, Period, day_ms }

// Each begins at its start in UTC, and a week begins on Monday.
pub type Schedule = minute | hour | day | week | month

const first_monday = 4 * day_ms  // January 5, 1970

// Whether a reset falls on this millisecond.
pub spec fn Schedule.resets_at(self, at: Instant) -> Bool {
  day = at / day_ms
  match self {
    :minute => at % 60_000 == 0
    :hour => at % 3_600_000 == 0
    :day => at % day_ms == 0
    :week => at % day_ms == 0 and (day + 3) % 7 == 0  // Day 0 was three days after a Monday.
    :month => at % day_ms == 0 and time.date_of_epoch_day(day).day == 1
  }
}

// Returns the first reset after `at`, in milliseconds since the start of 1970.
pub fn Schedule.next_reset(self, at: Instant) -> Int {
  claim at < result <= at + 31 * day_ms

  // It's never early, and never skips one.
  claim every later: Instant {
    if at < later <= result { @resets_at(later) == (later == result) }
  }

  match self {
    :minute => next_step(at, 60_000)
    :hour => next_step(at, 3_600_000)
    :day => next_step(at, day_ms)
    :week => next_step(at, 7 * day_ms, first_monday)
    :month => {
      today = time.Date.from_day_number(at / day_ms)
      days_after_today = time.days_in_month(today.year, today.month) - today.day
      reset = next_step(at, day_ms) + days_after_today * day_ms
      prove every later: Instant {
        if at < later <= reset { @resets_at(later) == (later == reset) }
      } by {
        days_count_up(at / day_ms, later / day_ms)
      }

      reset
    }
  }
}

// Returns the first time after `at` that's a whole number of steps from `origin`.
fn next_step(at: Instant, step: Period, origin: Instant = 0) -> Int {
  at + step - (at - origin).floor_mod(step)
}

// The days of a month are numbered in order, and the day after its last is a first.
proof fn days_count_up(from: Int, to: Int) {
  require 0 <= from <= to <= 2_932_896  // The last day of 9999.

  spec start = time.date_of_epoch_day(from)
  spec day = start.day + to - from
  spec length = time.month_length(start.year, start.month)
  claim if day <= length { time.date_of_epoch_day(to).day == day }
  claim if day == length + 1 { time.date_of_epoch_day(to).day == 1 }

  time.date_round_trip_from_day(from)
  if day <= length {
    time.epoch_day_round_trip(time.Date { year: start.year, month: start.month, day })
  } else if day == length + 1 and start.month < 12 {
    time.epoch_day_round_trip(time.Date { year: start.year, month: start.month + 1, day: 1 })
  } else if day == length + 1 {
    time.year_length(start.year)
    time.epoch_day_round_trip(time.Date { year: start.year + 1, month: 1, day: 1 })
  }
}
