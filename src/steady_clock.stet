// The server's clock. No other module reads the machine's date.
import ./units { Instant, SaveTime }

// Tells the time as the date at startup plus the time that has passed since. If it followed the
// machine's date, setting that would refill budgets early, or make an advised wait too short.
pub type SteadyClock { start_date: Moment, start: MonotonicTime }

pub fn SteadyClock.new(not_before: Instant? = none) -> SteadyClock {
  var start_date = Clock.now()
  if not_before is some(ms) { start_date = max(start_date, Moment.from_ms(ms)) }
  SteadyClock { start_date, start: Clock.monotonic() }
}

pub fn SteadyClock.now(self) -> Instant {
  date = @start_date + (Clock.monotonic() - @start)
  Instant.of(date.ms()) else panic("the machine's date isn't between 1970 and 9999")
}

pub fn SteadyClock.save_time(self) -> SaveTime {
  at = @now()
  ahead = (Clock.now() - @start_date) - (Clock.monotonic() - @start)
  SaveTime { at, date_ahead_ms: max(ahead.ms(), 0) }
}
