// The verdicts of the last retry window, by request id.
import ./units { Capacity, Instant, Name, Period }
import ./verdict { Request, Verdict }

// The most that one call of `forget_expired` removes. It's more than a request adds, and few enough
// that the first request after a busy spell isn't held up.
const forget_batch = 16

// `keep_until` is the last millisecond of the retry window.
pub data Answered { request: Request, verdict: Verdict, keep_until: Int }

data Expiry { id: Name, keep_until: Int }

pub type Recent {
  pub readonly window: Period,
  capacity: Capacity,
  answers: Map<Text, Answered> = Map(),
  expiries: Deque<Expiry> = Deque(),  // Oldest first.
}

pub fn Recent.new(window: Period, capacity: Capacity) -> Recent { Recent { window, capacity } }

pub fn Recent.has_room(self) -> Bool { @expiries.size < @capacity }

pub fn Recent.find(self, id: Str, now: Instant) -> read Answered? {
  answered = try @answers.get(id)
  if now <= answered.keep_until { answered } else { none }
}

// Whether every verdict that `before` would find at `now` or later is still found then.
pub spec fn Recent.keeps_all_of(self, before: Recent, now: Instant) -> Bool {
  every id: Text {
    every later: Instant {
      if later >= now and before.find(id, later) is some(answered) { @find(id, later) == answered }
    }
  }
}

pub fn Recent.remember(edit self, id: Name, request: Request, verdict: Verdict, now: Instant) {
  require @has_room()
  require @find(id, now) is none

  claim @keeps_all_of(old self, now)
  claim every later: Instant {
    if later <= now + old @window {
      @find(id, later) is some(answered)
        and answered.request == request
        and answered.verdict == verdict
    }
  }

  keep_until = now + @window
  @answers[id] = Answered { request, verdict, keep_until }
  @expiries.push_back(Expiry { id, keep_until })
}

pub fn Recent.forget_expired(edit self, now: Instant) {
  claim @keeps_all_of(old self, now)

  for _ in 0..forget_batch {
    oldest = @expiries.first() else return
    if now <= oldest.keep_until { return }

    // The id may have been used again since, for a verdict that has to stay.
    if @find(oldest.id, now) is none { @answers.swap_remove(oldest.id) }
    @expiries.pop_front()
  }
}
