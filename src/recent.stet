// The verdicts of the last retry window, by request id.
import ./units { Capacity, Instant, Name, Period }
import ./verdict { Request, Verdict }

// The most that one call of `forget_expired` removes. It's more than a request adds, and few enough
// that the first request after a busy spell isn't held up.
const forget_batch = 16

// `keep_until` is the last millisecond of the retry window.
pub data Answered { request: Request, verdict: Verdict, keep_until: Int }

data Expiry { id: Name, keep_until: Int }

pub type Recent {
  pub readonly window: Period,
  capacity: Capacity,
  answers: Map<Text, Answered> = Map(),
  expiries: Deque<Expiry> = Deque(),  // Oldest first.
}
  claim @expiries.size <= @capacity

  // Every verdict is due to be forgotten, so none can leak.
  claim every id, answered in @answers {
    any expiry in @expiries.items() { expiry.id == id and expiry.keep_until == answered.keep_until }
  }

pub fn Recent.new(window: Period, capacity: Capacity) -> Recent { Recent { window, capacity } }

pub fn Recent.has_room(self) -> Bool { @expiries.size < @capacity }

// Whether it holds all the verdicts that it may, and even the oldest is still in its window.
pub spec fn Recent.is_full_at(self, now: Instant) -> Bool {
  @expiries.size == @capacity and now <= @expiries.items()[0].keep_until
}

pub fn Recent.find(self, id: Str, now: Instant) -> read Answered? {
  answered = try @answers.get(id)
  if now <= answered.keep_until { answered } else { none }
}

// Whether every verdict that `before` would find at `now` or later is still found then.
pub spec fn Recent.keeps_all_of(self, before: Recent, now: Instant) -> Bool {
  every id: Text {
    every later: Instant {
      if later >= now and before.find(id, later) is some(answered) { @find(id, later) == answered }
    }
  }
}

// Whether this finds just what `before` would at `now` or later, for any id but `except_id`.
pub spec fn Recent.agrees_with(self, before: Recent, now: Instant, except_id: Str?) -> Bool {
  @window == before.window and @capacity == before.capacity and every id: Text {
    every later: Instant {
      if later >= now and except_id != id { @find(id, later) == before.find(id, later) }
    }
  }
}

// Whether this verdict is found for exactly one window from `now`.
pub spec fn Recent.holds(self, id: Str, request: Request, verdict: Verdict, now: Instant) -> Bool {
  every later: Instant {
    if later <= now + @window {
      @find(id, later) is some(kept) and kept.request == request and kept.verdict == verdict
    } else {
      @find(id, later) is none
    }
  }
}

pub fn Recent.remember(edit self, id: Name, request: Request, verdict: Verdict, now: Instant) {
  require @has_room()
  require @find(id, now) is none

  claim @keeps_all_of(old self, now)
  claim @agrees_with(old self, now, except_id: id)
  claim @holds(id, request, verdict, now)

  // It takes one place, for one window.
  claim @expiries.items() == old @expiries.items() + [Expiry { id, keep_until: now + @window }]

  keep_until = now + @window
  @answers[id] = Answered { request, verdict, keep_until }
  @expiries.push_back(Expiry { id, keep_until })
}

pub fn Recent.forget_expired(edit self, now: Instant) {
  claim @keeps_all_of(old self, now)
  claim @agrees_with(old self, now, except_id: none)
  claim @has_room() == not (old self).is_full_at(now)

  for _ in 0..forget_batch {
    oldest = @expiries.first() else return
    if now <= oldest.keep_until { return }

    // The id may have been used again since, for a verdict that has to stay.
    if @find(oldest.id, now) is none { @answers.swap_remove(oldest.id) }
    @expiries.pop_front()
  }
}

pub proof fn verdicts_are_bounded(recent: Recent) {
  claim recent.answers.size <= recent.capacity

  pigeonhole(recent.answers.keys(), id => id, recent.expiries.items().map(expiry => expiry.id))
}
