// The verdicts of the last retry window, by request id. Allowed verdicts and refusals share one set
// of ids, but each kind has its own places.
import ./units { Capacity, Instant, Name, Period }
import ./verdict { Kind, Request, Verdict }

// The most of each kind that one call of `forget_expired` removes. It's more than a request adds,
// and few enough that the first request after a busy spell isn't held up.
const forget_batch = 16

// `keep_until` is the last millisecond of the retry window.
pub data Answered { request: Request, verdict: Verdict, keep_until: Int }

data Expiry { id: Name, keep_until: Int }

pub type Recent {
  pub readonly window: Period,
  pub readonly capacity: Capacity,  // For each kind.
  answers: Map<Text, Answered> = Map(),
  expiries: [Deque<Expiry>; 2] = [Deque(), Deque()],  // For each kind, oldest first.
}
  claim every queue in @expiries { queue.size <= @capacity }

  // Every verdict has a place of its own kind, and is due to be forgotten, so none can leak.
  claim every id, answered in @answers {
    any expiry in @expiries[Int(answered.verdict.kind())].items() {
      expiry.id == id and expiry.keep_until == answered.keep_until
    }
  }

pub fn Recent.new(window: Period, capacity: Capacity) -> Recent { Recent { window, capacity } }

pub fn Recent.has_room(self, kind: Kind) -> Bool { @expiries[Int(kind)].size < @capacity }

spec fn Recent.places(self, kind: Kind) -> [Expiry] { @expiries[Int(kind)].items() }

// Whether it holds all that it may of this kind, and even the oldest is still in its window.
pub spec fn Recent.is_full_at(self, kind: Kind, now: Instant) -> Bool {
  @places(kind).size == @capacity and now <= @places(kind)[0].keep_until
}

// How many places of this kind are still taken at that time, if no verdict is given before then.
pub spec fn Recent.taken_at(self, kind: Kind, at: Instant) -> Int {
  @places(kind).count(expiry => at <= expiry.keep_until)
}

// Whether the places expire in order, and none was taken after `now`. That's so as long as the
// clock never goes back.
pub spec fn Recent.is_in_order_at(self, now: Instant) -> Bool {
  every kind: Kind { expire_in_order(@places(kind), now + @window) }
}

spec fn expire_in_order(places: [Expiry], latest: Int) -> Bool {
  every j, place in places {
    place.keep_until <= latest and every i in 0..j { places[i].keep_until <= place.keep_until }
  }
}

// Whether, from `now` on, this has as many places taken as `before`, and for one window one more of
// the kind `new`, if that's given. If they were in order, they still are.
pub spec fn Recent.has_taken(self, before: Recent, new: Kind?, now: Instant) -> Bool {
  (@is_in_order_at(now) or not before.is_in_order_at(now)) and every kind: Kind {
    every later: Instant {
      if later >= now {
        @taken_at(kind, later)
          == before.taken_at(kind, later) + Int(new == kind and later <= now + @window)
      }
    }
  }
}

pub fn Recent.find(self, id: Str, now: Instant) -> read Answered? {
  answered = try @answers.get(id)
  if now <= answered.keep_until { answered } else { none }
}

// Whether every verdict that `before` would find at `now` or later is still found then.
pub spec fn Recent.keeps_all_of(self, before: Recent, now: Instant) -> Bool {
  every id: Text {
    every later: Instant {
      if later >= now and before.find(id, later) is some(answered) { @find(id, later) == answered }
    }
  }
}

// Whether this finds just what `before` would at `now` or later, for any id but `except_id`.
pub spec fn Recent.agrees_with(self, before: Recent, now: Instant, except_id: Str?) -> Bool {
  @window == before.window and @capacity == before.capacity and every id: Text {
    every later: Instant {
      if later >= now and except_id != id { @find(id, later) == before.find(id, later) }
    }
  }
}

// Whether this verdict is found for exactly one window from `now`.
pub spec fn Recent.holds(self, id: Str, request: Request, verdict: Verdict, now: Instant) -> Bool {
  every later: Instant {
    if later <= now + @window {
      @find(id, later) is some(kept) and kept.request == request and kept.verdict == verdict
    } else {
      @find(id, later) is none
    }
  }
}

pub fn Recent.remember(edit self, id: Name, request: Request, verdict: Verdict, now: Instant) {
  require @has_room(verdict.kind())
  require @find(id, now) is none

  claim @keeps_all_of(old self, now)
  claim @agrees_with(old self, now, except_id: id)
  claim @holds(id, request, verdict, now)

  // It takes one place of its own kind, for one window, and none of the other kind.
  spec own = verdict.kind()
  claim @places(own) == (old self).places(own) + [Expiry { id, keep_until: now + @window }]
  claim every other: Kind { other == own or @places(other) == (old self).places(other) }
  claim @has_taken(old self, own, now)

  keep_until = now + @window
  @answers[id] = Answered { request, verdict, keep_until }
  @expiries[Int(verdict.kind())].push_back(Expiry { id, keep_until })
}

pub fn Recent.forget_expired(edit self, now: Instant) {
  claim @keeps_all_of(old self, now)
  claim @agrees_with(old self, now, except_id: none)
  claim every kind: Kind { @has_room(kind) == not (old self).is_full_at(kind, now) }
  claim @has_taken(old self, none, now)

  @forget_oldest(:allowed, now)
  @forget_oldest(:refused, now)
}

fn Recent.forget_oldest(edit self, kind: Kind, now: Instant) {
  claim @keeps_all_of(old self, now)
  claim @agrees_with(old self, now, except_id: none)
  claim @has_room(kind) == not (old self).is_full_at(kind, now)
  claim every other: Kind { other == kind or @places(other) == (old self).places(other) }
  claim @has_taken(old self, none, now)

  for _ in 0..forget_batch {
    oldest = @expiries[Int(kind)].first() else return
    if now <= oldest.keep_until { return }

    // The id may have been used again since, for a verdict of either kind that has to stay.
    if @find(oldest.id, now) is none { @answers.swap_remove(oldest.id) }
    @expiries[Int(kind)].pop_front()
  }
}

pub proof fn verdicts_are_bounded(recent: Recent, kind: Kind) {
  spec ids = recent.answers.keys().filter(id => recent.answers.get(id)?.verdict.kind() == kind)
  claim ids.size <= recent.capacity

  pigeonhole(ids, id => id, recent.places(kind).map(expiry => expiry.id))
}

// A kind is full exactly when all of its places are still taken.
pub proof fn full_means_all_taken(recent: Recent, kind: Kind, now: Instant) {
  require recent.is_in_order_at(now)

  claim recent.taken_at(kind, now) <= recent.capacity
  claim recent.is_full_at(kind, now) == (recent.taken_at(kind, now) == recent.capacity)
}
