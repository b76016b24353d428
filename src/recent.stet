// The verdicts of the last retry window, by request id. Allowed verdicts and refusals share one set
// of ids, but each kind has its own places.
import ./places { Expiry, Places }
import ./units { Capacity, Instant, Name, Period }
import ./verdict { Kind, Limits, Request, Verdict }

// The most of each kind that one call of `forget_expired` removes once there's a place. It's more
// than a request adds, and few enough that the first request after a busy spell isn't held up.
const forget_batch = 16

pub data Answered {
  request: Request,
  verdict: Verdict,
  keep_until: Int,           // The last millisecond of the retry window.
  limits: Limits = :hidden,  // As first sent, since the setting and the budget may have changed.
}

fn Answered.later_by(take self, ms: Int) -> Answered {
  keep_until = @keep_until.checked_add(ms) else panic("a saved window ends at no real time")
  Answered { ..self, keep_until }
}

pub type Recent {
  pub readonly window: Period,
  pub readonly capacity: Capacity,  // For each kind.
  answers: Map<Name, Answered> = Map(),
  places: [Places; 2] = [Places.new(), Places.new()],  // For each kind.

  // Windows run on a clock that's this far behind the server's, so that one sum lengthens them all.
  // Each `keep_until` in here is by that clock.
  paused_ms: Instant = 0,
}
  // Only a lower capacity can leave it with more of a kind than that.
  claim every method except [change_limits, restore] { @has_kept_limits(old self) }

  // Every verdict has a place of its own kind, and is due to be forgotten, so none can leak.
  claim every id, answered in @answers {
    @places[Int(answered.verdict.kind())].has(Expiry { id, keep_until: answered.keep_until })
  }

pub fn Recent.new(window: Period, capacity: Capacity) -> Recent { Recent { window, capacity } }

fn Recent.window_time(self, now: Instant) -> Int { now - @paused_ms }

// How many places of this kind it holds, counting those that are due to be freed.
pub fn Recent.held(self, kind: Kind) -> Int { @places[Int(kind)].size() }

pub fn Recent.has_room(self, kind: Kind) -> Bool { @held(kind) < @capacity }

// Whether it has the limits that `before` had, and neither kind has grown past its capacity.
pub spec fn Recent.has_kept_limits(self, before: Recent) -> Bool {
  @window == before.window
    and @capacity == before.capacity
    and every kind: Kind { @held(kind) <= max(before.held(kind), @capacity) }
}

// How many places of this kind are still taken at that time, if no verdict is given before then.
pub spec fn Recent.taken_at(self, kind: Kind, at: Instant) -> Int {
  @places[Int(kind)].taken_at(@window_time(at))
}

// Whether as many verdicts of this kind as it may hold are still in their windows.
pub spec fn Recent.is_full_at(self, kind: Kind, now: Instant) -> Bool {
  @taken_at(kind, now) >= @capacity
}

// Whether, from `now` on, this has as many places taken as `before`, and for one window one more of
// the kind `new`, if that's given.
pub spec fn Recent.has_taken(self, before: Recent, new: Kind?, now: Instant) -> Bool {
  every kind: Kind {
    every later: Instant {
      if later >= now {
        @taken_at(kind, later)
          == before.taken_at(kind, later) + Int(new == kind and later <= now + @window)
      }
    }
  }
}

pub fn Recent.find(self, id: Str, now: Instant) -> read Answered? {
  answered = try @answers.get(id)
  if @window_time(now) <= answered.keep_until { answered } else { none }
}

// Whether every verdict that `before` would find at `now` or later is still found then.
pub spec fn Recent.keeps_all_of(self, before: Recent, now: Instant) -> Bool {
  every id: Text {
    every later: Instant {
      if later >= now and before.find(id, later) is some(answered) { @find(id, later) == answered }
    }
  }
}

// Whether this finds just what `before` would at `now` or later, for any id but `except_id`.
pub spec fn Recent.agrees_with(self, before: Recent, now: Instant, except_id: Str?) -> Bool {
  @window == before.window and @capacity == before.capacity and every id: Text {
    every later: Instant {
      if later >= now and except_id != id { @find(id, later) == before.find(id, later) }
    }
  }
}

// Whether this verdict is found for exactly one window from `now`.
pub spec fn Recent.holds(
  self,
  id: Str,
  request: Request,
  verdict: Verdict,
  limits: Limits,
  now: Instant,
) -> Bool {
  every later: Instant {
    if later <= now + @window {
      @find(id, later) is some(kept)
        and kept.request == request
        and kept.verdict == verdict
        and kept.limits == limits
    } else {
      @find(id, later) is none
    }
  }
}

pub fn Recent.remember(
  edit self,
  id: Name,
  request: Request,
  verdict: Verdict,
  limits: Limits,
  now: Instant,
) {
  require @has_room(verdict.kind())
  require @find(id, now) is none

  claim @keeps_all_of(old self, now)
  claim @agrees_with(old self, now, except_id: id)
  claim @holds(id, request, verdict, limits, now)

  // It takes one place of its own kind, for one window, and none of the other kind.
  claim @has_taken(old self, verdict.kind(), now)

  @restore(id, Answered { request, verdict, keep_until: now + @window, limits })
}

// Adds a verdict with the window that it was given. A snapshot may have more of them than the
// capacity, if that was lowered.
pub fn Recent.restore(edit self, id: Name, take answered: Answered) {
  kept = answered.later_by(-@paused_ms)
  @places[Int(kept.verdict.kind())].add(Expiry { id, keep_until: kept.keep_until })
  @answers[id] = kept
}

// Visits the verdicts that are still in their windows, with `keep_until` by the server's clock.
pub fn Recent.each_answer(self, now: Instant, visit: fn(Name, take Answered)) {
  for id, answered in @answers {
    if @window_time(now) <= answered.keep_until { visit(id, answered.later_by(@paused_ms)) }
  }
}

// Only later verdicts get the new window, and none is forgotten to meet the new capacity.
pub fn Recent.change_limits(edit self, window: Period, capacity: Capacity) {
  claim identical(self, Recent { ..old self, window, capacity })

  @window = window
  @capacity = capacity
}

// Whether every window has just as long left at `to` as it had at `from` in `before`. So none is
// used up in between, none gains more than that, and none that had ended opens again.
pub spec fn Recent.is_lengthened(self, before: Recent, from: Instant, to: Instant) -> Bool {
  every id: Text {
    every was: Instant {
      every at: Instant {
        at - to != was - from or @find(id, at) == before.find(id, was)
      }
    }
  }
}

pub fn Recent.lengthen_windows(edit self, from: Instant, to: Instant) {
  claim @is_lengthened(old self, from, to)

  @paused_ms = Instant.of(@paused_ms + to - from) else panic("the clock went back")
}

pub fn Recent.forget_expired(edit self, now: Instant) {
  claim @keeps_all_of(old self, now)
  claim @agrees_with(old self, now, except_id: none)
  claim every kind: Kind { @has_room(kind) == not (old self).is_full_at(kind, now) }
  claim @has_taken(old self, none, now)

  @forget_oldest(:allowed, now)
  @forget_oldest(:refused, now)
}

fn Recent.forget_oldest(edit self, kind: Kind, now: Instant) {
  claim @keeps_all_of(old self, now)
  claim @agrees_with(old self, now, except_id: none)
  claim @has_room(kind) == not (old self).is_full_at(kind, now)
  claim every other: Kind {
    other == kind or identical(@places[Int(other)], old @places[Int(other)])
  }

  claim @has_taken(old self, none, now)

  held_before = @held(kind)
  time = @window_time(now)
  while held_before - @held(kind) < forget_batch or not @has_room(kind) {
    expired = @places[Int(kind)].free_expired(time) else return

    // The id may have been used again since, for a verdict of either kind that has to stay.
    if @answers.get(expired.id) is some(answered) and answered.keep_until < time {
      @answers.swap_remove(expired.id)
    }
  }
}

pub proof fn verdicts_are_bounded(recent: Recent, kind: Kind) {
  spec ids = recent.answers.keys().filter(id => recent.answers.get(id)?.verdict.kind() == kind)
  claim ids.size <= recent.held(kind)

  spec held = recent.places[Int(kind)].items().map(place => place.id)
  prove every id in ids { held.has(id) }
  pigeonhole(ids, id => id, held)
}
