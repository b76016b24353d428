// The verdicts of the last retry window, by request id. Allowed verdicts and refusals share one set
// of ids, but each kind has its own places.
import ./places { Expiry, Places, WindowTime }
import ./units { Capacity, Instant, Name, Period }
import ./verdict { Kind, Limits, Request, Verdict }

// The most of each kind that one call of `forget_expired` removes once there's a place. It's more
// than a request adds, and few enough that the first request after a busy spell isn't held up.
const forget_batch = 16

pub data Answered {
  request: Request,
  verdict: Verdict,
  limits: Limits,  // As first sent, since the setting and the budget may have changed.
}

data Entry { answered: Answered, keep_until: WindowTime }

// An Entry as a snapshot has it.
pub data SavedAnswer {
  request: Request,
  verdict: Verdict,
  keep_until: Int,  // The last millisecond of the retry window, by the server's clock.
  limits: Limits = :hidden,
}

pub type Recent {
  pub readonly window: Period,
  pub readonly capacity: Capacity,  // For each kind.
  entries: Map<Name, Entry> = Map(),
  places: [Places; 2] = [Places.new(), Places.new()],  // For each kind.

  // How far WindowTime is behind the server's clock. So one sum lengthens every window.
  paused_ms: Size = 0,
}
  // Only a lower capacity can leave it with more of a kind than that.
  claim every method except [set_window_and_capacity, restore] { @has_kept_to_capacity(old self) }

  // Every verdict has a place of its own kind, and is due to be forgotten, so none can leak.
  claim every id, entry in @entries {
    @places[Int(entry.answered.verdict.kind())].has(Expiry { id, keep_until: entry.keep_until })
  }

pub fn Recent.new(window: Period, capacity: Capacity) -> Recent { Recent { window, capacity } }

fn Recent.window_time(self, now: Instant) -> WindowTime { WindowTime { ms: now - @paused_ms } }

// Moves the end of a window from one clock to the other. A saved one may be any Int.
fn moved(keep_until: Int, by_ms: Int) -> Int {
  keep_until.checked_add(by_ms) else panic("a saved window ends at no real time")
}

fn Entry.is_open_at(self, time: WindowTime) -> Bool { time.ms <= @keep_until.ms }

// How many places of this kind it holds, counting those that are due to be freed.
pub fn Recent.held(self, kind: Kind) -> Int { @places[Int(kind)].size() }

pub fn Recent.has_room(self, kind: Kind) -> Bool { @held(kind) < @capacity }

// Whether it has the window and capacity that `before` had, and neither kind has grown past that.
pub spec fn Recent.has_kept_to_capacity(self, before: Recent) -> Bool {
  @window == before.window
    and @capacity == before.capacity
    and every kind: Kind { @held(kind) <= max(before.held(kind), @capacity) }
}

// How many places of this kind are still taken at that time, if no verdict is given before then.
pub spec fn Recent.taken_at(self, kind: Kind, at: Instant) -> Int {
  @places[Int(kind)].taken_at(@window_time(at))
}

// Whether as many verdicts of this kind as it may hold are still in their windows.
pub spec fn Recent.is_full_at(self, kind: Kind, now: Instant) -> Bool {
  @taken_at(kind, now) >= @capacity
}

// Whether, from `now` on, this has as many places taken as `before`, and for one window one more of
// the kind `new`, if that's given.
pub spec fn Recent.has_taken(self, before: Recent, new: Kind?, now: Instant) -> Bool {
  every kind: Kind {
    every later: Instant {
      if later >= now {
        @taken_at(kind, later)
          == before.taken_at(kind, later) + Int(new == kind and later <= now + @window)
      }
    }
  }
}

pub fn Recent.find(self, id: Str, now: Instant) -> read Answered? {
  entry = try @entries.get(id)
  if entry.is_open_at(@window_time(now)) { entry.answered } else { none }
}

// Whether every verdict that `before` would find at `now` or later is still found then.
pub spec fn Recent.keeps_all_of(self, before: Recent, now: Instant) -> Bool {
  every id: Text {
    every later: Instant {
      if later >= now and before.find(id, later) is some(answered) { @find(id, later) == answered }
    }
  }
}

// Whether this finds just what `before` would at `now` or later, for any id but `except_id`.
pub spec fn Recent.agrees_with(self, before: Recent, now: Instant, except_id: Str?) -> Bool {
  @window == before.window and @capacity == before.capacity and every id: Text {
    every later: Instant {
      if later >= now and except_id != id { @find(id, later) == before.find(id, later) }
    }
  }
}

// Whether this verdict is found for exactly one window from `now`.
pub spec fn Recent.holds(
  self,
  id: Str,
  request: Request,
  verdict: Verdict,
  limits: Limits,
  now: Instant,
) -> Bool {
  every later: Instant {
    if later <= now + @window {
      @find(id, later) is some(kept)
        and kept.request == request
        and kept.verdict == verdict
        and kept.limits == limits
    } else {
      @find(id, later) is none
    }
  }
}

pub fn Recent.remember(
  edit self,
  id: Name,
  request: Request,
  verdict: Verdict,
  limits: Limits,
  now: Instant,
) {
  require @has_room(verdict.kind())
  require @find(id, now) is none

  claim @keeps_all_of(old self, now)
  claim @agrees_with(old self, now, except_id: id)
  claim @holds(id, request, verdict, limits, now)

  // It takes one place of its own kind, for one window, and none of the other kind.
  claim @has_taken(old self, verdict.kind(), now)

  @restore(id, SavedAnswer { request, verdict, keep_until: now + @window, limits })
}

// Adds a verdict with the window that it was given. A snapshot may have more of them than the
// capacity, if that was lowered.
pub fn Recent.restore(edit self, id: Name, take saved: SavedAnswer) {
  keep_until = WindowTime { ms: moved(saved.keep_until, -@paused_ms) }
  SavedAnswer { request, verdict, limits, .. } = take saved
  @places[Int(verdict.kind())].add(Expiry { id, keep_until })
  @entries[id] = Entry { answered: Answered { request, verdict, limits }, keep_until }
}

// Visits the verdicts that are still in their windows.
pub fn Recent.each_answer(self, now: Instant, visit: fn(Name, take SavedAnswer)) {
  time = @window_time(now)
  for id, entry in @entries {
    if not entry.is_open_at(time) { continue }
    Answered { request, verdict, limits } = entry.answered
    keep_until = moved(entry.keep_until.ms, @paused_ms)
    visit(id, SavedAnswer { request, verdict, keep_until, limits })
  }
}

// Only later verdicts get the new window, and none is forgotten to meet the new capacity.
pub fn Recent.set_window_and_capacity(edit self, window: Period, capacity: Capacity) {
  claim identical(self, Recent { ..old self, window, capacity })

  @window = window
  @capacity = capacity
}

// Whether every window has just as long left at `to` as it had at `from` in `before`. So none is
// used up in between, none gains more than that, and none that had ended opens again.
pub spec fn Recent.is_lengthened(self, before: Recent, from: Instant, to: Instant) -> Bool {
  every id: Text {
    every was: Instant {
      every at: Instant {
        at - to != was - from or @find(id, at) == before.find(id, was)
      }
    }
  }
}

pub fn Recent.lengthen_windows(edit self, from: Instant, to: Instant) {
  claim @is_lengthened(old self, from, to)

  @paused_ms = Size.of(@paused_ms + to - from) else panic("the clock went back")
}

pub fn Recent.forget_expired(edit self, now: Instant) {
  claim @keeps_all_of(old self, now)
  claim @agrees_with(old self, now, except_id: none)
  claim every kind: Kind { @has_room(kind) == not (old self).is_full_at(kind, now) }
  claim @has_taken(old self, none, now)

  @forget_oldest(:allowed, now)
  @forget_oldest(:refused, now)
}

fn Recent.forget_oldest(edit self, kind: Kind, now: Instant) {
  claim @keeps_all_of(old self, now)
  claim @agrees_with(old self, now, except_id: none)
  claim @has_room(kind) == not (old self).is_full_at(kind, now)
  claim every other: Kind {
    other == kind or identical(@places[Int(other)], old @places[Int(other)])
  }

  claim @has_taken(old self, none, now)

  held_before = @held(kind)
  time = @window_time(now)
  while held_before - @held(kind) < forget_batch or not @has_room(kind) {
    expired = @places[Int(kind)].free_expired(time) else return

    // The id may have been used again since, for a verdict of either kind that has to stay.
    if @entries.get(expired.id) is some(entry) and not entry.is_open_at(time) {
      @entries.swap_remove(expired.id)
    }
  }
}

pub proof fn verdicts_are_bounded(recent: Recent, kind: Kind) {
  spec ids =
    recent.entries.keys().filter(id => recent.entries.get(id)?.answered.verdict.kind() == kind)
  claim ids.size <= recent.held(kind)

  spec held = recent.places[Int(kind)].items().map(place => place.id)
  prove every id in ids { held.has(id) }
  pigeonhole(ids, id => id, held)
}
