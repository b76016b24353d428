// The places that remembered verdicts of one kind take, until their windows end.
import ./units { Name }

// A time on the clock that retry windows run on, which stops while they're paused. It isn't an
// Instant, and only recent.stet converts between the two.
pub data WindowTime { ms: Int }

// `keep_until` is the last millisecond of the retry window.
pub data Expiry { id: Name, keep_until: WindowTime }

// Places nearly always expire in the order that they were taken, and a queue is much cheaper than a
// heap. The heap has the rest, such as those that were taken after the window was shortened.
pub type Places { queue: Deque<Expiry> = Deque(), heap: Heap<Expiry> = Heap() }
  claim every j, place in @queue.items() {
    every i in 0..j { @queue.items()[i].keep_until.ms <= place.keep_until.ms }
  }

  claim is_heap(@heap.items(), ends_sooner)

fn ends_sooner(a: Expiry, b: Expiry) -> Bool { a.keep_until.ms < b.keep_until.ms }

pub fn Places.new() -> Places {
  claim result.size() == 0

  Places {}
}

// Counts those that have expired too, until they're freed.
pub fn Places.size(self) -> Int { @queue.size + @heap.size }

pub spec fn Places.items(self) -> [Expiry] { @queue.items() + @heap.items() }

pub spec fn Places.has(self, place: Expiry) -> Bool {
  @queue.items().has(place) or @heap.items().has(place)
}

// How many are still taken at that time.
pub spec fn Places.taken_at(self, at: WindowTime) -> Int {
  @queue.items().count(place => at.ms <= place.keep_until.ms)
    + @heap.items().count(place => at.ms <= place.keep_until.ms)
}

pub fn Places.add(edit self, take place: Expiry) {
  claim @size() == (old self).size() + 1
  claim @has(place) and every other: Expiry { @has(other) or not (old self).has(other) }
  claim every at: WindowTime {
    @taken_at(at) == (old self).taken_at(at) + Int(at.ms <= place.keep_until.ms)
  }

  if @queue.last() is some(last) and ends_sooner(place, last) {
    @heap.push(place, ends_sooner)
  } else {
    @queue.push_back(place)
  }
}

// Frees a place whose window has ended, if there is one.
pub fn Places.free_expired(edit self, now: WindowTime) -> Expiry? {
  claim match result {
    some(freed) => freed.keep_until.ms < now.ms
      and @size() == (old self).size() - 1
      and every other: Expiry { other == freed or @has(other) or not (old self).has(other) }
    none => identical(self, old self) and @taken_at(now) == @size()
  }

  claim every later: WindowTime {
    later.ms < now.ms or @taken_at(later) == (old self).taken_at(later)
  }

  if @queue.first() is some(first) and first.keep_until.ms < now.ms { return @queue.pop_front() }
  if @heap.peek() is some(first) and first.keep_until.ms < now.ms { return @heap.pop(ends_sooner) }
  none
}
