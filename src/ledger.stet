// What each owner has spent under one rule.
import sorted { SortedMap }
import ./budget { Budget, Meter }
import ./rule { Rule }
import ./units { Instant }
import ./verdict { Limits, Request, Verdict }

// The most that one call of `forget_full_meters` frees once there's a place. It's more than a
// request adds.
const sweep_batch = 4

// Numbers of requests since the rule was added.
pub data Counts {
  checked: Int = 0,           // The rule applied.
  over: Int = 0,              // The rule had no room, so it refused or would have.
  over_but_allowed: Int = 0,  // Of those, the ones that enforcing a trial rule would have stopped.
  untracked: Int = 0,         // A trial rule had too many owners to charge this one.
}

pub type Ledger {
  pub readonly rule: Rule,
  pub readonly counts: Counts = Counts {},
  meters: Map<Text, Meter> = Map(),  // An owner who isn't here has a full budget.
  by_full_at: SortedMap<(Int, Text), ()> = SortedMap.new(),  // The same owners, soonest full first.
}
  // Only a lower `max_owners` can leave it with more owners than that.
  claim every pub method except [change_rule, restore_meter] { @has_kept_to_max_owners(old self) }

  // The order lists each meter once, by the time that it's really full.
  claim @by_full_at.is_valid()
  claim every owner, meter in @meters { @by_full_at.has((@rule.budget.full_at(meter), owner)) }
  claim every entry in @by_full_at.entries() {
    @meters.get(entry.key.1) is some(meter) and @rule.budget.full_at(meter) == entry.key.0
  }

pub fn Ledger.new(take rule: Rule) -> Ledger {
  claim result.is_new(rule)

  Ledger { rule }
}

pub spec fn Ledger.is_new(self, rule: Rule) -> Bool {
  @rule == rule and @counts == Counts {} and @meters.size == 0
}

pub fn Ledger.meter(self, owner: Str) -> Meter { @meters.get(owner) else @rule.budget.full_meter() }

// How many units `owner` could spend at that time, if nothing is charged before then.
pub spec fn Ledger.left(self, owner: Str, at: Instant) -> Int {
  @rule.budget.left(@meter(owner), at)
}

pub spec fn Ledger.has_room_for(self, request: Request, at: Instant) -> Bool {
  not @rule.applies_to(request) or request.cost <= @left(@rule.owner(request), at)
}

pub spec fn Ledger.enforces(self, request: Request) -> Bool {
  not @rule.is_trial and @rule.applies_to(request)
}

// Whether the verdict names this rule, and all that it says is true of this rule's budget.
pub spec fn Ledger.is_described_by(self, verdict: Verdict, request: Request, now: Instant) -> Bool {
  available = @left(@rule.owner(request), now)
  match verdict {
    :unlimited => false
    :allow(name, left) => name == @rule.name and left == available - request.cost
    :refuse(name, left, wait_ms) => name == @rule.name
      and left == available
      and wait_ms > 0
      and every later: Instant {
        if later >= now { @has_room_for(request, later) == (later >= now + wait_ms) }
      }
    :refuse_forever(name, left) =>
      name == @rule.name and left == available and request.cost > @rule.budget.limit
  }
}

// Whether these are this rule's limit, and the exact time until the request's owner has all of it.
pub spec fn Ledger.has_limits(self, limits: Limits, request: Request, now: Instant) -> Bool {
  limits is :shown(limit, full_ms)
    and limit == @rule.budget.limit
    and full_ms >= 0
    and every later: Instant {
      if later >= now {
        (@left(@rule.owner(request), later) == limit) == (later >= now + full_ms)
      }
    }
}

// Whether this is `before` with the request's cost taken from its owner, and from nobody else.
pub spec fn Ledger.is_charged(self, before: Ledger, request: Request, now: Instant) -> Bool {
  owner = before.rule.owner(request)
  @left(owner, now) == before.left(owner, now) - request.cost
    and before.rule.budget.is_spent(before.meter(owner), request.cost, now, @meter(owner))
    and (request.cost > 0 or @is_uncharged(before))
    and every other: Text { other == owner or @meter(other) == before.meter(other) }
}

pub spec fn Ledger.is_uncharged(self, before: Ledger) -> Bool { identical(@meters, before.meters) }

pub spec fn Ledger.is_at_capacity(self) -> Bool { @meters.size >= @rule.max_owners }

// Whether it has the rule that `before` had, and hasn't grown past that rule's `max_owners`.
pub spec fn Ledger.has_kept_to_max_owners(self, before: Ledger) -> Bool {
  @rule == before.rule and @meters.size <= max(before.meters.size, @rule.max_owners)
}

// Whether `max_owners` owners or more can't be forgotten without giving them units back.
pub spec fn Ledger.is_crowded_at(self, now: Instant) -> Bool {
  @owners_partway(now) >= @rule.max_owners
}

spec fn Ledger.owners_partway(self, now: Instant) -> Int {
  @meters.values().count(meter => not @rule.budget.is_full(meter, now))
}

// Whether charging the request takes a new meter, and there's no place for one.
pub spec fn Ledger.lacks_place_for(self, request: Request) -> Bool {
  needs_meter = @rule.applies_to(request) and request.cost > 0
  needs_meter and @meters.get(@rule.owner(request)) is none and @is_at_capacity()
}

// Whether this is `before` with a decided request counted, and charged if it should be.
pub spec fn Ledger.has_recorded(
  self,
  before: Ledger,
  request: Request,
  now: Instant,
  was_allowed: Bool,
) -> Bool {
  applies = before.rule.applies_to(request)
  is_over = not before.has_room_for(request, now)
  is_due = was_allowed and applies and not is_over
  is_untracked = is_due and before.lacks_place_for(request)
  @has_kept_to_max_owners(before)
    and @counts.checked == before.counts.checked + Int(applies)
    and @counts.over == before.counts.over + Int(is_over)
    and @counts.over_but_allowed == before.counts.over_but_allowed + Int(is_over and was_allowed)
    and @counts.untracked == before.counts.untracked + Int(is_untracked)
    and if is_due and not is_untracked {
      @is_charged(before, request, now)
    } else {
      @is_uncharged(before)
    }
}

// Whether this is `before` after one sweep at `now`, which frees a place if any can be freed.
pub spec fn Ledger.is_swept(self, before: Ledger, now: Instant) -> Bool {
  @rule == before.rule
    and @counts == before.counts
    and @has_dropped_only_full_meters(before, now)
    and @is_at_capacity() == before.is_crowded_at(now)
}

spec fn Ledger.has_dropped_only_full_meters(self, before: Ledger, now: Instant) -> Bool {
  @meters.size <= before.meters.size and every owner: Text {
    @meters.get(owner) == before.meters.get(owner)
      or @meters.get(owner) is none and before.rule.budget.is_full(before.meter(owner), now)
  }
}

// Judges a request by this rule alone, without charging it.
pub fn Ledger.verdict(self, request: Request, now: Instant) -> Verdict {
  // The verdict says exactly when the request starts to fit.
  claim result.is_allowed() == @has_room_for(request, now)
  claim every later: Instant {
    if later >= now {
      @has_room_for(request, later) == result.promises_room_after(later - now)
    }
  }

  claim if @rule.applies_to(request) {
    @is_described_by(result, request, now)
  } else {
    result is :unlimited
  }

  if not @rule.applies_to(request) { return :unlimited }
  meter = @meter(@rule.owner(request))
  left = @rule.budget.left(meter, now)
  if request.cost <= left { return :allow(@rule.name, left - request.cost) }
  if request.cost > @rule.budget.limit { return :refuse_forever(@rule.name, left) }
  :refuse(@rule.name, left, @rule.budget.wait_ms(meter, request.cost, now))
}

pub fn Ledger.limits(self, request: Request, now: Instant) -> Limits {
  claim @has_limits(result, request, now)

  :shown(@rule.budget.limit, @rule.budget.full_ms(@meter(@rule.owner(request)), now))
}

// Whether charging the request would take this rule past its `max_owners`.
pub fn Ledger.is_too_full_for(self, request: Request) -> Bool {
  claim result == @lacks_place_for(request)

  @meters.size >= @rule.max_owners
    and @rule.applies_to(request)
    and request.cost > 0
    and not @meters.has(@rule.owner(request))
}

// Counts a request that has been decided. It's charged if it was allowed and fits this rule, so a
// trial rule's budgets hold what they would if it were enforced.
pub fn Ledger.record(edit self, request: Request, now: Instant, was_allowed: Bool) {
  claim @has_recorded(old self, request, now, was_allowed)

  if not @rule.applies_to(request) { return }
  @counts.checked += 1
  owner = @rule.owner(request)
  meter = @meter(owner)
  if request.cost > @rule.budget.left(meter, now) {
    @counts.over += 1
    if was_allowed { @counts.over_but_allowed += 1 }
  } else if was_allowed and request.cost > 0 {
    if @is_too_full_for(request) {
      @counts.untracked += 1
    } else {
      @set_meter(owner, @rule.budget.spend(meter, request.cost, now))
    }
  }
}

fn Ledger.set_meter(edit self, owner: Str, meter: Meter) {
  full_at = @rule.budget.full_at(meter)
  if @meters.put(owner, meter) is some(earlier) {
    was_full_at = @rule.budget.full_at(earlier)
    if was_full_at == full_at { return }  // That's usual for a scheduled budget.
    _ = @by_full_at.remove((was_full_at, owner))
  }

  _ = @by_full_at.put((full_at, owner), ())
}

// Frees a few of the meters that are full again, if there are any. After `max_owners` was lowered,
// it frees as many as it takes to make a place.
pub fn Ledger.forget_full_meters(edit self, now: Instant) {
  claim @is_swept(old self, now)

  // Nobody's budget changes, now or later.
  claim every owner: Text {
    every later: Instant {
      if later >= now { @left(owner, later) == (old self).left(owner, later) }
    }
  }

  size_before = @meters.size
  while size_before - @meters.size < sweep_batch or @meters.size >= @rule.max_owners {
    invariant @has_dropped_only_full_meters(old self, now)
    invariant @owners_partway(now) == (old self).owners_partway(now)

    // No meter is full before the first in the order.
    prove if @by_full_at.first() is some(first) {
      every _, meter in @meters { first.key.0 <= @rule.budget.full_at(meter) }
    }

    (full_at, owner) = @by_full_at.first()?.key else return
    if now < full_at { return }
    @meters.swap_remove(owner)
    _ = @by_full_at.pop_first()
  }
}

// Whether this is `before` under a new version of its rule, with nothing forgotten.
pub spec fn Ledger.is_carried_over(self, before: Ledger, now: Instant) -> Bool {
  @counts == before.counts
    and if @rule.budget == before.rule.budget {
      @is_uncharged(before)
    } else {
      every owner: Text {
        @rule.budget.is_carried_over(@meter(owner), before.rule.budget, before.meter(owner), now)
      }
    }
}

pub fn Ledger.change_rule(edit self, rule: Rule, now: Instant) {
  claim @rule == rule and @is_carried_over(old self, now)

  earlier = @rule.budget
  @rule = rule
  if rule.budget == earlier { return }
  rewrite_meters(edit @meters, edit @by_full_at, rule.budget, meter => {
    rule.budget.carry_over(earlier, meter, now)
  })
}

// Changes every meter, and puts them in order again under `budget`.
fn rewrite_meters(
  edit meters: Map<Text, Meter>,
  edit by_full_at: SortedMap<(Int, Text), ()>,
  budget: Budget,
  change: pure fn(Meter) -> Meter,
) {
  for _, edit meter in meters { meter = change(meter) }
  by_full_at.clear()
  for owner, meter in meters { _ = by_full_at.put((budget.full_at(meter), owner), ()) }
}

// Whether this is `before` after the clock has jumped, with no time passing.
pub spec fn Ledger.has_skipped(self, before: Ledger, from: Instant, to: Instant) -> Bool {
  @rule == before.rule and @counts == before.counts and every owner: Text {
    @rule.budget.has_skipped(@meter(owner), before.meter(owner), from, to)
  }
}

pub fn Ledger.skip(edit self, from: Instant, to: Instant) {
  claim @has_skipped(old self, from, to)

  budget = @rule.budget
  if budget.refill is :reset(_) { return }
  rewrite_meters(edit @meters, edit @by_full_at, budget, meter => budget.skip(meter, from, to))
}

// Visits the meters that aren't full again.
pub fn Ledger.each_meter(self, now: Instant, visit: fn(Str, Meter)) {
  for owner, meter in @meters {
    if not @rule.budget.is_full(meter, now) { visit(owner, meter) }
  }
}

// A snapshot may have more owners than `max_owners`, if that was lowered.
pub fn Ledger.restore_meter(edit self, owner: Str, meter: Meter) { @set_meter(owner, meter) }

pub fn Ledger.restore_counts(edit self, counts: Counts) { @counts = counts }
