// The arithmetic of one budget.
//
// A budget is counted in credit, of which `credit_per_unit` makes one unit. A steady budget earns a
// whole amount of credit each millisecond, so rounding never gains or loses anything.
part overspending

import bytes { Bytes }
import ./schedule { Schedule }
import ./units { Instant, Period, Units, day_ms, max_units }

pub type Refill =
  | steady(Period)   // An empty budget is full again after this long.
  | reset(Schedule)  // Nothing comes back until the next reset, and then it all does.

pub data Budget { limit: Units, refill: Refill }

type Credit = i128 where 0 <= it <= i128(max_units) * 366 * day_ms

// What one user, team or the whole service had used of a Budget when it last spent. That can be
// more than the limit, if the limit has been lowered.
pub type Meter { used: Credit, since: Instant }
pub Meter is Bytes

fn Budget.credit_per_unit(self) -> Period {
  match @refill {
    :steady(period) => period
    :reset(_) => 1
  }
}

fn Budget.credit_for(self, units: Units) -> Credit { i128(units) * @credit_per_unit() }

pub fn Budget.full_meter(self) -> Meter { Meter { used: 0, since: 0 } }

// What hasn't come back by `now`. Only a scheduled budget can be in debt beyond its limit.
fn Budget.used_at(self, meter: Meter, now: Instant) -> Credit {
  match @refill {
    :steady(_) => {
      earned = i128(max(now - meter.since, 0)) * @limit
      max(min(meter.used, @credit_for(@limit)) - earned, 0)
    }
    :reset(schedule) => if now >= schedule.next_reset(meter.since) { 0 } else { meter.used }
  }
}

fn Budget.credit_at(self, meter: Meter, now: Instant) -> Credit {
  max(@credit_for(@limit) - @used_at(meter, now), 0)
}

// How many units are still used at `now`, rounded up.
pub fn Budget.used(self, meter: Meter, now: Instant) -> Credit {
  claim @left(meter, now) == max(@limit - result, 0)

  (@used_at(meter, now) + @credit_per_unit() - 1) / @credit_per_unit()
}

// Whether all that was used has come back, so that the meter can be forgotten. Under a limit of 0,
// that's more than having the whole limit left.
pub fn Budget.is_full(self, meter: Meter, now: Instant) -> Bool {
  claim result == (@used(meter, now) == 0)
  claim @limit == 0 or result == (@left(meter, now) == @limit)

  @used_at(meter, now) == 0
}

// How many whole units can be spent at `now`.
pub fn Budget.left(self, meter: Meter, now: Instant) -> Units {
  claim result <= @limit

  Int(@credit_at(meter, now) / @credit_per_unit())
}

// Returns the meter after `cost` has been spent.
pub fn Budget.spend(self, meter: Meter, cost: Units, now: Instant) -> Meter {
  require cost <= @left(meter, now)

  claim @left(result, now) == @left(meter, now) - cost

  // No part of a unit is lost, and the refill isn't put off.
  claim @credit_at(result, now) == @credit_at(meter, now) - cost * @credit_per_unit()
  claim if meter.since <= now { result.since <= now }

  Meter { used: @used_at(meter, now) + @credit_for(cost), since: max(meter.since, now) }
}

// Whether `after` is what a datagram at `now` makes of `before` by spending `cost`, which may be 0.
// A meter that's full again may first be swapped for a new one.
pub spec fn Budget.is_step(self, before: Meter, cost: Units, now: Instant, after: Meter) -> Bool {
  @is_spent(before, cost, now, after)
    or @is_full(before, now) and @is_spent(@full_meter(), cost, now, after)
}

pub spec fn Budget.is_spent(self, before: Meter, cost: Units, now: Instant, after: Meter) -> Bool {
  if cost == 0 { return after == before }
  cost <= @left(before, now) and after == @spend(before, cost, now)
}

// How many milliseconds it takes until a cost that doesn't fit yet does.
pub fn Budget.wait_ms(self, meter: Meter, cost: Units, now: Instant) -> Int {
  require @left(meter, now) < cost <= @limit

  // The wait is enough, and no shorter one is.
  claim result > 0
  claim every later: Instant {
    if later >= now { (cost <= @left(meter, later)) == (later >= now + result) }
  }

  @time_when(meter, uses_only: @limit - cost) - now
}

// How many milliseconds it takes until the whole limit is left. Under a limit of 0 that's no time,
// even if the meter isn't full again.
pub fn Budget.full_ms(self, meter: Meter, now: Instant) -> Int {
  claim result >= 0
  claim every later: Instant {
    if later >= now { (@left(meter, later) == @limit) == (later >= now + result) }
  }

  if @left(meter, now) == @limit { 0 } else { @wait_ms(meter, @limit, now) }
}

// When the meter is full again, if nothing more is spent.
pub fn Budget.full_at(self, meter: Meter) -> Int {
  claim every at: Instant { @is_full(meter, at) == (at >= result) }

  if @is_full(meter, 0) { 0 } else { @time_when(meter, uses_only: 0) }
}

// When a meter that has used more than this many units no longer has.
fn Budget.time_when(self, meter: Meter, uses_only: Units) -> Int {
  require @used_at(meter, meter.since) > @credit_for(uses_only)

  match @refill {
    :steady(_) => {
      missing = @used_at(meter, meter.since) - @credit_for(uses_only)
      meter.since + Int((missing + @limit - 1) / @limit)
    }
    :reset(schedule) => schedule.next_reset(meter.since)
  }
}

// Returns this budget's meter for an owner who had `meter` under an `earlier` budget until `now`.
pub fn Budget.carry_over(self, earlier: Budget, meter: Meter, now: Instant) -> Meter {
  claim @is_carried_over(result, earlier, meter, now)

  used = earlier.used(meter, now)
  match @refill {
    :steady(_) if @refill == earlier.refill => Meter {
      used: min(earlier.used_at(meter, now), @credit_for(@limit)),
      since: now,
    }
    :steady(period) => Meter { used: min(used, i128(@limit)) * period, since: now }
    :reset(_) => Meter { used, since: now }
  }
}

// Whether `after` has the new limit less what was used, or 0, and gets that back by the new refill,
// counted from `now`. Parts of a unit are kept if the same steady refill goes on, and are otherwise
// rounded up. A scheduled budget remembers all that was used until its reset.
pub spec fn Budget.is_carried_over(
  self,
  after: Meter,
  earlier: Budget,
  before: Meter,
  now: Instant,
) -> Bool {
  used = earlier.used(before, now)
  left = max(@limit - used, 0)
  if @refill is :steady(_) and @refill == earlier.refill {
    credit = max(@credit_for(@limit) - earlier.used_at(before, now), 0)
    return @left(after, now) == left and @refills_from(after, credit, now)
  }

  @left(after, now) == left and every later: Instant {
    if later >= now {
      match @refill {
        :steady(period) =>
          @left(after, later) == min(left + @limit * (later - now) / period, @limit)
        :reset(schedule) => @used(after, later)
          == if later >= schedule.next_reset(now) { 0 } else { used }
      }
    }
  }
}

// Returns the meter once the clock has jumped from `from` to `to`, with no time passing.
pub fn Budget.skip(self, meter: Meter, from: Instant, to: Instant) -> Meter {
  claim @has_skipped(result, meter, from, to)

  match @refill {
    :steady(_) => Meter { used: @used_at(meter, from), since: to }
    :reset(_) => meter
  }
}

// Whether a steady budget has just what it had before the jump, and refills from its end. A
// scheduled one goes by the date, so it's untouched.
pub spec fn Budget.has_skipped(
  self,
  after: Meter,
  before: Meter,
  from: Instant,
  to: Instant,
) -> Bool {
  match @refill {
    :steady(_) => @refills_from(after, @credit_at(before, from), to)
    :reset(_) => after == before
  }
}

// Whether a steady budget's meter has this credit at `now`, and earns the rest from then on.
spec fn Budget.refills_from(self, meter: Meter, credit: Int, now: Instant) -> Bool {
  every later: Instant {
    if later >= now {
      @credit_at(meter, later) == min(credit + @limit * (later - now), @credit_for(@limit))
    }
  }
}

// Lowering a scheduled limit, even to 0, and raising it again before the reset gives nothing away.
pub proof fn a_lower_limit_forgives_nothing(
  budget: Budget,
  lower_limit: Units,
  meter: Meter,
  now: Instant,
  later: Instant,
) {
  require budget.refill is :reset(schedule) and now <= later < schedule.next_reset(now)

  spec lowered = Budget { ..budget, limit: lower_limit }
  spec raised = budget.carry_over(lowered, lowered.carry_over(budget, meter, now), later)
  claim budget.left(raised, later) == budget.left(meter, now)
}

// Changing only a steady limit never takes back any part of a unit that has refilled. What's used
// stays used too, up to the new limit.
pub proof fn a_new_limit_undoes_no_refill(
  budget: Budget,
  limit: Units,
  meter: Meter,
  now: Instant,
) {
  require budget.refill is :steady(_)

  spec changed = Budget { ..budget, limit }
  spec used = changed.used_at(changed.carry_over(budget, meter, now), now)
  claim used <= budget.used_at(meter, now)
  claim used >= budget.used_at(meter, now) or used == changed.credit_for(limit)
}

pub proof fn waiting_never_hurts(budget: Budget, meter: Meter, now: Instant, later: Instant) {
  require now <= later

  claim budget.left(meter, now) <= budget.left(meter, later)
}

// A budget refills no slower than its rule says, and no faster.
pub proof fn refills_on_time(budget: Budget, meter: Meter, now: Instant, later: Instant) {
  require meter.since <= now <= later

  claim if budget.refill is :steady(period) {
    earned = budget.limit * (later - now)
    budget.left(meter, later) == min((budget.credit_at(meter, now) + earned) / period, budget.limit)
  }

  claim if budget.refill is :reset(schedule) {
    budget.left(meter, later)
      == if later >= schedule.next_reset(now) { budget.limit } else { budget.left(meter, now) }
  }
}

pub proof fn a_full_meter_stays_full(budget: Budget, now: Instant) {
  claim budget.left(budget.full_meter(), now) == budget.limit
  claim budget.full_meter().since <= now
}
