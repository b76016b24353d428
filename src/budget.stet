// The arithmetic of one budget.
//
// A budget is counted in credit, of which `credit_per_unit` makes one unit. A steady budget earns a
// whole amount of credit each millisecond, so rounding never gains or loses anything.
part overspending

import ./schedule { Schedule }
import ./units { Instant, Period, Units, day_ms, max_units }

pub type Refill =
  | steady(Period)   // An empty budget is full again after this long.
  | reset(Schedule)  // Nothing comes back until the next reset, and then it all does.

pub data Budget { limit: Units, refill: Refill }

type Credit = i128 where 0 <= it <= i128(max_units) * 366 * day_ms

// What one user, team or the whole service had left of a Budget when it last spent.
pub type Meter { credit: Credit, since: Instant }

fn Budget.credit_per_unit(self) -> Period {
  match @refill {
    :steady(period) => period
    :reset(_) => 1
  }
}

fn Budget.credit_for(self, units: Units) -> Credit { i128(units) * @credit_per_unit() }

pub fn Budget.full_meter(self) -> Meter { Meter { credit: @credit_for(@limit), since: 0 } }

fn Budget.credit_at(self, meter: Meter, now: Instant) -> Credit {
  full = @credit_for(@limit)
  earned = match @refill {
    :steady(_) => i128(max(now - meter.since, 0)) * @limit
    :reset(schedule) => if now >= schedule.next_reset(meter.since) { full } else { 0 }
  }

  min(meter.credit + earned, full)
}

// How many whole units can be spent at `now`.
pub fn Budget.left(self, meter: Meter, now: Instant) -> Units {
  claim result <= @limit

  Int(@credit_at(meter, now) / @credit_per_unit())
}

// Returns the meter after `cost` has been spent.
pub fn Budget.spend(self, meter: Meter, cost: Units, now: Instant) -> Meter {
  require cost <= @left(meter, now)

  claim @left(result, now) == @left(meter, now) - cost

  // No part of a unit is lost, and the refill isn't put off.
  claim @credit_at(result, now) == @credit_at(meter, now) - cost * @credit_per_unit()
  claim if meter.since <= now { result.since <= now }

  Meter { credit: @credit_at(meter, now) - @credit_for(cost), since: max(meter.since, now) }
}

// Whether `after` is what a datagram at `now` makes of `before` by spending `cost`, which may be 0.
// A meter that's full again may first be swapped for a new one.
pub spec fn Budget.is_step(self, before: Meter, cost: Units, now: Instant, after: Meter) -> Bool {
  @is_spent(before, cost, now, after)
    or @left(before, now) == @limit and @is_spent(@full_meter(), cost, now, after)
}

pub spec fn Budget.is_spent(self, before: Meter, cost: Units, now: Instant, after: Meter) -> Bool {
  if cost == 0 { return after == before }
  cost <= @left(before, now) and after == @spend(before, cost, now)
}

// How many milliseconds it takes until a cost that doesn't fit yet does.
pub fn Budget.wait_ms(self, meter: Meter, cost: Units, now: Instant) -> Int {
  require @left(meter, now) < cost <= @limit

  // The wait is enough, and no shorter one is.
  claim result > 0
  claim every later: Instant {
    if later >= now { (cost <= @left(meter, later)) == (later >= now + result) }
  }

  match @refill {
    :steady(_) => {
      missing = @credit_for(cost) - meter.credit
      meter.since + Int((missing + @limit - 1) / @limit) - now
    }
    :reset(schedule) => schedule.next_reset(meter.since) - now
  }
}

// When the meter is full again, if nothing more is spent.
pub fn Budget.full_at(self, meter: Meter) -> Int {
  claim every at: Instant { (@left(meter, at) == @limit) == (at >= result) }

  if @left(meter, 0) == @limit { 0 } else { @wait_ms(meter, @limit, 0) }
}

pub proof fn waiting_never_hurts(budget: Budget, meter: Meter, now: Instant, later: Instant) {
  require now <= later

  claim budget.left(meter, now) <= budget.left(meter, later)
}

// A budget refills no slower than its rule says, and no faster.
pub proof fn refills_on_time(budget: Budget, meter: Meter, now: Instant, later: Instant) {
  require meter.since <= now <= later

  claim if budget.refill is :steady(period) {
    earned = budget.limit * (later - now)
    budget.left(meter, later) == min((budget.credit_at(meter, now) + earned) / period, budget.limit)
  }

  claim if budget.refill is :reset(schedule) {
    budget.left(meter, later)
      == if later >= schedule.next_reset(now) { budget.limit } else { budget.left(meter, now) }
  }
}

pub proof fn a_full_meter_stays_full(budget: Budget, now: Instant) {
  claim budget.left(budget.full_meter(), now) == budget.limit
  claim budget.full_meter().since <= now
}
