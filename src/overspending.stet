// How much one budget may grant, and the lemmas by which `nobody_overspends` in runs.stet proves
// that no run of datagrams gets more.
part of budget

// Whether the budget may grant this much from `start` to `end`: its limit, and for a steady one
// what that stretch earns. A scheduled one is only limited between resets.
pub spec fn Budget.permits(self, spent: Int, start: Instant, end: Instant) -> Bool {
  match @refill {
    :steady(period) => spent * period <= @limit * (period + end - start)
    :reset(schedule) => spent <= @limit or end >= schedule.next_reset(start)
  }
}

// A tighter bound, for an owner whose meter was `first` at `start`: what that had left, and for a
// steady budget what the stretch earns.
pub spec fn Budget.affords(self, spent: Int, first: Meter, start: Instant, end: Instant) -> Bool {
  match @refill {
    :steady(period) => spent * period <= @credit_at(first, start) + @limit * (end - start)
    :reset(schedule) => spent <= @left(first, start) or end >= schedule.next_reset(start)
  }
}

// Whether it would still afford what was spent since `start`, if the meter were emptied `now`.
pub spec fn Budget.covers(
  self,
  spent: Int,
  first: Meter,
  meter: Meter,
  start: Instant,
  now: Instant,
) -> Bool {
  had = @credit_at(first, start)
  credit = @credit_at(meter, now)
  match @refill {
    :steady(period) => spent * period + credit <= had + @limit * (now - start)
    :reset(schedule) => spent + credit <= had or now >= schedule.next_reset(start)
  }
}

pub proof fn waiting_stays_covered(
  budget: Budget,
  spent: Int,
  first: Meter,
  meter: Meter,
  start: Instant,
  now: Instant,
  later: Instant,
) {
  require start <= now <= later
  require budget.covers(spent, first, meter, start, now)

  claim budget.covers(spent, first, meter, start, later)
  claim budget.affords(spent, first, start, later) and budget.permits(spent, start, later)
}

pub proof fn a_step_stays_covered(
  budget: Budget,
  spent: Int,
  first: Meter,
  before: Meter,
  cost: Units,
  after: Meter,
  start: Instant,
  now: Instant,
) {
  require budget.covers(spent, first, before, start, now)
  require budget.is_step(before, cost, now, after)

  claim budget.covers(spent + cost, first, after, start, now)
}
