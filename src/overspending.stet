// Proves that no series of requests, however it's timed, gets more than a budget allows.
part of budget

// A request that comes `delay` milliseconds after the one before.
pub data Attempt { cost: Units, delay: Size }

spec fn time_taken(attempts: [Attempt]) -> Int {
  claim result >= 0

  if attempts.size == 0 { 0 } else { attempts[0].delay + time_taken(attempts[1..]) }
}

// The total that's spent if every attempt that fits is allowed.
spec fn Budget.granted(self, meter: Meter, start: Instant, attempts: [Attempt]) -> Int {
  Attempt { cost, delay } = attempts.first() else return 0
  now = Instant.of(start + delay) else return 0
  if cost > @left(meter, now) { return @granted(meter, now, attempts[1..]) }
  cost + @granted(@spend(meter, cost, now), now, attempts[1..])
}

proof fn steady_earnings_are_bounded(budget: Budget, meter: Meter, start: Instant, delay: Size) {
  require budget.refill is :steady(_)

  claim if Instant.of(start + delay) is some(now) {
    budget.credit_at(meter, now) <= budget.credit_at(meter, start) + budget.limit * delay
  }
}

// In any stretch of time, a steady budget grants at most its limit and what that stretch earns.
pub proof fn steady_budget_holds(
  budget: Budget,
  period: Period,
  meter: Meter,
  start: Instant,
  attempts: [Attempt],
) {
  require budget.refill == :steady(period)

  spec spent = budget.granted(meter, start, attempts)
  claim spent * period <= budget.credit_at(meter, start) + budget.limit * time_taken(attempts)
  claim spent * period <= budget.limit * (period + time_taken(attempts))

  if attempts.first() is some(attempt) and Instant.of(start + attempt.delay) is some(now) {
    fits = attempt.cost <= budget.left(meter, now)
    next = if fits { budget.spend(meter, attempt.cost, now) } else { meter }
    steady_budget_holds(budget, period, next, now, attempts[1..])

    // The delay earns no more than its share, and the attempt takes its cost from that.
    steady_earnings_are_bounded(budget, meter, start, attempt.delay)
    cost = if fits { attempt.cost } else { 0 }
    prove budget.credit_at(next, now) + cost * period == budget.credit_at(meter, now)
    prove spent == cost + budget.granted(next, now, attempts[1..])
  }
}

// In any stretch of time that has no reset, a scheduled budget grants at most its limit.
pub proof fn scheduled_budget_holds(
  budget: Budget,
  schedule: Schedule,
  meter: Meter,
  start: Instant,
  attempts: [Attempt],
) {
  require budget.refill == :reset(schedule)
  require every at: Instant {
    not (start < schedule.next_reset(at) <= start + time_taken(attempts))
  }

  claim budget.granted(meter, start, attempts) <= budget.left(meter, start) <= budget.limit

  if attempts.first() is some(attempt) and Instant.of(start + attempt.delay) is some(now) {
    fits = attempt.cost <= budget.left(meter, now)
    next = if fits { budget.spend(meter, attempt.cost, now) } else { meter }
    scheduled_budget_holds(budget, schedule, next, now, attempts[1..])
  }
}

// Whether the budget may grant this much from `start` to `end`: its limit, and for a steady one
// what that stretch earns. A scheduled one is only limited between resets.
pub spec fn Budget.permits(self, spent: Int, start: Instant, end: Instant) -> Bool {
  match @refill {
    :steady(period) => spent * period <= @limit * (period + end - start)
    :reset(schedule) => spent <= @limit or end >= schedule.next_reset(start)
  }
}

// Whether it would still permit what was spent since `start`, if the meter were emptied `now`.
pub spec fn Budget.covers(self, spent: Int, meter: Meter, start: Instant, now: Instant) -> Bool {
  credit = @credit_at(meter, now)
  match @refill {
    :steady(period) => spent * period + credit <= @limit * (period + now - start)
    :reset(schedule) => spent + credit <= @limit or now >= schedule.next_reset(start)
  }
}

pub proof fn waiting_stays_covered(
  budget: Budget,
  spent: Int,
  meter: Meter,
  start: Instant,
  now: Instant,
  later: Instant,
) {
  require start <= now <= later
  require budget.covers(spent, meter, start, now)

  claim budget.covers(spent, meter, start, later) and budget.permits(spent, start, later)
}

pub proof fn a_step_stays_covered(
  budget: Budget,
  spent: Int,
  before: Meter,
  cost: Units,
  after: Meter,
  start: Instant,
  now: Instant,
) {
  require budget.covers(spent, before, start, now)
  require budget.is_step(before, cost, now, after)

  claim budget.covers(spent + cost, after, start, now)
}
