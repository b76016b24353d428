const three_a_second = Budget { limit: 3, refill: :steady(1000) }

fn Budget.emptied_at(self, now: Instant) -> Meter { @spend(@full_meter(), @limit, now) }

test "a steady budget refills a unit at a time, up to its limit" {
  meter = three_a_second.emptied_at(5000)
  times: List<Instant> = [5000, 5333, 5334, 5666, 5667, 5999, 6000, 99_000]
  expect times.map(now => three_a_second.left(meter, now)) == [0, 0, 1, 1, 2, 2, 3, 3]
}

test "a wait is rounded up to a whole millisecond" {
  meter = three_a_second.emptied_at(5000)
  expect three_a_second.wait_ms(meter, 1, 5000) == 334
  expect three_a_second.wait_ms(meter, 3, 5400) == 600
}

test "spending doesn't lose the part of a unit that has been earned" {
  var meter = three_a_second.emptied_at(0), spent = 0
  for now in 0..=10_000 {
    if three_a_second.left(meter, now) == 0 { continue }
    meter = three_a_second.spend(meter, 1, now)
    spent += 1
  }

  expect spent == 30
}

test "the largest budget is exact over the longest period" {
  budget = Budget { limit: max_units, refill: :steady(366 * day_ms) }
  meter = budget.emptied_at(0)
  expect budget.wait_ms(meter, max_units, 0) == 366 * day_ms
  expect budget.left(meter, 183 * day_ms) == max_units / 2
  expect budget.left(meter, 253_402_300_799_999) == max_units
}

test "a scheduled budget comes back all at once, and nothing carries over" {
  budget = Budget { limit: 5, refill: :reset(:minute) }
  meter = budget.spend(budget.full_meter(), 3, 70_000)
  times: List<Instant> = [70_000, 119_999, 120_000, 999_000]
  expect times.map(now => budget.left(meter, now)) == [2, 2, 5, 5]
  expect budget.wait_ms(meter, 3, 100_000) == 20_000
}

test "under a new refill, what was used is rounded up, and comes back by that refill" {
  // At 5400, 1.2 of the 3 units have come back.
  slower = Budget { limit: 10, refill: :steady(10_000) }
  meter = slower.carry_over(three_a_second, three_a_second.emptied_at(5000), 5400)
  times: List<Instant> = [5400, 6399, 6400, 7400, 99_000]
  expect times.map(now => slower.left(meter, now)) == [8, 8, 9, 10, 10]
}

test "a steady budget that has used more than its new limit is simply empty" {
  lower = Budget { limit: 1, refill: :steady(1000) }
  meter = lower.carry_over(three_a_second, three_a_second.emptied_at(5000), 5000)
  expect lower.left(meter, 5000) == 0 and lower.wait_ms(meter, 1, 5000) == 1000
  expect three_a_second.left(three_a_second.carry_over(lower, meter, 5000), 5000) == 2
}

test "a scheduled budget remembers all that was used until its reset, even under a limit of 0" {
  budget = Budget { limit: 100, refill: :reset(:minute) }
  lower = Budget { ..budget, limit: each(0, 50) }
  meter = lower.carry_over(budget, budget.spend(budget.full_meter(), 80, 1000), 2000)
  expect lower.left(meter, 59_999) == 0 and lower.full_at(meter) == 60_000
  expect budget.left(budget.carry_over(lower, meter, 59_999), 59_999) == 20
  expect budget.left(budget.carry_over(lower, meter, 60_000), 60_000) == 100
}

test "the most that can be used carries over between the longest refill and a schedule" {
  steady = Budget { limit: max_units, refill: :steady(366 * day_ms) }
  daily = Budget { limit: 1, refill: :reset(:day) }
  meter = daily.carry_over(steady, steady.emptied_at(0), 0)
  expect steady.wait_ms(steady.carry_over(daily, meter, 1), max_units, 1) == 366 * day_ms
}

test "a steady budget is full again in whole milliseconds, counting parts of a unit" {
  meter = three_a_second.spend(three_a_second.full_meter(), 1, 5000)
  times: List<Instant> = [5000, 5100, 5333, 5334, 99_000]
  expect times.map(now => three_a_second.full_ms(meter, now)) == [334, 234, 1, 0, 0]
}

test "a scheduled budget is full again at its reset, unless its whole limit is left" {
  budget = Budget { limit: 100, refill: :reset(:minute) }
  expect budget.full_ms(budget.full_meter(), 2000) == 0

  (limit, full_ms) = each((100, 58_000), (50, 58_000), (0, 0))
  changed = Budget { ..budget, limit }
  meter = changed.carry_over(budget, budget.spend(budget.full_meter(), 80, 1000), 2000)
  expect changed.full_ms(meter, 2000) == full_ms and changed.full_ms(meter, 60_000) == 0
}
