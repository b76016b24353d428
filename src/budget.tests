const three_a_second = Budget { limit: 3, refill: :steady(1000) }

fn Budget.emptied_at(self, now: Instant) -> Meter { @spend(@full_meter(), @limit, now) }

test "a steady budget refills a unit at a time, up to its limit" {
  meter = three_a_second.emptied_at(5000)
  times: List<Instant> = [5000, 5333, 5334, 5666, 5667, 5999, 6000, 99_000]
  expect times.map(now => three_a_second.left(meter, now)) == [0, 0, 1, 1, 2, 2, 3, 3]
}

test "a wait is rounded up to a whole millisecond" {
  meter = three_a_second.emptied_at(5000)
  expect three_a_second.wait_ms(meter, 1, 5000) == 334
  expect three_a_second.wait_ms(meter, 3, 5400) == 600
}

test "spending doesn't lose the part of a unit that has been earned" {
  var meter = three_a_second.emptied_at(0), spent = 0
  for now in 0..=10_000 {
    if three_a_second.left(meter, now) == 0 { continue }
    meter = three_a_second.spend(meter, 1, now)
    spent += 1
  }

  expect spent == 30
}

test "the largest budget is exact over the longest period" {
  budget = Budget { limit: max_units, refill: :steady(366 * day_ms) }
  meter = budget.emptied_at(0)
  expect budget.wait_ms(meter, max_units, 0) == 366 * day_ms
  expect budget.left(meter, 183 * day_ms) == max_units / 2
  expect budget.left(meter, 253_402_300_799_999) == max_units
}

test "a scheduled budget comes back all at once, and nothing carries over" {
  budget = Budget { limit: 5, refill: :reset(:minute) }
  meter = budget.spend(budget.full_meter(), 3, 70_000)
  times: List<Instant> = [70_000, 119_999, 120_000, 999_000]
  expect times.map(now => budget.left(meter, now)) == [2, 2, 5, 5]
  expect budget.wait_ms(meter, 3, 100_000) == 20_000
}
