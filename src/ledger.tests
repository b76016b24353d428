import ./budget { Budget }

test "the sweep frees every full meter, and keeps every other" {
  budget = Budget { limit: 2, refill: :steady(2000) }
  var ledger = Ledger.new(Rule { name: "user", per: :user, budget })
  for i in 0..100 {
    ledger.record(Request { user: "{i}", team: "red", action: "search", cost: 1 + i % 2 }, 0, true)
  }

  for _ in 0..100 / sweep_batch { ledger.forget_full_meters(1999) }
  expect ledger.meters.size == 50
    and ledger.meters.keys().all(user => user.to_int()?.floor_mod(2) == 1)

  for _ in 0..100 / sweep_batch { ledger.forget_full_meters(2000) }
  expect ledger.meters.is_empty()
}
