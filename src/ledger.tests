import ./budget { Budget }

test "the sweep frees every full meter, and keeps every other" {
  budget = Budget { limit: 2, refill: :steady(2000) }
  var ledger = Ledger.new(Rule { name: "user", per: :user, budget })
  for i in 0..100 {
    ledger.record(Request { user: "{i}", team: "red", action: "search", cost: 1 + i % 2 }, 0, true)
  }

  for _ in 0..100 / sweep_batch { ledger.forget_full_meters(1999) }
  expect ledger.meters.size == 50
    and ledger.meters.keys().all(user => user.to_int()?.floor_mod(2) == 1)

  for _ in 0..100 / sweep_batch { ledger.forget_full_meters(2000) }
  expect ledger.meters.is_empty()
}

test "a full table has a place after one sweep, whichever budget is full again" {
  budget = Budget { limit: 2, refill: :steady(2000) }
  var ledger = Ledger.new(Rule { name: "user", per: :user, budget, max_owners: 21 })
  request = Request { user: "newcomer", team: "red", action: "search", cost: 1 }
  first_to_refill = each(0..21)
  for i in 0..21 {
    cost = if i == first_to_refill { 1 } else { 2 }
    ledger.record(Request { ..request, user: "{i}", cost }, 0, true)
  }

  for _ in 0..each(0..21) { ledger.forget_full_meters(999) }
  expect ledger.is_too_full_for(request)
  ledger.forget_full_meters(1000)
  expect not ledger.is_too_full_for(request) and ledger.meters.size == 20
}
