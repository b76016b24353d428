import ./budget { Budget }

test "the sweep frees every full meter, and keeps every other" {
  budget = Budget { limit: 2, refill: :steady(2000) }
  var ledger = Ledger.new(Rule { name: "user", per: :user, budget })
  for i in 0..100 {
    ledger.record(Request { user: "{i}", team: "red", action: "search", cost: 1 + i % 2 }, 0, true)
  }

  for _ in 0..100 / sweep_batch { ledger.forget_full_meters(1999) }
  expect ledger.meters.size == 50
    and ledger.meters.keys().all(user => user.to_int()?.floor_mod(2) == 1)

  for _ in 0..100 / sweep_batch { ledger.forget_full_meters(2000) }
  expect ledger.meters.is_empty()
}

test "a full table has a place after one sweep, whichever budget is full again" {
  budget = Budget { limit: 2, refill: :steady(2000) }
  var ledger = Ledger.new(Rule { name: "user", per: :user, budget, max_owners: 21 })
  request = Request { user: "newcomer", team: "red", action: "search", cost: 1 }
  first_to_refill = each(0..21)
  for i in 0..21 {
    cost = if i == first_to_refill { 1 } else { 2 }
    ledger.record(Request { ..request, user: "{i}", cost }, 0, true)
  }

  for _ in 0..each(0..21) { ledger.forget_full_meters(999) }
  expect ledger.is_too_full_for(request)
  ledger.forget_full_meters(1000)
  expect not ledger.is_too_full_for(request) and ledger.meters.size == 20
}

test "after max_owners is lowered, one sweep finds a place as soon as fewer owners are partway" {
  rule = Rule { name: "user", per: :user, budget: Budget { limit: 3, refill: :steady(3000) } }
  var ledger = Ledger.new(rule)
  request = Request { user: "newcomer", team: "red", action: "search", cost: 1 }
  for i in 0..50 {
    ledger.record(Request { ..request, user: "{i}", cost: max(3 - i, 1) }, 0, true)
  }

  ledger.change_rule(Rule { ..rule, max_owners: 2 }, 0)
  ledger.forget_full_meters(999)
  expect ledger.meters.size == 50 and ledger.is_too_full_for(request)
  expect not ledger.is_too_full_for(Request { ..request, user: "49" })

  now = each(1999, 2000)
  ledger.forget_full_meters(now)
  expect ledger.is_too_full_for(request) == (now < 2000)
}

test "the sweep keeps what was used of a scheduled budget whose limit is now 0" {
  rule = Rule { name: "user", per: :user, budget: Budget { limit: 3, refill: :reset(:day) } }
  var ledger = Ledger.new(rule)
  ledger.record(Request { user: "ann", team: "red", action: "search", cost: 2 }, 0, true)
  ledger.change_rule(Rule { ..rule, budget: Budget { ..rule.budget, limit: 0 } }, 1)
  ledger.forget_full_meters(2)
  ledger.change_rule(rule, 3)
  expect rule.budget.left(ledger.meter("ann"), 3) == 1
}
