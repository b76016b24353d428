import ./budget { Budget }
import ./rule { Scope }
import ./units { Name, Period, Units }

fn steady(name: Name, per: Scope, limit: Units, refill_period: Period) -> Rule {
  Rule { name, per, budget: Budget { limit, refill: :steady(refill_period) } }
}

fn search(user: Name, team: Name, cost: Units) -> Request {
  Request { user, team, action: "search", cost }
}

fn Limiter.decide(edit self, request: Request, now: Instant) -> Verdict {
  verdict = @verdict(request, now)
  @settle(request, verdict, now)
  verdict
}

// Each of these earns one unit a second.
fn three_scopes() -> Limiter {
  Limiter.new([
    steady("user", :user, 5, 5000),
    steady("team", :team, 8, 8000),
    steady("global", :global, 10, 10_000),
  ])
}

test "users share their team's budget, and teams share the global one" {
  var limiter = three_scopes()
  expect limiter.decide(search("ann", "red", 4), 0) == :allow("user", 1)
  expect limiter.decide(search("bob", "red", 4), 0) == :allow("team", 0)
  expect limiter.decide(search("cat", "red", 1), 0) == :refuse("team", 0, 1000)
  expect limiter.decide(search("dan", "blue", 1), 0) == :allow("global", 1)
  expect limiter.decide(search("dan", "blue", 3), 0) == :refuse("global", 1, 2000)
}

test "a request that one budget refuses is charged to none" {
  var limiter = three_scopes()
  _ = limiter.decide(search("ann", "red", 5), 0)
  expect limiter.decide(search("bob", "red", 4), 0) == :refuse("team", 3, 1000)
  expect limiter.decide(search("bob", "red", 6), 0) == :refuse_forever("user", 5)
  expect limiter.decide(search("cat", "blue", 0), 0) == :allow("user", 5)
  expect limiter.decide(search("bob", "red", 0), 0) == :allow("team", 3)
  expect limiter.decide(search("bob", "blue", 5), 0) == :allow("user", 0)
}

test "the advised wait is the longest of any budget's" {
  var limiter = Limiter.new([steady("fast", :user, 1, 1000), steady("slow", :team, 1, 60_000)])
  request = search("ann", "red", 1)
  expect limiter.decide(request, 0) == :allow("fast", 0)
  expect limiter.decide(request, 500) == :refuse("slow", 0, 59_500)
  expect limiter.decide(request, 59_999) == :refuse("slow", 0, 1)
  expect limiter.decide(request, 60_000) == :allow("fast", 0)
}

test "a rule covers only the actions that it lists" {
  var limiter = Limiter.new([Rule { ..steady("mail", :user, 1, 1000), actions: ["send"] }])
  request = search("ann", "red", 1)
  expect limiter.decide(request, 0) == :unlimited
  expect limiter.decide(Request { ..request, action: "send" }, 0) == :allow("mail", 0)
  expect limiter.decide(request, 0) == :unlimited
}

test "a cost of zero is allowed, and shows what's left" {
  var limiter = three_scopes()
  _ = limiter.decide(search("ann", "red", 5), 0)
  expect limiter.decide(search("ann", "red", 0), 0) == :allow("user", 0)
  expect limiter.decide(search("ann", "red", 0), 2000) == :allow("user", 2)
}

test "steady and scheduled budgets apply together" {
  hourly = Rule { name: "hourly", per: :team, budget: Budget { limit: 3, refill: :reset(:hour) } }
  var limiter = Limiter.new([steady("burst", :user, 2, 2000), hourly])
  request = search("ann", "red", 2)
  expect limiter.decide(request, 0) == :allow("burst", 0)
  expect limiter.decide(request, 0) == :refuse("hourly", 1, 3_600_000)
  expect limiter.decide(search("ann", "red", 1), 3_599_500) == :allow("hourly", 0)
  expect limiter.decide(request, 3_600_000) == :refuse("burst", 1, 500)
  expect limiter.decide(request, 3_600_500) == :allow("burst", 0)
}

fn with_trial() -> Limiter {
  trial = Rule { ..steady("trial", :user, 3, 3000), is_trial: true }
  Limiter.new([trial, steady("team", :team, 10, 10_000)])
}

test "a trial rule counts what it would refuse, and is never named in a verdict" {
  var limiter = with_trial()
  expect limiter.decide(search("ann", "red", 2), 0) == :allow("team", 8)
  expect limiter.decide(search("ann", "red", 2), 0) == :allow("team", 6)
  expect limiter.decide(search("ann", "red", 7), 0) == :refuse("team", 6, 1000)
  expect limiter.counts("trial") == Counts { checked: 3, over: 2, over_but_allowed: 1 }
  expect limiter.counts("team") == Counts { checked: 3, over: 1 }
}

test "a trial budget isn't charged for what it would refuse, or what another rule does" {
  var limiter = with_trial()
  _ = limiter.decide(search("ann", "red", 10), 0)
  expect not limiter.decide(search("ann", "red", 3), 0).is_allowed()
  _ = limiter.decide(search("ann", "blue", 3), 0)
  expect limiter.counts("trial") == Counts { checked: 3, over: 1, over_but_allowed: 1 }
}

test "a rule is kept by its name and scope, wherever it moves in the file" {
  var limiter = three_scopes()
  _ = limiter.decide(search("ann", "red", 4), 0)
  rules = [
    steady("new", :user, 9, 9000),
    steady("team", :team, 7, 7000),
    steady("user", :team, 5, 5000),
  ]
  expect limiter.change_rules(rules, 0) == Changes { kept: 1, added: 2, removed: 2 }
  expect limiter.counts("team") == Counts { checked: 1 }
  expect limiter.counts("user") == Counts {} and limiter.counts("global") is none
  expect limiter.decide(search("ann", "red", 0), 0) == :allow("team", 3)

  // A removed rule is forgotten, even if it comes back.
  _ = limiter.change_rules([steady("user", :user, 5, 5000)], 0)
  expect limiter.decide(search("ann", "red", 0), 0) == :allow("user", 5)
}

test "a budget that's unchanged keeps its part of a unit, and one with a new refill loses it" {
  var limiter = Limiter.new([Rule { ..steady("user", :user, 5, 5000), is_trial: true }])
  _ = limiter.decide(search("ann", "red", 5), 0)
  (limit, wait_ms) = each((5, 100), (4, 1000))
  rule = Rule { ..steady("user", :user, limit, limit * 1000), actions: ["search"], max_owners: 1 }
  _ = limiter.change_rules([rule], 900)
  expect limiter.decide(search("ann", "red", 1), 900) == :refuse("user", 0, wait_ms)
}

fn Limiter.limits_after(edit self, request: Request, now: Instant) -> Limits {
  verdict = @decide(request, now)
  @limits(request, verdict, now)
}

test "the limits are those of the named budget, even if another takes longer to fill" {
  var limiter = three_scopes()
  expect limiter.limits_after(search("ann", "red", 4), 0) == :shown(5, 4000)
  expect limiter.limits_after(search("bob", "red", 3), 0) == :shown(8, 7000)
  expect limiter.limits_after(search("ann", "blue", 2), 500) == :shown(5, 3500)
  expect limiter.limits_after(search("cat", "blue", 6), 500) == :shown(5, 0)
  _ = limiter.change_rules([], 500)
  expect limiter.limits_after(search("ann", "red", 1), 500) == :no_budget
}
