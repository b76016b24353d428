// Decides a request by all of the rules at once.
import ./budget { Meter }
import ./ledger { Counts, Ledger }
import ./rule { Rule }
import ./units { Instant }
import ./verdict { Limits, Request, Verdict }

pub type Limiter { pub readonly ledgers: List<Ledger> }

// An enforced rule has no room to track another owner.
pub data TooManyOwners {}

// Numbers of rules.
pub data Changes { kept: Int, added: Int, removed: Int }

pub fn Limiter.new(rules: [Rule]) -> Limiter {
  Limiter { ledgers: rules.map(rule => Ledger.new(rule)) }
}

// Whether every enforced rule has room for the request at that time, if nothing is charged before
// then. Trial rules have no part in it.
pub spec fn Limiter.has_room_for(self, request: Request, at: Instant) -> Bool {
  every ledger in @ledgers { ledger.rule.is_trial or ledger.has_room_for(request, at) }
}

// Whether the request starts to fit exactly when a verdict that was given at `now` says it does.
pub spec fn Limiter.keeps_promise(self, verdict: Verdict, request: Request, now: Instant) -> Bool {
  every later: Instant {
    if later >= now {
      @has_room_for(request, later) == verdict.promises_room_after(later - now)
    }
  }
}

// Whether the request fits its budgets, but an enforced rule has no place to record the charge.
pub spec fn Limiter.is_busy_for(self, request: Request, now: Instant) -> Bool {
  @has_room_for(request, now)
    and any ledger in @ledgers { not ledger.rule.is_trial and ledger.lacks_place_for(request) }
}

// Whether an enforced rule that applies has all the owners that it may, and can forget none.
pub spec fn Limiter.is_crowded_for(self, request: Request, now: Instant) -> Bool {
  any ledger in @ledgers { ledger.enforces(request) and ledger.is_crowded_at(now) }
}

// Whether this is `before` with an allowed request charged to every enforced rule that applies, or
// a refused one charged to no rule at all.
pub spec fn Limiter.has_settled(
  self,
  before: Limiter,
  request: Request,
  verdict: Verdict,
  now: Instant,
) -> Bool {
  @ledgers.size == before.ledgers.size and every i, ledger in before.ledgers {
    if verdict.is_allowed() and ledger.rule.applies_to(request) {
      ledger.rule.is_trial or @ledgers[i].is_charged(ledger, request, now)
    } else {
      @ledgers[i].is_uncharged(ledger)
    }
  }
}

// Whether every rule, trial or not, has counted the request, and charged it if it should.
pub spec fn Limiter.has_recorded(
  self,
  before: Limiter,
  request: Request,
  verdict: Verdict,
  now: Instant,
) -> Bool {
  @ledgers.size == before.ledgers.size and every i, ledger in before.ledgers {
    @ledgers[i].has_recorded(ledger, request, now, verdict.is_allowed())
  }
}

// Whether the verdict describes an enforced budget of the request's, if it has any. For one that
// allows, no other may have less left. A refusal's wait is the longest because it's enough for all.
pub spec fn Limiter.is_described_by(
  self,
  verdict: Verdict,
  request: Request,
  now: Instant,
) -> Bool {
  if verdict is :unlimited {
    return every ledger in @ledgers { not ledger.enforces(request) }
  }

  (any ledger in @ledgers {
    ledger.enforces(request) and ledger.is_described_by(verdict, request, now)
  })
    and every ledger in @ledgers {
      if verdict is :allow(_, left) and ledger.enforces(request) {
        left <= ledger.left(ledger.rule.owner(request), now) - request.cost
      }
    }
}

// Whether these are the limits of the budget that the verdict names, as it is now.
pub spec fn Limiter.has_limits(
  self,
  limits: Limits,
  verdict: Verdict,
  request: Request,
  now: Instant,
) -> Bool {
  name = verdict.budget() else return limits is :no_budget
  any ledger in @ledgers {
    ledger.rule.name == name and ledger.has_limits(limits, request, now)
  }
}

// Whether this is `before` after one sweep of every rule, trial or not.
pub spec fn Limiter.is_swept(self, before: Limiter, now: Instant) -> Bool {
  @ledgers.size == before.ledgers.size
    and every i, ledger in before.ledgers { @ledgers[i].is_swept(ledger, now) }
}

// Returns the tightest of the enforced rules' verdicts. In a tie, that's the earlier rule's.
pub fn Limiter.verdict(self, request: Request, now: Instant) -> Verdict {
  // A request is allowed exactly when every enforced budget has room.
  claim result.is_allowed() == @has_room_for(request, now)

  // The advised wait is enough, and no shorter one is.
  claim @keeps_promise(result, request, now)

  // The verdict names the tightest budget, and never a trial's.
  claim @is_described_by(result, request, now)

  var tightest = Verdict.unlimited
  for ledger in @ledgers {
    if ledger.rule.is_trial { continue }
    verdict = ledger.verdict(request, now)
    if verdict.is_tighter_than(tightest) { tightest = verdict }
  }

  tightest
}

fn Limiter.is_too_full_for(self, request: Request) -> Bool {
  @ledgers.any(ledger => not ledger.rule.is_trial and ledger.is_too_full_for(request))
}

// Counts a request that has been judged, and charges it if it's allowed.
pub fn Limiter.settle(edit self, request: Request, verdict: Verdict, now: Instant)
    fails TooManyOwners {
  proved require verdict.is_allowed() == @has_room_for(request, now)

  // It's left unsettled exactly when it needs a place that an enforced rule doesn't have.
  claim fails == (old self).is_busy_for(request, now)
  claim if fails { identical(self, old self) }

  // A full table never turns away a free request, an action that its rule doesn't cover, or an
  // owner who's partway through that budget.
  claim if fails {
    request.cost > 0 and any ledger in @ledgers {
      ledger.is_at_capacity()
        and ledger.rule.applies_to(request)
        and ledger.left(ledger.rule.owner(request), now) == ledger.rule.budget.limit
    }
  }

  // It's charged to all of its budgets or to none.
  claim if succeeds { @has_settled(old self, request, verdict, now) }

  // A refusal's wait is still exact afterward.
  claim if not verdict.is_allowed() and (old self).keeps_promise(verdict, request, now) {
    @keeps_promise(verdict, request, now)
  }

  // Every rule keeps its counts, and a trial rule keeps its budgets too.
  claim if succeeds { @has_recorded(old self, request, verdict, now) }

  if verdict.is_allowed() and @is_too_full_for(request) { fail TooManyOwners {} }
  for edit ledger in @ledgers { ledger.record(request, now, verdict.is_allowed()) }
}

// Call this once the verdict is settled, so that its charge counts.
pub fn Limiter.limits(self, request: Request, verdict: Verdict, now: Instant) -> Limits {
  proved require if verdict.budget() is some(name) {
    any ledger in @ledgers { ledger.rule.name == name }
  }

  claim @has_limits(result, verdict, request, now)
  claim never panics

  name = verdict.budget() else return :no_budget
  named = @ledgers.first_where(ledger => ledger.rule.name == name) else panic("no such rule")
  named.limits(request, now)
}

pub fn Limiter.forget_full_meters(edit self, now: Instant) {
  claim @is_swept(old self, now)

  // No request fits sooner or later than it would have.
  claim every request: Request {
    every later: Instant {
      if later >= now {
        @has_room_for(request, later) == (old self).has_room_for(request, later)
      }
    }
  }

  for edit ledger in @ledgers { ledger.forget_full_meters(now) }
}

pub proof fn a_sweep_changes_no_verdict(
  before: Limiter,
  swept: Limiter,
  request: Request,
  verdict: Verdict,
  now: Instant,
) {
  require swept.is_swept(before, now)
  require swept.is_described_by(verdict, request, now)

  claim before.is_described_by(verdict, request, now)

  prove every i, ledger in before.ledgers {
    ledger.is_described_by(verdict, request, now)
      == swept.ledgers[i].is_described_by(verdict, request, now)
  }
}

// Whether this is `before` under new rules.
pub spec fn Limiter.has_changed(self, before: Limiter, rules: [Rule], now: Instant) -> Bool {
  @ledgers.size == rules.size and every i, rule in rules { before.leads_to(@ledgers[i], rule, now) }
}

// A rule that this has keeps its counts and spending, and any other starts afresh.
spec fn Limiter.leads_to(self, after: Ledger, rule: Rule, now: Instant) -> Bool {
  after.rule == rule and match @position_of(rule) {
    some(j) => after.is_carried_over(@ledgers[j], now)
    none => after.is_new(rule)
  }
}

// A rule is kept if its name and scope are the same.
fn Limiter.position_of(self, rule: Rule) -> Size? {
  @ledgers.find_where(ledger => ledger.rule.name == rule.name and ledger.rule.per == rule.per)
}

pub spec fn have_distinct_names(rules: [Rule]) -> Bool {
  every j, rule in rules {
    every i in 0..j { rules[i].name != rule.name }
  }
}

pub fn Limiter.change_rules(edit self, rules: [Rule], now: Instant) -> Changes {
  claim if have_distinct_names(rules) { @has_changed(old self, rules, now) }

  positions = rules.map(rule => @position_of(rule))
  var earlier = replace(edit @ledgers, [])
  for i, rule in rules {
    invariant earlier.size == (old @ledgers).size and @ledgers.size == i
    invariant every j, ledger in old @ledgers {
      identical(earlier[j], ledger) or any k in 0..i { rules[k].name == ledger.rule.name }
    }

    invariant if have_distinct_names(rules) {
      every k in 0..i { (old self).leads_to(@ledgers[k], rules[k], now) }
    }

    // A kept ledger is moved, since it may be large.
    var ledger = Ledger.new(rule)
    if positions[i] is some(j) {
      swap(edit ledger, edit earlier[j])
      ledger.change_rule(rule, now)
    }

    @ledgers.push(ledger)
  }

  kept = positions.count(position => position is not none)
  Changes { kept, added: rules.size - kept, removed: earlier.size - kept }
}

// A change of rules never changes the budgets of a rule that it leaves as it was.
pub proof fn an_unchanged_rule_keeps_its_budgets(
  before: Limiter,
  after: Limiter,
  rules: [Rule],
  now: Instant,
) {
  require before.has_distinct_names() and after.has_changed(before, rules, now)

  claim every earlier in before.ledgers {
    every ledger in after.ledgers {
      ledger.rule != earlier.rule
        or ledger.is_uncharged(earlier) and ledger.counts == earlier.counts
    }
  }
}

pub spec fn Limiter.has_distinct_names(self) -> Bool {
  every j, ledger in @ledgers {
    every i in 0..j { @ledgers[i].rule.name != ledger.rule.name }
  }
}

// An advised wait is still enough after a change of rules, if each rule that's then enforced on the
// request already was, with the same budget.
pub proof fn a_wait_outlasts_other_changes(
  before: Limiter,
  after: Limiter,
  rules: [Rule],
  now: Instant,
  request: Request,
  later: Instant,
) {
  require after.has_changed(before, rules, now)
  require every rule in rules {
    rule.is_trial
      or not rule.applies_to(request)
      or before.position_of(rule) is some(j)
        and before.ledgers[j].enforces(request)
        and before.ledgers[j].rule.budget == rule.budget
  }

  claim if before.has_room_for(request, later) { after.has_room_for(request, later) }
}

pub spec fn Limiter.has_skipped(self, before: Limiter, from: Instant, to: Instant) -> Bool {
  @ledgers.size == before.ledgers.size
    and every i, ledger in before.ledgers { @ledgers[i].has_skipped(ledger, from, to) }
}

pub fn Limiter.skip(edit self, from: Instant, to: Instant) {
  claim @has_skipped(old self, from, to)

  for edit ledger in @ledgers { ledger.skip(from, to) }
}

pub fn Limiter.counts(self, rule_name: Str) -> Counts? {
  claim match result {
    some(counts) => any ledger in @ledgers {
      ledger.rule.name == rule_name and ledger.counts == counts
    }
    none => every ledger in @ledgers { ledger.rule.name != rule_name }
  }

  @ledgers.first_where(ledger => ledger.rule.name == rule_name)?.counts
}

// Returns false if there's no rule at that position.
pub fn Limiter.restore_meter(edit self, rule: Size, owner: Str, meter: Meter) -> Bool {
  edit ledger = @ledgers.get(rule) else return false
  ledger.restore_meter(owner, meter)
  true
}

// Returns false if there's no rule at that position.
pub fn Limiter.restore_counts(edit self, rule: Size, counts: Counts) -> Bool {
  edit ledger = @ledgers.get(rule) else return false
  ledger.restore_counts(counts)
  true
}
