// Proves the rules for a whole run of datagrams, whoever sends them and whatever they hold.
//
// The server never calls this code. Each proof feeds a run to `Service.answer`, as main does, and
// looks at the replies. One that returns a `Bool?` says whether its rule held, or none if the rule
// isn't about that run. service.tests gives each a run that it is about.
part of service

import ./budget { a_step_stays_covered, waiting_stays_covered }
import ./ledger { Ledger }
import ./recent { Answered }
import ./rule { Rule }
import ./units { Units }

pub data Arrival { datagram: List<u8>, at: Instant }

// Whether the arrivals are all from `start` to `end`, and the clock never goes back.
fn is_in_order(start: Instant, arrivals: [Arrival], end: Instant) -> Bool {
  start <= end
    and arrivals.all(arrival => start <= arrival.at <= end)
    and every i in 1..arrivals.size { arrivals[i - 1].at <= arrivals[i].at }
}

// What a granted request takes from one owner's budget under a rule.
fn cost_to(rule: Rule, owner: Str, grant: Request?) -> Units {
  request = grant else return 0
  if rule.applies_to(request) and rule.owner(request) == owner { request.cost } else { 0 }
}

// Whether each enforced budget has lost what was granted from it at `now`, and nothing else.
spec fn is_step(before: Limiter, grant: Request?, now: Instant, after: Limiter) -> Bool {
  after.ledgers.size == before.ledgers.size
    and every i, ledger in before.ledgers { is_ledger_step(ledger, grant, now, after.ledgers[i]) }
}

spec fn is_ledger_step(before: Ledger, grant: Request?, now: Instant, after: Ledger) -> Bool {
  rule = before.rule
  after.rule == rule
    and (rule.is_trial or every owner: Text {
      rule.budget.is_step(before.meter(owner), cost_to(rule, owner, grant), now, after.meter(owner))
    })
}

// Answers a datagram, and returns its request if that was new and the reply allowed it.
fn Service.grant(edit self, arrival: Arrival) -> Request? {
  claim is_step(old @limiter, result, arrival.at, @limiter)

  new = @new_request(arrival.datagram, arrival.at)
  reply = try @answer(arrival.datagram, arrival.at)
  (id, request) = try new
  prove if @recent.find(id, arrival.at) is some(kept) {
    is_step(old @limiter, granted(request, kept.verdict), arrival.at, @limiter)
  } by {
    if @recent.find(id, arrival.at) is some(kept) {
      a_decision_is_a_step(old self, self, id, request, kept.verdict, arrival.at)
    }
  }

  if protocol.is_allowing(reply) { request } else { none }
}

spec fn granted(request: Request, verdict: Verdict) -> Request? {
  if verdict.is_allowed() { request } else { none }
}

proof fn a_decision_is_a_step(
  before: Service,
  after: Service,
  id: Name,
  request: Request,
  verdict: Verdict,
  now: Instant,
) {
  require after.has_decided(before, id, request, verdict, now)

  claim is_step(before.limiter, granted(request, verdict), now, after.limiter)

  prove every swept: Limiter {
    if swept.is_swept(before.limiter, now)
        and after.limiter.has_settled(swept, request, verdict, now)
        and after.limiter.has_recorded(swept, request, verdict, now) {
      is_step(before.limiter, granted(request, verdict), now, after.limiter)
    }
  } by {
    prove every i, ledger in before.limiter.ledgers {
      is_ledger_step(ledger, granted(request, verdict), now, after.limiter.ledgers[i])
    } by {
      a_charge_is_a_step(ledger, swept.ledgers[i], after.limiter.ledgers[i], request, verdict, now)
    }
  }
}

proof fn a_charge_is_a_step(
  before: Ledger,
  swept: Ledger,
  after: Ledger,
  request: Request,
  verdict: Verdict,
  now: Instant,
) {
  require swept.is_swept(before, now) and after.rule == swept.rule
  require swept.rule.is_trial
    or if verdict.is_allowed() and swept.rule.applies_to(request) {
      after.is_charged(swept, request, now)
    } else {
      after.is_uncharged(swept)
    }

  claim is_ledger_step(before, granted(request, verdict), now, after)
}

// Returns the total that a run's replies grant from one owner's budget under one enforced rule.
// From any state, that's never more than the budget permits, or than the owner had and has earned.
pub fn nobody_overspends(
  edit service: Service,
  rule_index: Size,
  owner: Str,
  start: Instant,
  arrivals: [Arrival],
  end: Instant,
) -> i128 {
  require service.limiter.ledgers.get(rule_index) is some(ledger) and not ledger.rule.is_trial
  require is_in_order(start, arrivals, end)

  spec at_start = (old service).limiter.ledgers[rule_index]
  spec first = at_start.meter(owner)
  claim at_start.rule.budget.permits(result, start, end)
  claim at_start.rule.budget.affords(result, first, start, end)

  rule = copy service.limiter.ledgers[rule_index].rule
  var spent: i128 = 0
  spec var now = start
  for i, arrival in arrivals {
    invariant now == if i == 0 { start } else { arrivals[i - 1].at }

    // What has been granted and what's still in the meter are together within the budget.
    invariant service.limiter.ledgers.get(rule_index) is some(ledger)
      and ledger.rule == rule
      and rule.budget.covers(spent, first, ledger.meter(owner), start, now)

    spec before = service.limiter.ledgers[rule_index].meter(owner)
    cost = cost_to(rule, owner, service.grant(arrival))
    spec after = service.limiter.ledgers[rule_index].meter(owner)
    proof waiting_stays_covered(rule.budget, spent, first, before, start, now, arrival.at)
    proof a_step_stays_covered(rule.budget, spent, first, before, cost, after, start, arrival.at)
    spent += cost
    spec now = arrival.at
  }

  spec last = service.limiter.ledgers[rule_index].meter(owner)
  proof waiting_stays_covered(rule.budget, spent, first, last, start, now, end)
  spent
}

// Whether the grant took anything from an enforced budget that the request needs.
fn competes(limiter: Limiter, grant: Request?, request: Request) -> Bool {
  limiter.ledgers.any(ledger => {
    rule = ledger.rule
    not rule.is_trial and rule.applies_to(request) and cost_to(rule, rule.owner(request), grant) > 0
  })
}

proof fn other_traffic_changes_no_wait(
  before: Limiter,
  grant: Request?,
  now: Instant,
  after: Limiter,
  request: Request,
  later: Instant,
) {
  require is_step(before, grant, now, after) and now <= later
  require not competes(after, grant, request)

  claim after.has_room_for(request, later) == before.has_room_for(request, later)

  prove every i, ledger in before.ledgers {
    ledger.rule.is_trial
      or after.ledgers[i].has_room_for(request, later) == ledger.has_room_for(request, later)
  }
}

// If nobody spends from a refused request's budgets meanwhile, then asking again with a new id is
// allowed once the advised wait is over, and not before. The one exception is `busy`.
pub fn wait_is_exact(
  edit service: Service,
  first: Arrival,
  between: [Arrival],
  retry: Arrival,
) -> Bool? {
  require is_in_order(first.at, between, retry.at)

  claim result != false

  (id, request) = try service.new_request(first.datagram, first.at)
  refusal = service.answer(first.datagram, first.at)
  Answered { verdict, limits, .. } = copy try service.recent.find(id, first.at)
  holds(proof_only(refusal == protocol.verdict_reply(id, verdict, limits)))
  if verdict.is_allowed() { return none }
  for arrival in between {
    invariant service.limiter.has_room_for(request, retry.at)
      == verdict.promises_room_after(retry.at - first.at)

    spec before = service.limiter
    grant = service.grant(arrival)
    if competes(service.limiter, grant, request) { return none }
    proof other_traffic_changes_no_wait(
      before, grant, arrival.at, service.limiter, request, retry.at,
    )
  }

  (retry_id, retried) = try service.new_request(retry.datagram, retry.at)
  if retried != request { return none }
  reply = try service.answer(retry.datagram, retry.at)
  if reply == protocol.error_reply(retry_id, :busy) { return none }
  has_waited = verdict is :refuse(_, _, wait_ms) and retry.at - first.at >= wait_ms
  protocol.is_allowing(reply) == has_waited
}

proof fn other_traffic_changes_no_refill(
  before: Ledger,
  grant: Request?,
  now: Instant,
  after: Ledger,
  owner: Str,
  later: Instant,
) {
  require is_ledger_step(before, grant, now, after) and now <= later
  require not before.rule.is_trial and cost_to(before.rule, owner, grant) == 0

  claim after.left(owner, later) == before.left(owner, later)
}

// If nobody spends from the budget that a reply names, all of its limit is left once `full_ms` has
// passed, and no sooner.
pub fn full_ms_is_exact(
  edit service: Service,
  first: Arrival,
  between: [Arrival],
  end: Instant,
) -> Bool? {
  require is_in_order(first.at, between, end)
  proved require service.show_limits and service.limiter.has_distinct_names()

  claim result != false

  (id, request) = try service.new_request(first.datagram, first.at)
  reply = service.answer(first.datagram, first.at)
  Answered { verdict, limits, .. } = copy try service.recent.find(id, first.at)
  holds(proof_only(reply == protocol.verdict_reply(id, verdict, limits)))
  name = try verdict.budget()
  :shown(limit, full_ms) = limits else return false
  index = service.limiter.ledgers.find_where(ledger => ledger.rule.name == name) else return false
  rule = copy service.limiter.ledgers[index].rule
  owner = rule.owner(request)
  has_waited = end - first.at >= full_ms
  for arrival in between {
    invariant service.limiter.ledgers.get(index) is some(ledger)
      and ledger.rule == rule
      and (ledger.left(owner, end) == limit) == has_waited

    spec before = service.limiter.ledgers[index]
    grant = service.grant(arrival)
    if cost_to(rule, owner, grant) > 0 { return none }

    // Even a sweep that forgets this owner's meter leaves the budget as it would have been.
    spec after = service.limiter.ledgers[index]
    proof other_traffic_changes_no_refill(before, grant, arrival.at, after, owner, end)
  }

  left = rule.budget.left(service.limiter.ledgers[index].meter(owner), end)
  limit == rule.budget.limit and (left == limit) == has_waited
}

// A retransmission within the window gets the first reply, byte for byte, and costs nothing.
pub fn retransmission_is_free(
  edit service: Service,
  first: Arrival,
  between: [Arrival],
  again_at: Instant,
) -> Bool? {
  require is_in_order(first.at, between, again_at)
  require again_at <= first.at + service.recent.window

  claim result != false

  (id, _) = try service.new_request(first.datagram, first.at)
  reply = service.answer(first.datagram, first.at)
  if reply == protocol.error_reply(id, :busy) { return none }
  spec answered = service
  for arrival in between {
    invariant service.recent.keeps_all_of(answered.recent, again_at)

    _ = service.answer(arrival.datagram, arrival.at)
  }

  spec before_again = service
  again = service.answer(first.datagram, again_at)
  holds(proof_only(service.is_swept(before_again, again_at)))
  again == reply
}

// Numbers of new requests, by the reply that they got.
pub data Tally { allowed: Size = 0, refused: Size = 0 }

// Starts a server, and returns how many verdicts it gave in the retry window before a new request.
// Only those of the kind that the request needs can make it get `busy`, so no number of refusals
// shuts out a request that fits its budgets.
pub fn kinds_are_counted_apart(config: Config, earlier: [Arrival], last: Arrival) -> Tally? {
  require is_in_order(0, earlier, last.at)

  most = config.max_remembered
  var service = Service.new(config), tally = Tally {}
  for arrival in earlier {
    invariant service.recent.window == config.retry_window and service.recent.capacity == most
    invariant service.recent.held(:allowed) <= most and service.recent.held(:refused) <= most
    invariant tally.allowed == service.recent.taken_at(:allowed, last.at)
    invariant tally.refused == service.recent.taken_at(:refused, last.at)

    new = service.new_request(arrival.datagram, arrival.at)
    reply = service.answer(arrival.datagram, arrival.at) else continue
    if new is none or last.at > arrival.at + config.retry_window { continue }
    if protocol.is_allowing(reply) { tally.allowed += 1 }
    if protocol.is_refusing(reply) { tally.refused += 1 }
  }

  holds(proof_only(tally.allowed <= most and tally.refused <= most))

  (id, request) = try service.new_request(last.datagram, last.at)
  spec limiter = service.limiter
  is_busy = service.answer(last.datagram, last.at) == protocol.error_reply(id, :busy)
  spec fits = limiter.has_room_for(request, last.at)
  spec is_full = most == if fits { tally.allowed } else { tally.refused }
  spec is_crowded = fits and limiter.is_crowded_for(request, last.at)
  holds(proof_only(is_busy == is_full or is_busy and is_crowded))
  tally
}

// States something that has to be true partway through a run.
fn holds(fact: ProofOnly<Bool>) {
  proved require fact
}
