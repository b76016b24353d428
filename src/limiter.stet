// Decides a request by all of the rules at once.
import ./ledger { Counts, Ledger }
import ./rule { Rule }
import ./units { Instant }
import ./verdict { Request, Verdict }

pub type Limiter { ledgers: List<Ledger> }

// An enforced rule has no room to track another owner.
pub data TooManyOwners {}

pub fn Limiter.new(rules: [Rule]) -> Limiter {
  Limiter { ledgers: rules.map(rule => Ledger.new(rule)) }
}

// Returns the tightest of the enforced rules' verdicts. In a tie, that's the earlier rule's.
fn Limiter.verdict(self, request: Request, now: Instant) -> Verdict {
  var tightest = Verdict.unlimited
  for ledger in @ledgers {
    if ledger.rule.is_trial { continue }
    verdict = ledger.verdict(request, now)
    if verdict.is_tighter_than(tightest) { tightest = verdict }
  }

  tightest
}

fn Limiter.is_too_full_for(self, request: Request) -> Bool {
  @ledgers.any(ledger => not ledger.rule.is_trial and ledger.is_too_full_for(request))
}

// Judges a request, and charges it if it's allowed.
pub fn Limiter.decide(edit self, request: Request, now: Instant) -> Verdict fails TooManyOwners {
  verdict = @verdict(request, now)
  if verdict.is_allowed() and @is_too_full_for(request) { fail TooManyOwners {} }
  for edit ledger in @ledgers { ledger.record(request, now, verdict.is_allowed()) }

  verdict
}

pub fn Limiter.forget_full_meters(edit self, now: Instant) {
  for edit ledger in @ledgers { ledger.forget_full_meters(now) }
}

pub fn Limiter.counts(self, rule_name: Str) -> Counts? {
  @ledgers.first_where(ledger => ledger.rule.name == rule_name)?.counts
}
