// What each owner has spent under one rule.
import ./budget { Meter }
import ./rule { Rule }
import ./units { Instant }
import ./verdict { Request, Verdict }

// Numbers of requests since the server started.
pub data Counts {
  checked: Int = 0,           // The rule applied.
  over: Int = 0,              // The rule had no room, so it refused or would have.
  over_but_allowed: Int = 0,  // Of those, the ones that enforcing a trial rule would have stopped.
}

pub type Ledger {
  pub readonly rule: Rule,
  pub readonly counts: Counts = Counts {},
  meters: Map<Text, Meter> = Map(),
}

pub fn Ledger.new(take rule: Rule) -> Ledger { Ledger { rule } }

fn Ledger.meter(self, owner: Str) -> Meter { @meters.get(owner) else @rule.budget.full_meter() }

// Judges a request by this rule alone, without charging it.
pub fn Ledger.verdict(self, request: Request, now: Instant) -> Verdict {
  if not @rule.applies_to(request) { return :unlimited }
  meter = @meter(@rule.owner(request))
  left = @rule.budget.left(meter, now)
  if request.cost <= left { return :allow(@rule.name, left - request.cost) }
  if request.cost > @rule.budget.limit { return :refuse_forever(@rule.name, left) }
  :refuse(@rule.name, left, @rule.budget.wait_ms(meter, request.cost, now))
}

// Counts a request that has been decided. It's charged if it was allowed and fits this rule, so a
// trial rule's budgets hold what they would if it were enforced.
pub fn Ledger.record(edit self, request: Request, now: Instant, was_allowed: Bool) {
  if not @rule.applies_to(request) { return }
  @counts.checked += 1
  owner = @rule.owner(request)
  meter = @meter(owner)
  if request.cost > @rule.budget.left(meter, now) {
    @counts.over += 1
    if was_allowed { @counts.over_but_allowed += 1 }
  } else if was_allowed {
    @meters[owner] = @rule.budget.spend(meter, request.cost, now)
  }
}
