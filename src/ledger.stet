// What each owner has spent under one rule.
import ./budget { Meter }
import ./rule { Rule }
import ./units { Instant }
import ./verdict { Request, Verdict }

pub type Ledger { pub readonly rule: Rule, meters: Map<Text, Meter> = Map() }

pub fn Ledger.new(take rule: Rule) -> Ledger { Ledger { rule } }

fn Ledger.meter(self, owner: Str) -> Meter { @meters.get(owner) else @rule.budget.full_meter() }

// Judges a request by this rule alone, without charging it.
pub fn Ledger.verdict(self, request: Request, now: Instant) -> Verdict {
  if not @rule.applies_to(request) { return :unlimited }
  meter = @meter(@rule.owner(request))
  left = @rule.budget.left(meter, now)
  if request.cost <= left { return :allow(@rule.name, left - request.cost) }
  if request.cost > @rule.budget.limit { return :refuse_forever(@rule.name, left) }
  :refuse(@rule.name, left, @rule.budget.wait_ms(meter, request.cost, now))
}

pub fn Ledger.charge(edit self, request: Request, now: Instant) {
  if not @rule.applies_to(request) { return }
  owner = @rule.owner(request)
  @meters[owner] = @rule.budget.spend(@meter(owner), request.cost, now)
}
