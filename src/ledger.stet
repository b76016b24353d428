// What each user has spent of one budget.
import ./budget { Budget, Meter }
import ./units { Instant, Name }
import ./verdict { Request, Verdict }

pub type Ledger { name: Name, budget: Budget, meters: Map<Text, Meter> = Map() }

pub fn Ledger.new(name: Name, budget: Budget) -> Ledger { Ledger { name, budget } }

fn Ledger.meter(self, owner: Str) -> Meter { @meters.get(owner) else @budget.full_meter() }

// Judges a request without charging it.
pub fn Ledger.verdict(self, request: Request, now: Instant) -> Verdict {
  meter = @meter(request.user)
  left = @budget.left(meter, now)
  if request.cost <= left { return :allow(@name, left - request.cost) }
  if request.cost > @budget.limit { return :refuse_forever(@name, left) }
  :refuse(@name, left, @budget.wait_ms(meter, request.cost, now))
}

pub fn Ledger.charge(edit self, request: Request, now: Instant) {
  @meters[request.user] = @budget.spend(@meter(request.user), request.cost, now)
}
