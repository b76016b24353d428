// What each owner has spent under one rule.
import ./budget { Meter }
import ./rule { Rule }
import ./units { Instant }
import ./verdict { Request, Verdict }

// How many meters one call of `forget_full_meters` looks at. It's more than a request adds.
const sweep_batch = 4

// Numbers of requests since the server started.
pub data Counts {
  checked: Int = 0,           // The rule applied.
  over: Int = 0,              // The rule had no room, so it refused or would have.
  over_but_allowed: Int = 0,  // Of those, the ones that enforcing a trial rule would have stopped.
  untracked: Int = 0,         // A trial rule had too many owners to charge this one.
}

pub type Ledger {
  pub readonly rule: Rule,
  pub readonly counts: Counts = Counts {},
  meters: Map<Text, Meter> = Map(),  // An owner who isn't here has a full budget.
  sweep_position: Size = 0,
}

pub fn Ledger.new(take rule: Rule) -> Ledger { Ledger { rule } }

fn Ledger.meter(self, owner: Str) -> Meter { @meters.get(owner) else @rule.budget.full_meter() }

// Judges a request by this rule alone, without charging it.
pub fn Ledger.verdict(self, request: Request, now: Instant) -> Verdict {
  if not @rule.applies_to(request) { return :unlimited }
  meter = @meter(@rule.owner(request))
  left = @rule.budget.left(meter, now)
  if request.cost <= left { return :allow(@rule.name, left - request.cost) }
  if request.cost > @rule.budget.limit { return :refuse_forever(@rule.name, left) }
  :refuse(@rule.name, left, @rule.budget.wait_ms(meter, request.cost, now))
}

// Whether charging the request would take this rule past its `max_owners`.
pub fn Ledger.is_too_full_for(self, request: Request) -> Bool {
  @meters.size >= @rule.max_owners
    and @rule.applies_to(request)
    and request.cost > 0
    and not @meters.has(@rule.owner(request))
}

// Counts a request that has been decided. It's charged if it was allowed and fits this rule, so a
// trial rule's budgets hold what they would if it were enforced.
pub fn Ledger.record(edit self, request: Request, now: Instant, was_allowed: Bool) {
  if not @rule.applies_to(request) { return }
  @counts.checked += 1
  owner = @rule.owner(request)
  meter = @meter(owner)
  if request.cost > @rule.budget.left(meter, now) {
    @counts.over += 1
    if was_allowed { @counts.over_but_allowed += 1 }
  } else if was_allowed and request.cost > 0 {
    if @is_too_full_for(request) {
      @counts.untracked += 1
    } else {
      @meters[owner] = @rule.budget.spend(meter, request.cost, now)
    }
  }
}

// Frees the next few meters that are full again. Repeated calls go round all of them.
pub fn Ledger.forget_full_meters(edit self, now: Instant) {
  for _ in 0..sweep_batch {
    if @sweep_position >= @meters.size {
      @sweep_position = 0
      if @meters.is_empty() { return }
    }

    if @rule.budget.left(@meters.value_at(@sweep_position), now) == @rule.budget.limit {
      @meters.swap_remove(@meters.key_at(@sweep_position))
    } else {
      @sweep_position += 1
    }
  }
}
