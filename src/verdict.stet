// What an application server asks, and what it's told.
import ./units { Name, Units }

pub data Request { user: Name, team: Name, action: Name, cost: Units }

// `left` is what remains in the named budget after this verdict.
pub type Verdict =
  | allow(budget: Name, left: Units)
  | refuse(budget: Name, left: Units, wait_ms: Int)
  | refuse_forever(budget: Name, left: Units)  // The cost is more than the budget's whole limit.
