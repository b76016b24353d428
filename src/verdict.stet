// What an application server asks, and what it's told.
import ./units { Name, Units }

pub data Request { user: Name, team: Name, action: Name, cost: Units }

// `left` is what remains in the named budget after this verdict.
pub type Verdict =
  | unlimited  // No budget applies.
  | allow(budget: Name, left: Units)
  | refuse(budget: Name, left: Units, wait_ms: Int)
  | refuse_forever(budget: Name, left: Units)  // The cost is more than the budget's whole limit.

pub fn Verdict.is_allowed(self) -> Bool { self is :unlimited | :allow(_, _) }

pub fn Verdict.budget(self) -> read Name? {
  match self {
    :unlimited => none
    :allow(name, _) | :refuse(name, _, _) | :refuse_forever(name, _) => name
  }
}

// What a reply adds to a verdict about the budget that it names, after any charge.
pub type Limits =
  | hidden     // `show_limits` was off.
  | no_budget  // The verdict names none.
  | shown(limit: Units, full_ms: Int)

// The server remembers up to `max_remembered` verdicts of each kind.
pub type Kind = allowed | refused

pub fn Verdict.kind(self) -> Kind {
  if @is_allowed() { :allowed } else { :refused }
}

// Of two refusals, the one with the longer wait is tighter. Of two that allow, it's the one with
// less left.
pub fn Verdict.is_tighter_than(self, other: Verdict) -> Bool { @tightness() > other.tightness() }

fn Verdict.tightness(self) -> (Int, Int) {
  match self {
    :unlimited => (0, 0)
    :allow(_, left) => (1, -left)
    :refuse(_, _, wait_ms) => (2, wait_ms)
    :refuse_forever(_, _) => (3, 0)
  }
}

// Whether, by this verdict, the request fits once `waited_ms` has passed.
pub spec fn Verdict.promises_room_after(self, waited_ms: Int) -> Bool {
  match self {
    :unlimited | :allow(_, _) => true
    :refuse(_, _, wait_ms) => waited_ms >= wait_ms
    :refuse_forever(_, _) => false
  }
}
