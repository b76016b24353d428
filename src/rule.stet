// One of the operator's rules: a budget, whose it is, and which actions it covers.
import ./budget { Budget }
import ./units { Capacity, Name, default_capacity }
import ./verdict { Request }

// Each user or each team has a budget of its own, or everyone shares one.
pub type Scope = user | team | global

pub data Rule {
  name: Name,
  per: Scope,
  budget: Budget,
  actions: List<Name>? = none,  // With none, the rule covers every action.
  is_trial: Bool = false,  // A trial rule keeps budgets and counts, but has no say in a verdict.
  max_owners: Capacity = default_capacity,  // How many owners it may track at once.
}

pub fn Rule.applies_to(self, request: Request) -> Bool {
  claim result == (@actions is none or @actions is some(listed) and listed.has(request.action))

  actions = @actions else return true
  actions.has(request.action)
}

// Whose budget the request draws on.
pub fn Rule.owner(self, request: Request) -> Str {
  from request

  match @per {
    :user => request.user
    :team => request.team
    :global => ""
  }
}

// Two requests draw on the same budget exactly when the rule says that they share one.
pub proof fn budgets_are_shared_by_scope(rule: Rule, a: Request, b: Request) {
  spec is_shared = rule.owner(a) == rule.owner(b)
  claim if rule.per == :user { is_shared == (a.user == b.user) }
  claim if rule.per == :team { is_shared == (a.team == b.team) }
  claim if rule.per == :global { is_shared }
}
