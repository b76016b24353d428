// A slow model of the server, which is written from the spec and calls none of the code. It has no
// meters: it keeps every charge, and works each answer out from them. comparison.tests uses it.
import ./rule_files { TestRule, file_of }

pub type Small = Int where 0 <= it <= 5
pub type Pick = Int where 0 <= it <= 1
pub type Owner = Int where 0 <= it <= 2
pub type Who = user | team | global
pub type FewOwners = Int where 1 <= it <= 2
pub type FewVerdicts = Int where 1 <= it <= 8
pub type ShortPeriod = Int where 1 <= it <= 20

pub data ModelRule {
  per: Who,
  limit: Small,
  period: ShortPeriod?,  // With none, it resets on the minute.
  only_action: Pick?,
  trial: Bool,
  max_owners: FewOwners? = none,
}

pub data Ask { user: Owner, team: Owner, action: Pick, cost: Small }

pub type Step =
  | ask(Ask)
  | send_again(steps_back: Small)
  | reuse_id(steps_back: Small, ask: Ask)
  | pass(ms: Small)
  | pass_to_end_of_minute
  | take_snapshot
  | restart
  | pause_for_reload(ms: Small)
  | skip(ms: Small)  // The clock jumps, but no time passes.
  | replace_rule(index: Small, rule: ModelRule)
  | set_limit(index: Small, limit: Small)
  | set_period(index: Small, period: ShortPeriod?)
  | set_max_owners(index: Small, max_owners: FewOwners?)
  | set_window(ms: ShortPeriod, max_remembered: FewVerdicts?)
  | set_show_limits(Bool)

// `parts` is a further part of a unit, which has as many parts as its rule's period has
// milliseconds.
data Charge { rule: Int, owner: Int, cost: Int, at: Int, parts: Int = 0 }

data Sent {
  id: Int,
  ask: Ask,
  at: Int,
  window_ms: Int,
  reply: Text,
  paused_ms: Int = 0,
  saved_pause_ms: Int = 0,
}

data Tally { checked: Int = 0, over: Int = 0, over_but_allowed: Int = 0, untracked: Int = 0 }

pub type Model {
  rules: List<ModelRule>,
  max_remembered: FewVerdicts?,
  tallies: List<Tally>,
  window_ms: Int = 6,
  show_limits: Bool = false,
  charges: List<Charge> = [],
  sent: List<Sent> = [],  // The requests that got a verdict of their own.
}

pub fn Model.new(rules: [ModelRule], max_remembered: FewVerdicts?) -> Model {
  Model { rules: copy rules, max_remembered, tallies: List.filled(rules.size, Tally {}) }
}

fn Sent.is_in_window(self, now: Int) -> Bool { now - @at <= @window_ms + @paused_ms }

fn ModelRule.covers(self, ask: Ask) -> Bool { @only_action is none or @only_action == ask.action }

fn ModelRule.owner_of(self, ask: Ask) -> Int {
  match @per {
    :user => ask.user
    :team => ask.team
    :global => 0
  }
}

fn Model.used(self, index: Int, owner: Int, now: Int) -> Int {
  @parts_used(index, owner, now).ceil_div(@rules[index].period else 1)
}

// A scheduled budget allows its limit in each minute. A steady one allows, in any stretch of time,
// its limit and what that stretch earns.
fn Model.parts_used(self, index: Int, owner: Int, now: Int) -> Int {
  rule = @rules[index]
  charges = @charges.filter(charge => charge.rule == index and charge.owner == owner)
  period =
    rule.period else return charges.filter(c => c.at / 60_000 == now / 60_000).sum(c => c.cost)

  var used = 0
  for first, charge in charges {
    earned = (now - charge.at) * rule.limit
    used = max(used, charges[first..].sum(c => c.cost * period + c.parts) - earned)
  }

  used
}

fn Model.left(self, index: Int, ask: Ask, now: Int) -> Int {
  rule = @rules[index]
  max(rule.limit - @used(index, rule.owner_of(ask), now), 0)
}

// Under a new limit or refill, what each owner has used becomes one charge at that moment. It's
// exact if only a steady limit changes, and otherwise rounded up.
fn Model.replace_rule(edit self, index: Int, rule: ModelRule, now: Int) {
  earlier = @rules[index]
  used = List.filled_by(3, owner => @used(index, owner, now))
  parts_used = List.filled_by(3, owner => @parts_used(index, owner, now))
  @rules[index] = rule
  is_kept = rule.per == earlier.per
  if is_kept and rule.limit == earlier.limit and rule.period == earlier.period { return }
  @charges.retain(charge => charge.rule != index)
  if not is_kept {
    @tallies[index] = Tally {}
    return
  }

  for owner, units in used {
    if rule.period is some(period) and period == earlier.period {
      parts = min(parts_used[owner], rule.limit * period)
      @charges.push(Charge { rule: index, owner, cost: 0, at: now, parts })
      continue
    }

    cost = if rule.period is none { units } else { min(units, rule.limit) }
    @charges.push(Charge { rule: index, owner, cost, at: now })
  }
}

// Takes a step that changes the file of rules.
pub fn Model.change(edit self, step: Step, now: Int) {
  count = @rules.size
  (index, rule) = match step {
    :replace_rule(i, new) => (i, new)
    :set_limit(i, limit) => (i, ModelRule { ..@rules[i % count], limit })
    :set_period(i, period) => (i, ModelRule { ..@rules[i % count], period })
    :set_max_owners(i, max_owners) => (i, ModelRule { ..@rules[i % count], max_owners })
    :set_window(ms, max_remembered) => {
      @window_ms = ms
      @max_remembered = max_remembered
      return
    }
    :set_show_limits(is_on) => {
      @show_limits = is_on
      return
    }
    else => panic("this step changes no rule")
  }

  @replace_rule(index % count, rule, now)
}

// A reload's pause is added to each window that's open when it begins.
pub fn Model.pause(edit self, ms: Int, now: Int) {
  for edit sent in @sent {
    if sent.is_in_window(now) { sent.paused_ms += ms }
  }
}

// A snapshot saves what pauses have added so far.
pub fn Model.take_snapshot(edit self) {
  for edit sent in @sent { sent.saved_pause_ms = sent.paused_ms }
}

// A crash takes back the pauses since the last snapshot, and changes nothing else.
pub fn Model.restart(edit self) {
  for edit sent in @sent { sent.paused_ms = sent.saved_pause_ms }
}

// A jump of the clock ends no window and refills no steady budget. Resets still fall by the date.
pub fn Model.skip(edit self, ms: Int) {
  for edit sent in @sent { sent.at += ms }
  for edit charge in @charges {
    if @rules[charge.rule].period is not none { charge.at += ms }
  }
}

// Tries each millisecond in which a steady budget could be refilling, and then the next minute.
fn Model.wait(self, index: Int, ask: Ask, now: Int) -> Int? {
  for wait in 0..=20 {
    if ask.cost <= @left(index, ask, now + wait) { return wait }
  }

  wait = 60_000 - now % 60_000
  if ask.cost <= @left(index, ask, now + wait) { wait } else { none }
}

// What follows the wait, in a reply that names the rule at `index`, or none.
fn Model.limits(self, index: Int?, ask: Ask, now: Int) -> Text {
  if not @show_limits { return "" }
  named = index else return " limit=- full_ms=-"
  limit = @rules[named].limit
  full_ms = @wait(named, Ask { ..ask, cost: limit }, now) else panic("it's never full")
  " limit={limit} full_ms={full_ms}"
}

// Whether the charge is a new owner's, while too many have a partly spent budget.
fn Model.is_crowded(self, index: Int, ask: Ask, now: Int) -> Bool {
  rule = @rules[index]
  max_owners = rule.max_owners else return false
  owners = [0, 1, 2].filter(owner => @used(index, owner, now) > 0)
  ask.cost > 0 and not owners.has(rule.owner_of(ask)) and owners.size >= max_owners
}

fn Model.fits(self, ask: Ask, now: Int) -> Bool {
  for i, rule in @rules {
    if rule.covers(ask) and not rule.trial and ask.cost > @left(i, ask, now) { return false }
  }

  true
}

pub fn Model.reply(edit self, id: Int, ask: Ask, now: Int) -> Text {
  in_window = @sent.filter(each => each.is_in_window(now))
  if in_window.first_where(each => each.id == id) is some(original) {
    return if original.ask == ask { original.reply } else { "error {id} id_in_use\n" }
  }

  // Allowed verdicts and refusals are counted apart.
  fits = @fits(ask, now)
  same_kind = in_window.count(each => each.reply.starts_with(if fits { "allow" } else { "refuse" }))
  if @max_remembered is some(most) and same_kind >= most { return "error {id} busy\n" }
  reply = @decide(id, ask, now) else return "error {id} busy\n"
  @sent.push(Sent { id, ask, at: now, window_ms: @window_ms, reply })
  reply
}

// Returns none if the request fits its budgets, but an enforced rule can't track it.
fn Model.decide(edit self, id: Int, ask: Ask, now: Int) -> Text? {
  covering = List.filled_by(@rules.size, i => i).filter(i => @rules[i].covers(ask))
  enforced = covering.filter(i => not @rules[i].trial)
  over = covering.filter(i => ask.cost > @left(i, ask, now))
  is_allowed = @fits(ask, now)
  if is_allowed and enforced.any(i => @is_crowded(i, ask, now)) { return none }
  for i in covering {
    @tallies[i].checked += 1
    if over.has(i) {
      @tallies[i].over += 1
      if is_allowed { @tallies[i].over_but_allowed += 1 }
    } else if is_allowed and @is_crowded(i, ask, now) {
      @tallies[i].untracked += 1
    } else if is_allowed {
      @charges.push(Charge { rule: i, owner: @rules[i].owner_of(ask), cost: ask.cost, at: now })
    }
  }

  if is_allowed {
    tightest = enforced.sorted_by(i => @left(i, ask, now)).first()
      else return "allow {id} budget=- left=- wait_ms=0{@limits(none, ask, now)}\n"
    limits = @limits(tightest, ask, now)
    return "allow {id} budget=r{tightest} left={@left(tightest, ask, now)} wait_ms=0{limits}\n"
  }

  slowest = enforced.sorted_by(i => -(@wait(i, ask, now) else 1_000_000))[0]
  wait = @wait(slowest, ask, now).map(ms => "{ms}") else "never"
  limits = @limits(slowest, ask, now)
  "refuse {id} budget=r{slowest} left={@left(slowest, ask, now)} wait_ms={wait}{limits}\n"
}

// The reply to `stats s` for the rule at `index`.
pub fn Model.counts_reply(self, index: Int) -> Text {
  Tally { checked, over, over_but_allowed, untracked } = @tallies[index]
  "counts s checked={checked} over={over} over_but_allowed={over_but_allowed} "
    + "untracked={untracked}\n"
}

pub fn Model.rules_file(self) -> Text {
  rules = List.filled_by(@rules.size, i => {
    rule = @rules[i]
    TestRule {
      name: "r{i}",
      per: rule.per.name,
      limit: rule.limit,
      refills_in: rule.period.map(ms => "{ms}ms"),
      resets_every: if rule.period is none { "minute" } else { none },
      actions: rule.only_action.map(action => ["{action}"]),
      trial: rule.trial,
      max_owners: rule.max_owners,
    }
  })

  file_of(rules, "{@window_ms}ms", @max_remembered, @show_limits)
}
