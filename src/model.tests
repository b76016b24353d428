// Compares the service's replies with a slow model, which is written from the spec and calls none
// of the code. The model has no meters: it keeps every charge, and works each answer out from them.
import random
import ./config
import ./service { Service }

type Small = Int where 0 <= it <= 5
type Pick = Int where 0 <= it <= 1
type Who = user | team | global

// A period of none is a reset on the minute.
data ModelRule { per: Who, limit: Small, period: ShortPeriod?, only_action: Pick?, trial: Bool }
type ShortPeriod = Int where 1 <= it <= 20

data Ask { user: Pick, team: Pick, action: Pick, cost: Small }

type Step = ask(Ask) | send_again(steps_back: Small) | pass(ms: Small) | pass_to_end_of_minute

data Charge { rule: Int, owner: Int, cost: Int, at: Int }
data Sent { id: Int, ask: Ask, at: Int, reply: Text }
data Tally { checked: Int = 0, over: Int = 0, over_but_allowed: Int = 0 }

const window_ms = 6

type Model { rules: List<ModelRule>, tallies: List<Tally>, charges: List<Charge> = [] }

fn ModelRule.covers(self, ask: Ask) -> Bool { @only_action is none or @only_action == ask.action }

fn ModelRule.owner_of(self, ask: Ask) -> Int {
  match @per {
    :user => ask.user
    :team => ask.team
    :global => 0
  }
}

// A scheduled budget allows its limit in each minute. A steady one allows, in any stretch of time,
// its limit and what that stretch earns.
fn Model.left(self, index: Int, ask: Ask, now: Int) -> Int {
  rule = @rules[index]
  charges = @charges.filter(charge => charge.rule == index and charge.owner == rule.owner_of(ask))
  period = rule.period
    else return rule.limit - charges.filter(c => c.at / 60_000 == now / 60_000).sum(c => c.cost)

  var left: Int = rule.limit
  for first, charge in charges {
    earned = (now - charge.at) * rule.limit / period
    left = min(left, rule.limit + earned - charges[first..].sum(c => c.cost))
  }

  left
}

// Tries each millisecond in which a steady budget could be refilling, and then the next minute.
fn Model.wait(self, index: Int, ask: Ask, now: Int) -> Int? {
  for wait in 0..=20 {
    if ask.cost <= @left(index, ask, now + wait) { return wait }
  }

  wait = 60_000 - now % 60_000
  if ask.cost <= @left(index, ask, now + wait) { wait } else { none }
}

fn Model.reply(edit self, id: Int, ask: Ask, now: Int) -> Text {
  covering = List.filled_by(@rules.size, i => i).filter(i => @rules[i].covers(ask))
  enforced = covering.filter(i => not @rules[i].trial)
  over = covering.filter(i => ask.cost > @left(i, ask, now))
  is_allowed = not enforced.any(i => over.has(i))
  for i in covering {
    @tallies[i].checked += 1
    if over.has(i) {
      @tallies[i].over += 1
      if is_allowed { @tallies[i].over_but_allowed += 1 }
    } else if is_allowed {
      @charges.push(Charge { rule: i, owner: @rules[i].owner_of(ask), cost: ask.cost, at: now })
    }
  }

  if is_allowed {
    tightest = enforced.sorted_by(i => @left(i, ask, now)).first()
      else return "allow {id} budget=- left=- wait_ms=0\n"
    return "allow {id} budget=r{tightest} left={@left(tightest, ask, now)} wait_ms=0\n"
  }

  slowest = enforced.sorted_by(i => -(@wait(i, ask, now) else 1_000_000))[0]
  wait = @wait(slowest, ask, now).map(ms => "{ms}") else "never"
  "refuse {id} budget=r{slowest} left={@left(slowest, ask, now)} wait_ms={wait}\n"
}

fn rules_file(rules: [ModelRule]) -> Text {
  entries = List.filled_by(rules.size, i => {
    rule = rules[i]
    var fields: List<Text> = [
      "\"name\": \"r{i}\", \"per\": \"{rule.per.name}\"",
      "\"limit\": {rule.limit}, \"trial\": {rule.trial}",
      rule.period.map(ms => "\"refills_in\": \"{ms}ms\"") else `"resets_every": "minute"`,
    ]
    if rule.only_action is some(action) { fields.push("\"actions\": [\"{action}\"]") }
    "\{{fields.join(", ")}}"
  })

  "\{\"retry_window\": \"{window_ms}ms\", \"rules\": [{entries.join(", ")}]}"
}

fn compare_with_model(rules: [ModelRule], steps: [Step]) {
  var service = Service.new(config.parse(rules_file(rules)))
  var model = Model { rules: copy rules, tallies: List.filled(rules.size, Tally {}) }
  var sent = List<Sent>(), now = 1_799_000_000_000
  for new_id, step in steps {
    (id, ask) = match step {
      :ask(new) => (new_id, new)
      :send_again(steps_back) => {
        earlier = sent.get(sent.size - 1 - steps_back) else continue
        (earlier.id, earlier.ask)
      }
      :pass(ms) => {
        now += ms
        continue
      }
      :pass_to_end_of_minute => {
        now += (59_996 - now).floor_mod(60_000)
        continue
      }
    }

    if not sent.any(each => each.id == id and now - each.at <= window_ms) {
      sent.push(Sent { id, ask, at: now, reply: model.reply(id, ask, now) })
    }

    expect service.answer("check {id} {ask.user} {ask.team} {ask.action} {ask.cost}", now)
      == sent.last_where(each => each.id == id)?.reply
  }

  for i, tally in model.tallies {
    counts = "checked={tally.checked} over={tally.over} over_but_allowed={tally.over_but_allowed}"
    expect service.answer("stats s r{i}", now) == "counts s {counts} untracked=0\n"
  }
}

test "every reply is the model's" (rules: [ModelRule; 3], steps: List<Step>) {
  compare_with_model(rules, steps)
}

test "every reply is the model's in a long run" (seed: u32, periods: [ShortPeriod; 2]) {
  rules = [
    ModelRule { per: :user, limit: 3, period: periods[0], only_action: none, trial: false },
    ModelRule { per: :team, limit: 5, period: none, only_action: 0, trial: false },
    ModelRule { per: :global, limit: 5, period: periods[1], only_action: none, trial: false },
    ModelRule { per: :team, limit: 2, period: 7, only_action: none, trial: true },
  ]
  var rng = random.new(seed), steps = List<Step>()
  for _ in 0..100 {
    steps.push(match rng.below(20) {
      0 => :pass_to_end_of_minute
      1..=3 => :send_again(rng.below(6))
      4..=8 => :pass(rng.below(6))
      else => :ask(Ask {
        user: rng.below(2),
        team: rng.below(2),
        action: rng.below(2),
        cost: rng.below(4),
      })
    })
  }

  compare_with_model(rules, steps)
}
