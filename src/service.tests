// The tests of the parts, in records.tests and runs.tests, share these helpers.
import ./rule_files { TestRule, file_of, per_user, plan, scheduled, steady }

const hourly = scheduled("hourly", "user", 3, "hour")

// A unit takes 360,000 ms to come back.
const ten_an_hour = per_user(10, "1h")

const one_owner = TestRule { ..hourly, max_owners: 1 }

fn config_of(
  rules: [TestRule],
  retry_window: Str = "2s",
  max_remembered: Int? = none,
  show_limits: Bool? = none,
) -> Config {
  config.parse(file_of(rules, retry_window, max_remembered, show_limits))
}

fn showing(rules: [TestRule]) -> Service { Service.new(config_of(rules, show_limits: true)) }

// Twenty users fill the rule's table, and spend all of their team's budget. One of them has a full
// budget again after a second, and the rest after two.
fn with_twenty_owners(is_trial: Bool, first_to_refill: Int) -> Service {
  user = TestRule { ..steady("user", "user", 2, "2s"), trial: is_trial, max_owners: 20 }
  var service = Service.new(config_of([user, steady("team", "team", 39, "39s")]))
  for i in 0..20 {
    cost = if i == first_to_refill { 1 } else { 2 }
    expect service.ask("check r{i} user-{i} red search {cost}", 0).starts_with("allow")
  }

  service
}

fn Service.ask(edit self, text: Str, at: Instant) -> Text {
  reply = @answer(text, at) else panic("no reply")
  reply.trim()
}

fn arrival(text: Str, at: Instant) -> Arrival { Arrival { datagram: copy text.bytes, at } }

// Has every kind of datagram, and none that takes anything more from Ann's budget.
fn other_traffic() -> List<Arrival> {
  [
    arrival("check r1 ann red search 2", 10),
    arrival("check r1 bob red search 1", 10),
    arrival("check b1 bob red search 3", 20),
    arrival("check b2 bob red search 1", 30),
    arrival("check a1 ann red search 3", 40),
    arrival("check a2 ann red search 0", 50),
    arrival("check a3 ann red search lots", 60),
    arrival("stats s1 hourly", 70),
    arrival("noise", 80),
  ]
}

// ## Retransmissions and ids

test "a retransmission gets the original verdict for free, until the window ends" {
  var service = Service.new(config_of([hourly]))
  original = "allow r1 budget=hourly left=2 wait_ms=0"
  expect service.ask("check r1 ann red search 1", 0) == original
  expect service.ask("check r1 ann red search 1", 1) == original
  expect service.ask("check r2 ann red search 1", 2) == "allow r2 budget=hourly left=1 wait_ms=0"
  expect service.ask("check r1 ann red search 1", 2000) == original
  expect service.ask("check r1 ann red search 1", 2001) == "allow r1 budget=hourly left=0 wait_ms=0"
}

test "a retransmitted refusal stands, even once the budget has room" {
  var service = Service.new(config_of([hourly]))
  _ = service.ask("check r1 ann red search 3", 0)
  refusal = "refuse r2 budget=hourly left=0 wait_ms=500"
  expect service.ask("check r2 ann red search 3", 3_599_500) == refusal
  expect service.ask("check r2 ann red search 3", 3_600_000) == refusal
  expect service.ask("check r3 ann red search 3", 3_600_000).starts_with("allow")
}

test "a different request can't borrow an id's verdict" {
  var service = Service.new(config_of([hourly]))
  original = service.ask("check r1 ann red search 1", 0)
  other = each("bob red search 1", "ann blue search 1", "ann red send 1", "ann red search 2")
  expect service.ask("check r1 {other}", 1) == "error r1 id_in_use"
  expect service.ask("stats s1 hourly", 1).contains("checked=1 ")
  expect service.ask("check r2 ann red search 0", 1).contains("left=2 ")
  expect service.ask("check r3 bob red search 0", 1).contains("left=3 ")
  expect service.ask("check r1 ann red search 1", 2) == original
}

// ## Counts

test "stats reports a trial rule's counts, which leave out retransmissions" {
  var service = Service.new(config_of([TestRule { ..hourly, trial: true }]))
  for id in ["r1", "r2", "r2"] {
    expect service.ask("check {id} ann red search 2", 0) == "allow {id} budget=- left=- wait_ms=0"
  }

  expect service.ask("stats s1 hourly", 0)
    == "counts s1 checked=2 over=1 over_but_allowed=1 untracked=0"
  expect service.ask("stats s2 daily", 0) == "error s2 unknown_rule"
}

// ## Places for verdicts

test "with no room for another verdict, new requests wait and retransmissions don't" {
  var service = Service.new(config_of([hourly], max_remembered: 1))
  original = service.ask("check r1 ann red search 1", 0)
  expect service.ask("check r2 ann red search 1", 2000) == "error r2 busy"
  expect service.ask("check r1 ann red search 1", 2000) == original
  expect service.ask("check r2 ann red search 1", 2001) == "allow r2 budget=hourly left=1 wait_ms=0"
}

test "allowed verdicts and refusals fill their own places, and share one set of ids" {
  var service = Service.new(config_of([ten_an_hour], retry_window: "1m", max_remembered: 3))
  expect service.ask("check b1 bot t x 10", 0) == "allow b1 budget=u left=0 wait_ms=0"
  expect service.ask("check b2 bot t x 1", 1) == "refuse b2 budget=u left=0 wait_ms=359999"
  expect service.ask("check b3 bot t x 1", 2) == "refuse b3 budget=u left=0 wait_ms=359998"
  expect service.ask("check a1 ann t x 1", 3) == "allow a1 budget=u left=9 wait_ms=0"

  // The refusals fill up first.
  expect service.ask("check b4 bot t x 1", 4) == "refuse b4 budget=u left=0 wait_ms=359996"
  expect service.ask("check b5 bot t x 1", 5) == "error b5 busy"
  expect service.ask("check a2 ann t x 1", 6) == "allow a2 budget=u left=8 wait_ms=0"
  counts = "counts s1 checked=6 over=3 over_but_allowed=0 untracked=0"
  expect service.ask("stats s1 u", 7) == counts

  // Now both kinds are full.
  expect service.ask("check a3 ann t x 1", 8) == "error a3 busy"
  expect service.ask("check b2 bot t x 1", 9) == "refuse b2 budget=u left=0 wait_ms=359999"
  expect service.ask("check a1 ann t x 1", 9) == "allow a1 budget=u left=9 wait_ms=0"
  expect service.ask("check b2 ann t x 1", 9) == "error b2 id_in_use"
  expect service.ask("check a1 bot t x 1", 9) == "error a1 id_in_use"
  expect service.ask("stats s1 u", 9) == counts
}

test "a request that's over a budget is refused even while the allowed verdicts are full" {
  var service = Service.new(config_of([ten_an_hour], retry_window: "1m", max_remembered: 1))
  expect service.ask("check c1 ann t x 10", 0) == "allow c1 budget=u left=0 wait_ms=0"
  expect service.ask("check c2 bob t x 0", 0) == "error c2 busy"
  expect service.ask("check c3 ann t x 11", 0) == "refuse c3 budget=u left=0 wait_ms=never"
  expect service.ask("check c4 ann t x 1", 0) == "error c4 busy"
}

test "a refusal doesn't take the place that its own retry needs" {
  var service = Service.new(config_of([per_user(1, "1s")], retry_window: "1m", max_remembered: 2))
  expect service.ask("check d1 ann t x 1", 0) == "allow d1 budget=u left=0 wait_ms=0"
  expect service.ask("check d2 ann t x 1", 0) == "refuse d2 budget=u left=0 wait_ms=1000"
  expect service.ask("check d3 ann t x 1", 1000) == "allow d3 budget=u left=0 wait_ms=0"
}

test "both kinds have room again after the window, and busy isn't remembered" {
  var service = Service.new(config_of([ten_an_hour], retry_window: "1s", max_remembered: 1))
  expect service.ask("check e1 bot t x 10", 0) == "allow e1 budget=u left=0 wait_ms=0"
  expect service.ask("check e2 bot t x 1", 0) == "refuse e2 budget=u left=0 wait_ms=360000"
  expect service.ask("check e3 bot t x 1", 0) == "error e3 busy"
  expect service.ask("check e4 ann t x 1", 0) == "error e4 busy"
  expect service.ask("check e3 bot t x 1", 1100) == "refuse e3 budget=u left=0 wait_ms=358900"
  expect service.ask("check e4 ann t x 1", 1100) == "allow e4 budget=u left=9 wait_ms=0"
}

test "a runaway caller's refusals shut nobody else out" {
  var service = Service.new(config_of([ten_an_hour], retry_window: "1m", max_remembered: 1000))
  expect service.ask("check b0 bot t x 10", 0) == "allow b0 budget=u left=0 wait_ms=0"
  for i in 1..=5000 {
    expect service.ask("check b{i} bot t x 1", 0)
      == if i <= 1000 { "refuse b{i} budget=u left=0 wait_ms=360000" } else { "error b{i} busy" }
    if i % 50 == 0 {
      expect service.ask("check a{i} user-{i} t x 1", 0) == "allow a{i} budget=u left=9 wait_ms=0"
    }
  }
}

// ## Places for owners

test "with no room for another owner, a newcomer waits until a budget is full again" {
  var service = Service.new(config_of([one_owner]))
  _ = service.ask("check r1 ann red search 1", 0)
  expect service.ask("check r2 bob red search 1", 0) == "error r2 busy"
  expect service.ask("check r3 bob red search 0", 0) == "allow r3 budget=hourly left=3 wait_ms=0"
  expect service.ask("check r4 ann red search 1", 0) == "allow r4 budget=hourly left=1 wait_ms=0"
  expect service.ask("check r2 bob red search 1", 3_600_000).starts_with("allow")
}

test "a trial rule with no room for another owner still blocks nobody" {
  var service = Service.new(config_of([TestRule { ..one_owner, trial: true }]))
  _ = service.ask("check r1 ann red search 1", 0)
  expect service.ask("check r2 bob red search 1", 0).starts_with("allow")
  expect service.ask("stats s1 hourly", 0).ends_with("untracked=1")
}

test "a full trial rule tracks a newcomer once a budget is full again" {
  var service = Service.new(config_of([TestRule { ..one_owner, trial: true }]))
  _ = service.ask("check r1 ann red search 1", 0)
  for id in ["r2", "r3"] { _ = service.ask("check {id} bob red search 2", 3_600_000) }
  expect service.ask("stats s1 hourly", 3_600_000)
    == "counts s1 checked=3 over=1 over_but_allowed=1 untracked=0"
}

test "a full rule doesn't hold up an action that it doesn't cover" {
  var service = Service.new(config_of([TestRule { ..one_owner, actions: ["search"] }]))
  _ = service.ask("check r1 ann red search 1", 0)
  expect service.ask("check r2 bob red send 1", 0) == "allow r2 budget=- left=- wait_ms=0"
}

test "a newcomer that's over a budget is told so, even when a rule is full" {
  var service = Service.new(config_of([one_owner, steady("team", "team", 2, "2s")]))
  _ = service.ask("check r1 ann red search 2", 0)
  expect service.ask("check r2 bob red search 1", 0) == "refuse r2 budget=team left=0 wait_ms=1000"
  expect service.ask("check r3 bob red search 3", 0) == "refuse r3 budget=team left=0 wait_ms=never"
}

test "a newcomer who waits as advised gets a place as soon as any budget is full again" {
  var service = with_twenty_owners(is_trial: false, first_to_refill: each(0..20))
  expect service.ask("check a1 ann red search 1", 0) == "refuse a1 budget=team left=0 wait_ms=1000"
  expect service.ask("check b1 bob blue search 1", 999) == "error b1 busy"
  expect service.ask("check a2 ann red search 1", 1000) == "allow a2 budget=team left=0 wait_ms=0"
  expect service.ask("check b1 bob blue search 1", 1000) == "error b1 busy"
}

test "a trial rule tracks a newcomer as soon as any budget is full again" {
  var service = with_twenty_owners(is_trial: true, first_to_refill: each(0..20))
  for id in ["a1", "a2"] { _ = service.ask("check {id} ann blue search 2", 1000) }
  expect service.ask("stats s1 user", 1000)
    == "counts s1 checked=22 over=1 over_but_allowed=1 untracked=0"
}

// ## Showing limits

test "with show_limits, verdicts give the limit and the time until it's left, and nothing else does" {
  var service = showing([per_user(10, "10s")])
  expect service.ask("check a1 ann t x 0", 0)
    == "allow a1 budget=u left=10 wait_ms=0 limit=10 full_ms=0"
  expect service.ask("check a2 ann t x 8", 10)
    == "allow a2 budget=u left=2 wait_ms=0 limit=10 full_ms=8000"
  expect service.ask("check a3 ann t x 5", 260)
    == "refuse a3 budget=u left=2 wait_ms=2750 limit=10 full_ms=7750"
  expect service.ask("check a4 ann t x -1", 260) == "error a4 bad_request"
  expect service.ask("stats s1 u", 260)
    == "counts s1 checked=3 over=1 over_but_allowed=0 untracked=0"
}

test "full_ms is rounded up, and a refusal for good has it too" {
  var service = showing([per_user(3, "1s")])
  expect service.ask("check b1 ann t x 1", 0)
    == "allow b1 budget=u left=2 wait_ms=0 limit=3 full_ms=334"
  expect service.ask("check b2 bob t x 4", 0)
    == "refuse b2 budget=u left=3 wait_ms=never limit=3 full_ms=0"
  expect service.ask("check b3 ann t x 4", 34)
    == "refuse b3 budget=u left=2 wait_ms=never limit=3 full_ms=300"
}

test "the limits are the named budget's, and a scheduled one is full at its reset" {
  var service = showing([per_user(10, "10s"), plan(12)])
  now = 31 * 86_400_000 - 60_000  // The last minute of January.
  expect service.ask("check c1 ann red x 8", now)
    == "allow c1 budget=u left=2 wait_ms=0 limit=10 full_ms=8000"
  expect service.ask("check c2 bob red x 3", now + 1)
    == "allow c2 budget=plan left=1 wait_ms=0 limit=12 full_ms=59999"
  expect service.ask("check c3 cy red x 2", now + 2)
    == "refuse c3 budget=plan left=1 wait_ms=59998 limit=12 full_ms=59998"
}

test "a trial rule's limits aren't shown, and a limit of 0 is always full" {
  off = TestRule { ..steady("off", "global", 0, "1s"), actions: ["export"] }
  var service = showing([TestRule { ..per_user(10, "10s"), trial: true }, off])
  expect service.ask("check d1 ann t x 1", 0)
    == "allow d1 budget=- left=- wait_ms=0 limit=- full_ms=-"
  expect service.ask("check d2 ann t export 1", 0)
    == "refuse d2 budget=off left=0 wait_ms=never limit=0 full_ms=0"
}

test "full_ms is exact for the largest budget" {
  var service = showing([per_user(1_000_000_000_000, "366d")])
  expect service.ask("check e1 ann t x 1000000000000", 0)
    == "allow e1 budget=u left=0 wait_ms=0 limit=1000000000000 full_ms=31622400000"
  expect service.ask("check e2 bob t x 1", 0)
    == "allow e2 budget=u left=999999999999 wait_ms=0 limit=1000000000000 full_ms=1"
}

// ## Changing the rules

test "a new limit keeps the part of a unit that has refilled, and a new refill rounds it away" {
  var service = Service.new(config_of([per_user(10, "10s")]))
  expect service.ask("check g1 ann t x 10", 0) == "allow g1 budget=u left=0 wait_ms=0"
  (refills_in, wait_ms) = each(("10s", 455), ("11s", 1000))
  _ = service.reload(config_of([per_user(11, refills_in)]), 500)
  expect service.ask("check g2 ann t x 2", 500) == "refuse g2 budget=u left=1 wait_ms={wait_ms}"
}

test "a budget refills while its limit keeps changing" {
  var service = Service.new(config_of([per_user(10, "2s")]))
  expect service.ask("check h1 ann t x 10", 0) == "allow h1 budget=u left=0 wait_ms=0"
  for i in 1..=30 {
    _ = service.reload(config_of([per_user(10 + i % 2, "2s")]), 100 * i)
  }

  expect service.ask("check h2 ann t x 0", 3000) == "allow h2 budget=u left=10 wait_ms=0"
}

// ## Any datagram

test "no datagram stops the server" (command: Bool, rest: List<u8>, now: Instant) {
  var service = Service.new(config_of([hourly]))
  _ = service.answer(concat([if command { "check r1 " } else { "" }, rest]), now)

  // The datagram may have used any id or budget, but an hour later they're all free again.
  later = Instant.of(now + 3_600_000) else return
  expect service.ask("check r1 ann red search 1", later)
    == "allow r1 budget=hourly left=2 wait_ms=0"
}
