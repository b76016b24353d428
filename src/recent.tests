const request = Request { user: "ann", team: "red", action: "search", cost: 1 }
const refusal = Verdict.refuse("user", 0, 500)

test "a verdict is found until the end of its window, and then its memory is freed" {
  var recent = Recent.new(100, 10)
  verdict = each(Verdict.unlimited, refusal)
  recent.remember("r1", request, verdict, :hidden, 1000)
  recent.forget_expired(1100)
  expect recent.find("r1", 1100)?.verdict == verdict
  expect recent.find("r2", 1100) is none
  expect recent.find("r1", 1101) is none

  recent.forget_expired(1101)
  expect recent.entries.is_empty() and Kind.all.all(kind => recent.held(kind) == 0)
}

test "an id that's used again isn't forgotten along with its first use" {
  var recent = Recent.new(100, 10)
  recent.remember("r1", request, each(Verdict.unlimited, refusal), :hidden, 0)
  second = each(Verdict.allow("user", 1), Verdict.refuse_forever("user", 0))
  recent.remember("r1", request, second, :hidden, 200)
  recent.forget_expired(200)
  expect recent.find("r1", 200)?.verdict == second
}

test "a backlog of one kind doesn't delay freeing a place of the other" {
  var recent = Recent.new(100, 40)
  for i in 0..40 { recent.remember("r{i}", request, refusal, :hidden, 0) }
  for i in 0..40 { recent.remember("a{i}", request, :unlimited, :hidden, 1) }
  recent.forget_expired(102)
  expect recent.has_room(:allowed) and recent.has_room(:refused)
}

test "verdicts that were given a shorter window free their places first" {
  var recent = Recent.new(100, 2)
  recent.remember("long", request, :unlimited, :hidden, 0)
  recent.set_window_and_capacity(10, 2)
  recent.remember("short", request, :unlimited, :hidden, 1)
  recent.forget_expired(12)
  expect recent.has_room(:allowed) and recent.find("long", 100) is not none
}

test "after the capacity is lowered, one call finds a place as soon as fewer are in their windows" {
  var recent = Recent.new(100, 50)
  for i in 0..50 { recent.remember("r{i}", request, refusal, :hidden, i) }
  recent.set_window_and_capacity(100, 2)
  now = each(100, 148, 149)
  recent.forget_expired(now)
  expect recent.held(:refused) == 150 - now and recent.has_room(:refused) == (now == 149)
}
