const request = Request { user: "ann", team: "red", action: "search", cost: 1 }

test "a verdict is found until the end of its window, and then its memory is freed" {
  var recent = Recent.new(100, 10)
  recent.remember("r1", request, :unlimited, 1000)
  recent.forget_expired(1100)
  expect recent.find("r1", 1100)?.verdict == Verdict.unlimited
  expect recent.find("r2", 1100) is none
  expect recent.find("r1", 1101) is none

  recent.forget_expired(1101)
  expect recent.answers.is_empty() and recent.expiries.is_empty()
}

test "an id that's used again isn't forgotten along with its first use" {
  var recent = Recent.new(100, 10)
  recent.remember("r1", request, :unlimited, 0)
  recent.remember("r1", request, :allow("user", 1), 200)
  recent.forget_expired(200)
  expect recent.find("r1", 200)?.verdict == Verdict.allow("user", 1)
}
