fn file_of(rules: Str) -> Text { "\{\"rules\": [{rules}]}" }

// Returns why a file with these rules is rejected.
fn complaint(rules: Str) -> Text {
  _ = parse(file_of(rules)) catch e { return e.reason }
  "accepted"
}

test "a rule is read from the file" {
  entry = `{"name": "mail", "per": "team", "actions": ["send"], "limit": 5, "refills_in": "1m30s"}`
  config = parse(file_of(entry))
  budget = Budget { limit: 5, refill: :steady(90_000) }
  expect config.rules == [Rule { name: "mail", per: :team, actions: ["send"], budget }]
}

test "a mistake in a rule is reported, and not skipped" {
  rule = `{"name": "a", "per": "user", "actions": ["x"], "limit": 5, "refills_in": "1s"}`
  expect complaint(rule) == "accepted"
  expect complaint("{rule}, {rule}") == "two rules are named a"
  expect complaint(rule.replace("actions", "action")).contains("action")
  expect complaint(rule.replace(`["x"]`, "[]")).contains("can't be empty")
  expect complaint(rule.replace(`"a"`, `"a b"`)).contains("no space")
  expect complaint(rule.replace("user", "planet")).contains("per")
  expect complaint(rule.replace("5", "-5")).contains("limit")
  expect complaint(rule.replace("1s", each("0s", "-1s", "1.5ms", "367d", "soon")))
    .starts_with("refills_in of a must be")
}

test "a budget either refills or resets" {
  entry = `{"name": "a", "per": "user", "limit": 5, "resets_every": "month"}`
  expect parse(file_of(entry)).rules[0].budget == Budget { limit: 5, refill: :reset(:month) }

  neither = entry.replace(`, "resets_every": "month"`, "")
  both = entry.replace("5", `5, "refills_in": "1s"`)
  expect complaint(each(neither, both)) == "a needs either refills_in or resets_every"
}

test "the retry window is five seconds unless it's set" {
  expect parse(`{"rules": []}`).retry_window == 5000
  expect parse(`{"rules": [], "retry_window": "1m"}`).retry_window == 60_000
  expect parse(`{"rules": [], "retry_window": "0s"}`) fails BadConfig { .. }
}

test "show_limits is false unless it's set, and can only be true or false" {
  expect not parse(`{"rules": []}`).show_limits
  expect not parse(`{"rules": [], "show_limits": false}`).show_limits
  expect parse(`{"rules": [], "show_limits": true}`).show_limits
  other = each(`"yes"`, `"true"`, "1", "0", "null", "[]")
  expect parse("\{\"rules\": [], \"show_limits\": {other}}") fails BadConfig { .. }
}
