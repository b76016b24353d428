// Writes files of rules for tests. The fields are those in README.md, and one that's none is left
// out of the file.
import json { Json }

pub data TestRule {
  name: Text,
  per: Text,
  limit: Int,
  refills_in: Text? = none,
  resets_every: Text? = none,
  actions: List<Text>? = none,
  trial: Bool? = none,
  max_owners: Int? = none,
}

data TestFile is Json {
  rules: List<TestRule>,
  retry_window: Text?,
  max_remembered: Int?,
  show_limits: Bool?,
}

pub fn steady(name: Str, per: Str, limit: Int, refills_in: Str) -> TestRule {
  TestRule { name, per, limit, refills_in }
}

pub fn scheduled(name: Str, per: Str, limit: Int, resets_every: Str) -> TestRule {
  TestRule { name, per, limit, resets_every }
}

// The steady rule that most tests use. Replies call it `u`.
pub fn per_user(limit: Int, refills_in: Str) -> TestRule { steady("u", "user", limit, refills_in) }

// The scheduled rule that most tests use. It's per team, and resets every month.
pub fn plan(limit: Int) -> TestRule { scheduled("plan", "team", limit, "month") }

pub fn file_of(
  rules: [TestRule],
  retry_window: Str? = "1m",
  max_remembered: Int? = none,
  show_limits: Bool? = none,
) -> Text {
  json.encode(TestFile { rules: copy rules, retry_window, max_remembered, show_limits })
}
