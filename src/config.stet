// Reads the operator's file of rules, which README.md describes.
import json { Json }
import time
import ./budget { Budget, Refill }
import ./rule { Rule, Scope }
import ./schedule { Schedule }
import ./units { Capacity, Name, Period, Units, default_capacity }

pub data Config {
  rules: List<Rule>,
  retry_window: Period,
  max_remembered: Capacity,
  show_limits: Bool = false,
}

pub data BadConfig { reason: Text }

data ConfigFile is Json {
  rules: List<RuleEntry>,
  retry_window: Text = "5s",
  max_remembered: Capacity = default_capacity,
  show_limits: Bool = false,
}

// A rule without `actions` covers them all, so an empty list could only be a mistake.
type Actions = List<Name> where not it.is_empty(), "can't be empty"

data RuleEntry is Json {
  name: Name,
  per: Scope,
  actions: Actions?,
  limit: Units,
  refills_in: Text?,
  resets_every: Schedule?,
  trial: Bool = false,
  max_owners: Capacity = default_capacity,
}

pub fn parse(contents: [u8]) -> Config fails BadConfig {
  file = json.decode_strict<ConfigFile>(contents) catch e { fail BadConfig { reason: "{e}" } }
  var names = Set<Text>()
  for entry in file.rules {
    if not names.add(entry.name) {
      fail BadConfig { reason: "two rules are named {entry.name}" }
    }
  }

  Config {
    rules: file.rules.map(entry => entry.rule()),
    retry_window: parse_period(file.retry_window, "retry_window"),
    max_remembered: file.max_remembered,
    show_limits: file.show_limits,
  }
}

fn RuleEntry.rule(self) -> Rule fails BadConfig {
  budget = Budget { limit: @limit, refill: @refill() }
  Rule {
    name: @name,
    per: @per,
    actions: @actions,
    budget,
    is_trial: @trial,
    max_owners: @max_owners,
  }
}

fn RuleEntry.refill(self) -> Refill fails BadConfig {
  match (@refills_in, @resets_every) {
    (some(period), none) => :steady(parse_period(period, "refills_in of {@name}"))
    (none, some(schedule)) => :reset(schedule)
    else => fail BadConfig { reason: "{@name} needs either refills_in or resets_every" }
  }
}

fn parse_period(text: Str, setting: Str) -> Period fails BadConfig {
  if time.parse_duration(text) is some(length)
      and length.micros() % 1000 == 0
      and Period.of(length.ms()) is some(period) {
    return period
  }

  fail BadConfig { reason: "{setting} must be a time from 1ms to 366d, in whole milliseconds" }
}
