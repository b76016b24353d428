import bytes
import ./rule_files { TestRule, file_of, per_user, steady }
import ./verdict { Request }

fn config_of(rules: [TestRule]) -> Config { config.parse(file_of(rules)) }

fn spending(cost: Int) -> Request { Request { user: "ann", team: "t", action: "x", cost } }

fn is_replayed(records: [Record]) -> Bool {
  var replay = Replay.new(config_of([]))
  records.all(record => replay.read(bytes.encode(record)))
}

test "a reload that an older build saved is replayed with the rounding that it had" {
  expect is_replayed([
    :rules(config_of([per_user(10, "10s")]), 0),
    :verdict("g1", spending(10), :allow("u", 0), 0),
    :rules(config_of([per_user(10, "10s")]), 100),
    :verdict("g2", spending(1), :refuse("u", 0, 900), 100),
    :rules(config_of([per_user(11, "10s")]), 500),
    :verdict("g3", spending(2), :refuse("u", 1, 910), 500),
  ])
}

test "an older build's reload rounds no budget but the ones that it changed" {
  team = steady("team", "team", 10, "20s")
  expect is_replayed([
    :rules(config_of([per_user(10, "10s"), team]), 0),
    :verdict("g1", spending(10), :allow("u", 0), 0),
    :rules(config_of([team, per_user(11, "10s")]), 500),
    :verdict("g2", spending(1), :refuse("team", 0, 1500), 500),
  ])
}

test "this build's reload is replayed with no rounding" {
  expect is_replayed([
    :rules(config_of([per_user(10, "10s")]), 0),
    :verdict("g1", spending(10), :allow("u", 0), 0),
    :reloaded(config_of([per_user(11, "10s")]), 500),
    :verdict("g2", spending(2), :refuse("u", 1, 455), 500),
  ])
}
