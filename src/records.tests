import codec

fn Service.records(self, now: Instant) -> List<Record> {
  @snapshot(SaveTime { at: now }).flat_map(chunk => decode_chunk(chunk) else panic("unreadable"))
}

test "only a new verdict has a record" {
  var service = Service.new(config_of([hourly]))
  recorded = other_traffic().map(each => service.answer_and_record(each.datagram, each.at))
  expect recorded.filter_map(each => each.record?.time()) == [10, 20, 30, 40, 50]
}

test "a snapshot leaves out what has expired, even if it hasn't been swept" {
  var service = Service.new(config_of([hourly]))
  _ = service.ask("check r1 ann red search 1", 0)
  expect [2000, 2001, 3_599_999, 3_600_000].map(now => service.records(now).size) == [4, 3, 3, 2]
}

test "a record that doesn't follow from the earlier ones isn't replayed" {
  var service = Service.new(config_of([hourly]))
  request = Request { user: "ann", team: "red", action: "search", cost: 1 }
  expect service.replay(:verdict("r1", request, :allow("hourly", 2), 0))
  expect not service.replay(
    each(
      :verdict("r1", request, :allow("hourly", 2), 0),
      :verdict("r2", request, :allow("hourly", 2), 0),
      :counts(1, Counts {}),
      :meter(1, "ann", service.limiter.ledgers[0].meter("ann")),
    )
  )
}

// The server wrote these under `hourly` before it had show_limits: a snapshot with r1 and r2, and
// then the record of r3.
const saved_before_show_limits: [Str] = [
  "c22f278397042f27f02e19d007a106df30fc58b9733299efe6d1f346686f75726c791a40420f00821a89eeeb",
  "c1cd56c00c9a03c08a3ee01a40420f14c27ae200844305f963d76f4cf100010200c383da0043616e6e82c804",
  "ab1c0100c20918427231831837134ad68b848a3e64dbf1df9bea43616e6e01437265644673656172636819d0",
  "07c2830646686f75726c7902c20918427232831837134ad68b848a3e64dbf1df9bea43616e6e034372656446",
  "73656172636819da07c3a23546686f75726c79021a76ee36",
  "c4d68b427233848a3e64dbf1df9bea43616e6e014372656446736561726368c2830646686f75726c7901181e",
]

test "what was saved before show_limits still opens, and its verdicts keep their replies" {
  var service = showing([])
  saved = codec.from_hex(saved_before_show_limits.join("")) else panic("not hex")
  for record in decode_chunk(saved) else panic("unreadable") { expect service.replay(record) }

  _ = service.reload(config_of([hourly], show_limits: true), 40)
  expect service.ask("check r1 ann red search 1", 40) == "allow r1 budget=hourly left=2 wait_ms=0"
  expect service.ask("check r2 ann red search 3", 40)
    == "refuse r2 budget=hourly left=2 wait_ms=3599990"
  expect service.ask("check r3 ann red search 1", 40) == "allow r3 budget=hourly left=1 wait_ms=0"
  expect service.ask("check r4 ann red search 1", 40)
    == "allow r4 budget=hourly left=0 wait_ms=0 limit=3 full_ms=3599960"
}

test "a large snapshot is split into chunks, and loses nothing" {
  var service = Service.new(config_of([hourly]))
  for i in 0..2000 { _ = service.ask("check r{i} user-{i} red search 1", 0) }
  expect service.snapshot(SaveTime { at: 0 }).size > 2 and service.records(0).size == 4002
}
