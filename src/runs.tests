// Gives each proof in runs.stet a run that it is about, so that none holds by saying nothing.

test "the proof about retransmissions covers a run with every kind of datagram" {
  var service = Service.new(config_of([hourly]))
  first = arrival("check r1 ann red search {each(2, 4)}", 0)
  expect retransmission_is_free(edit service, first, other_traffic(), 2000) == true
}

test "the proof about waits covers a run with every kind of datagram" {
  var service = Service.new(config_of([hourly]))
  _ = service.ask("check r1 ann red search 2", 0)
  cost = each(2, 4)
  first = arrival("check r2 ann red search {cost}", 0)
  retry = arrival("check r3 ann red search {cost}", each(3_599_999, 3_600_000))
  expect wait_is_exact(edit service, first, other_traffic(), retry) == true
}

test "the proof about full_ms covers a run with every kind of datagram" {
  var service = showing([hourly])
  _ = service.ask("check r1 ann red search 2", 0)
  first = arrival("check r2 ann red search {each(1, 2, 4)}", 0)
  expect full_ms_is_exact(edit service, first, other_traffic(), each(3_599_999, 3_600_000)) == true
}

test "the proof about overspending adds up what each owner was newly allowed" {
  var service = Service.new(config_of([hourly]))
  (owner, spent) = each(("ann", 2), ("bob", 3), ("cat", 0))
  expect nobody_overspends(edit service, 0, owner, 0, other_traffic(), 100) == spent
}

test "the proof about kinds counts the new verdicts that are still in their windows" {
  (at, allowed, refused) = each((100, 3, 2), (2010, 3, 2), (2011, 2, 2), (2031, 1, 1), (2051, 0, 0))
  last = arrival("check c1 cat red search {each(1, 4)}", at)
  expect kinds_are_counted_apart(config_of([hourly]), other_traffic(), last)
    == Tally { allowed, refused }
}
