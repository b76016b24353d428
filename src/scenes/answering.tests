// What callers are told, alone and many at once.
import tasks
import server/scenarios { wait }
import ../main {
  advised_wait, ask, ask_timed, connect_callers, exports, searches, two_rules, with_server,
}
import ../rule_files { file_of, plan }

with scenarios

test "a user spends a budget, and is allowed again after the advised wait" {
  with_server(two_rules, () => {
    expect ask("check r1 ann red search 10") == "allow r1 budget=user left=0 wait_ms=0\n"
    refusal = ask("check r2 ann red search 2")
    expect refusal.starts_with("refuse r2 budget=user left=0 ")
    expect ask("check r3 bob red search 1") == "allow r3 budget=user left=9 wait_ms=0\n"
    wait(advised_wait(refusal))
    expect ask("check r4 ann red search 2") == "allow r4 budget=user left=0 wait_ms=0\n"
  })
}

test "a daily budget comes back at midnight in UTC" {
  with_server(two_rules, () => {
    _ = ask("check r1 ann red export 7")
    (refusal, refused_at) = ask_timed("check r2 bob red export 1")
    expect (refused_at + advised_wait(refusal)).ms() % 86_400_000 < 10  // The trip takes a few ms.
    wait(advised_wait(refusal))
    expect ask("check r3 bob red export 1") == "allow r3 budget=exports left=6 wait_ms=0\n"
  })
}

test "a cost above the limit is refused for good" {
  with_server(two_rules, () => {
    expect ask("check r1 ann red search 11") == "refuse r1 budget=user left=10 wait_ms=never\n"
  })
}

test "an action that no rule covers is allowed" {
  with_server(two_rules, () => {
    expect ask("check r1 ann red read 999") == "allow r1 budget=- left=- wait_ms=0\n"
  })
}

test "a bad request gets an error, and anything else gets no reply" {
  with_server(two_rules, () => {
    expect ask("check r1 ann red search lots") == "error r1 bad_request\n"
    expect ask("error r1 bad_request\n") == ""
    expect ask("check r2 ann red search 1{" ".repeat(3000)}") == ""
    expect ask("check r3 ann red search 1") == "allow r3 budget=user left=9 wait_ms=0\n"
  })
}

test "spacing makes no difference to a request, up to a datagram of 2,048 bytes" {
  with_server(file_of([plan(100)]), () => {
    first = "allow b1 budget=plan left=93 wait_ms=0\n"
    expect ask("check b1 ann red x 7") == first
    expect ask("check  b1\tann red x 007\r\n") == first
    expect ask("check b2 ann red x 1".pad_end(2048)) == "allow b2 budget=plan left=92 wait_ms=0\n"
    expect ask("check b3 ann red x 1".pad_end(2049)) == ""
    expect ask("check b4 ann red x 0") == "allow b4 budget=plan left=92 wait_ms=0\n"
  })
}

test "twenty servers that ask at once get no more than the budget between them" {
  with_server(two_rules, () => {
    connect_callers(20)
    replies = simulate(only: [], () => {
      tasks.map_index(20, i => ask("check r{i} user-{i} red export 1", from: "app-{i}"))
    })

    expect replies.count(reply => reply.starts_with("allow")) == 7
    expect replies.count(reply => reply.starts_with("refuse")) == 13
  })
}

test "users who ask at the same time as a runaway caller are all allowed" {
  with_server(file_of([searches, exports], max_remembered: 5), () => {
    connect_callers(20)

    // Every fourth request fits its budget, and the rest never could.
    replies = simulate(only: [], () => {
      tasks.map_index(20, i => {
        request = if i % 4 == 3 { "user-{i} red search 1" } else { "bot red search 11" }
        ask("check r{i} {request}", from: "app-{i}")
      })
    })

    for i in 3..20 by 4 {
      expect replies[i] == "allow r{i} budget=user left=9 wait_ms=0\n"
    }

    expect replies.count(reply => reply.starts_with("refuse")) == 5
    expect replies.count(reply => reply.ends_with(" busy\n")) == 10
  })
}

test "copies of a request that arrive together, from different ports, are charged once" {
  with_server(two_rules, () => {
    connect_callers(4)
    replies = simulate(only: [], () => {
      tasks.map_index(4, i => ask("check r1 ann red export 2", from: "app-{i}"))
    })

    expect replies.all(reply => reply == "allow r1 budget=exports left=5 wait_ms=0\n")
    expect ask("check r2 ann red export 0") == "allow r2 budget=exports left=5 wait_ms=0\n"
  })
}
