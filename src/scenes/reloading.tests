// What SIGHUP changes, and what it leaves alone.
import tasks
import server/scenarios { checkpoint, kill, reload_config, remove_file, start, wait, write_file }
import ../main {
  advised_wait, ask, ask_timed, connect_callers, exports, one_kept, reload, saving, searches,
  two_rules, with_server,
}
import ../rule_files { TestRule, file_of, per_user, plan, scheduled }

with scenarios

test "SIGHUP enforces a trial rule and lowers its limit, and what was used stays used" {
  with_server(file_of([TestRule { ..per_user(10, "10h"), trial: true }]), () => {
    (allowed, spent_at) = ask_timed("check d1 ann t x 8")
    expect allowed == "allow d1 budget=- left=- wait_ms=0\n"
    expect reload(file_of([per_user(10, "10h")])) == one_kept
    (refusal, refused_at) = ask_timed("check d2 ann t x 3")
    expect refusal.starts_with("refuse d2 budget=u left=2 ")
    expect advised_wait(refusal) == 1h - (refused_at - spent_at)

    expect reload(file_of([per_user(4, "4s")])) == one_kept
    empty = ask("check d3 ann t x 1")
    expect empty.starts_with("refuse d3 budget=u left=0 ") and advised_wait(empty) <= 1s
    wait(advised_wait(empty))
    expect ask("check d4 ann t x 1") == "allow d4 budget=u left=0 wait_ms=0\n"
  })
}

test "SIGHUP turns show_limits on and off, and a limit of 0 is full whatever was used" {
  with_server(file_of([plan(100)]), () => {
    expect ask("check f1 ann red x 80") == "allow f1 budget=plan left=20 wait_ms=0\n"
    expect reload(file_of([plan(50)], show_limits: true)) == one_kept
    (reply, asked_at) = ask_timed("check f2 ann red x 0")
    full_ms = reply.trim().strip_prefix("allow f2 budget=plan left=0 wait_ms=0 limit=50 full_ms=")
    full_at = Moment.epoch() + asked_at + Duration.from_ms(full_ms?.to_int() else panic("{reply}"))
    expect "{full_at}".starts_with("2027-04-01T00:00:00.00")  // The trip takes a few ms.

    expect reload(file_of([plan(0)], show_limits: true)) == one_kept
    expect ask("check f3 ann red x 0")
      == "allow f3 budget=plan left=0 wait_ms=0 limit=0 full_ms=0\n"
    expect reload(file_of([plan(200)], show_limits: false)) == one_kept
    expect ask("check f4 ann red x 0") == "allow f4 budget=plan left=120 wait_ms=0\n"
  })
}

test "a budget refills while its limit keeps changing, and a restart agrees" {
  with_server(file_of([per_user(10, "2s")]), saving, () => {
    expect ask("check h1 ann t x 10") == "allow h1 budget=u left=0 wait_ms=0\n"
    for i in 1..=30 {
      expect reload(file_of([per_user(10 + i % 2, "2s")])) == one_kept

      // The restart has to work out this exact wait again.
      if i == 1 { expect ask("check w ann t x 11").starts_with("refuse w ") }
      wait(90ms)
    }

    if each(false, true) {
      kill()
      start([])
    }

    expect ask("check h2 ann t x 0") == "allow h2 budget=u left=10 wait_ms=0\n"
  })
}

test "rules that swap places keep their budgets, and a tie then goes the other way" {
  p = scheduled("p", "user", 5, "month")
  q = scheduled("q", "team", 5, "month")
  with_server(file_of([p, q]), saving, () => {
    first = "allow c1 budget=p left=4 wait_ms=0\n"
    expect ask("check c1 ann red x 1") == first
    expect reload(file_of([q, p])) == "reloaded: 2 kept, 0 added, 0 removed\n"
    expect ask("check c2 ann red x 1") == "allow c2 budget=q left=3 wait_ms=0\n"
    expect ask("check c3 ann red x 6") == "refuse c3 budget=q left=3 wait_ms=never\n"
    expect ask("check c4 bob red x 1") == "allow c4 budget=q left=2 wait_ms=0\n"
    kill()
    start([])
    expect ask("check c1 ann red x 1") == first
    expect ask("check c5 ann blue x 0") == "allow c5 budget=p left=3 wait_ms=0\n"
  })
}

test "a bad file of rules is reported at SIGHUP, and changes nothing" {
  with_server(two_rules, () => {
    _ = ask("check r1 ann red export 3")
    since = checkpoint()
    same_names = file_of([searches, TestRule { ..exports, name: "user" }])
    expect reload(each("\{", "", same_names)) == ""
    expect since.was_logged("verdicts: rules.json: ")
    expect ask("check r2 ann red export 3") == "allow r2 budget=exports left=1 wait_ms=0\n"
    renamed = file_of([searches, TestRule { ..exports, name: "mail" }])
    expect reload(renamed) == "reloaded: 1 kept, 1 added, 1 removed\n"
  })
}

test "a missing file of rules is reported at SIGHUP, and changes nothing" {
  with_server(two_rules, () => {
    since = checkpoint()
    remove_file("rules.json")
    reload_config([])
    expect ask("check r1 ann red export 3") == "allow r1 budget=exports left=4 wait_ms=0\n"
    expect since.was_logged("no such file") and since.output() == ""
  })
}

test "callers who ask during a reload are all answered, by the old rules or by the new" {
  with_server(two_rules, () => {
    connect_callers(6)
    raised = file_of([searches, TestRule { ..exports, limit: 100 }])
    (replies, _) = simulate(
      only: [],
      () => tasks.all(
        () => tasks.map_index(6, i => ask("check r{i} ann red export 1", from: "app-{i}")),
        () => reload_config([("rules.json", raised)]),
      ),
    )

    expect replies.all(reply => reply.starts_with("allow"))
    expect ask("check r9 ann red export 0") == "allow r9 budget=exports left=94 wait_ms=0\n"
  })
}

test "a reload forgets no verdict, and each keeps the window that it was given with" {
  with_server(file_of([plan(100)], retry_window: "1m", max_remembered: 3), saving, () => {
    first = "allow g1 budget=plan left=99 wait_ms=0\n"
    expect ask("check g1 ann red x 1") == first
    expect ask("check g2 ann red x 1") == "allow g2 budget=plan left=98 wait_ms=0\n"
    expect reload(file_of([plan(100)], retry_window: "1s", max_remembered: 1)) == one_kept
    expect ask("check g3 ann red x 1") == "error g3 busy\n"
    expect reload(file_of([plan(100)], retry_window: "1s", max_remembered: 3)) == one_kept
    expect ask("check g3 ann red x 1") == "allow g3 budget=plan left=97 wait_ms=0\n"
    expect ask("check g4 ann red x 1") == "error g4 busy\n"
    if each(false, true) { start([]) }
    wait(1100ms)
    expect ask("check g1 ann red x 1") == first
    expect ask("check g4 ann red x 1") == "allow g4 budget=plan left=96 wait_ms=0\n"
  })
}

test "a retransmission keeps its first reply when show_limits changes, and through restarts" {
  was_on = each(true, false)
  with_server(file_of([plan(100)], show_limits: was_on), saving, () => {
    requests: List<Text> = ["check r1 ann red x 80", "check r2 ann red x 30"]
    replies = requests.map(request => ask(request))
    expect replies.all(reply => reply.contains(" limit=100 full_ms=") == was_on)

    changed = file_of([plan(90)], show_limits: not was_on)
    if each(true, false) {
      expect reload(changed) == one_kept
      expect requests.map(request => ask(request)) == replies
    } else {
      write_file("rules.json", changed)
    }

    // The first start replays the log, and the second reads a snapshot.
    for i in 0..2 {
      kill()
      start([])
      expect requests.map(request => ask(request)) == replies
      expect ask("check n{i} ann red x 1").contains(" limit=90 full_ms=") == not was_on
    }
  })
}
