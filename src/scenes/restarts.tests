// What a start with `--data` finds, after a stop, a crash or damage.
import tasks
import server/scenarios {
  checkpoint, close, kill, power_loss, read_file_bytes, remove_file, send_sigterm, start,
  udp_listen_at, wait, write_file,
}
import ../main {
  advised_wait, ask, ask_timed, connect_callers, one_kept, reload, saving, try_to_start,
  with_server,
}
import ../rule_files { TestRule, file_of, plan, scheduled }

with scenarios

const journal_files: [Str] = ["saved/journal.0", "saved/journal.1"]

fn edit_file(path: Str, change: fn(edit List<u8>)) {
  var contents = read_file_bytes(path) else panic("no {path}")
  change(edit contents)
  write_file(path, contents)
}

type Damage = flipped_bit | emptied | removed | cut_in_half

fn Damage.apply(self, path: Str) {
  match self {
    :flipped_bit => edit_file(path, (edit contents) => {
      if contents.find_bytes("last-id") is some(at) { contents[at] ^= 1 }
    })
    :emptied => write_file(path, "")
    :removed => remove_file(path)
    :cut_in_half => edit_file(
      path,
      (edit contents) => contents.truncate((contents.find_bytes("last-id") else 0) / 2),
    )
  }
}

test "spending, verdicts and counts outlive a kill, a reload and a start with other rules" {
  with_server(file_of([plan(100)]), saving, () => {
    allowed = "allow a1 budget=plan left=20 wait_ms=0\n"
    expect ask("check a1 ann red x 80") == allowed
    (refusal, refused_at) = ask_timed("check a2 ann red x 30")
    expect refusal.starts_with("refuse a2 budget=plan left=20 ")
    expect "{Moment.epoch() + refused_at + advised_wait(refusal)}".starts_with(
      "2027-04-01T00:00:00"
    )
    if each(true, false) { kill() } else { power_loss() }
    start([])
    expect ask("check a1 ann red x 80") == allowed and ask("check a2 ann red x 30") == refusal
    expect ask("check a1 bob red x 1") == "error a1 id_in_use\n"
    expect ask("check a3 ann red x 0") == "allow a3 budget=plan left=20 wait_ms=0\n"
    expect ask("stats s1 plan") == "counts s1 checked=3 over=1 over_but_allowed=0 untracked=0\n"

    expect reload(file_of([plan(50)])) == one_kept
    expect ask("check b1 ann red x 0") == "allow b1 budget=plan left=0 wait_ms=0\n"
    expect ask("check b2 bob blue x 1") == "allow b2 budget=plan left=49 wait_ms=0\n"
    since = checkpoint()
    send_sigterm()
    write_file("rules.json", file_of([plan(200)]))
    start([])
    expect ask("check b3 ann red x 0") == "allow b3 budget=plan left=120 wait_ms=0\n"
    expect ask("check b4 bob blue x 0") == "allow b4 budget=plan left=199 wait_ms=0\n"
    expect ask("check a2 ann red x 30") == refusal
    expect since.exit_codes() == [0] and since.output() == "listening on 127.0.0.1:8090\n"

    second =
      try_to_start(["--listen", "127.0.0.1:8091", "--rules", "rules.json", "--data", "saved"])
    expect second.exit_code == 1 and second.stderr.contains("another process is using")
    expect reload("\{") == "" and since.was_logged("verdicts: rules.json: ")
    expect ask("check c1 ann red x 20") == "allow c1 budget=plan left=100 wait_ms=0\n"
    expect reload(file_of([TestRule { ..plan(200), per: "user" }]))
      == "reloaded: 0 kept, 1 added, 1 removed\n"
    expect ask("check c2 ann red x 0") == "allow c2 budget=plan left=200 wait_ms=0\n"
    expect ask("stats s2 plan") == "counts s2 checked=1 over=0 over_but_allowed=0 untracked=0\n"
  })
}

test "a server that can't listen leaves the saved rules as they were" {
  with_server(file_of([plan(100)]), saving, () => {
    expect ask("check a1 ann red x 80") == "allow a1 budget=plan left=20 wait_ms=0\n"
    send_sigterm()
    udp_listen_at("squatter", 8090)
    write_file("rules.json", file_of([], retry_window: none))
    expect try_to_start(saving).exit_code == 1
    close("squatter")
    write_file("rules.json", file_of([plan(100)]))
    start([])
    expect ask("check a2 ann red x 0") == "allow a2 budget=plan left=20 wait_ms=0\n"
  })
}

test "a trial rule's counts and owners outlive a start that enforces it" {
  enforced = TestRule { ..scheduled("try", "user", 5, "month"), max_owners: 1 }
  with_server(file_of([TestRule { ..enforced, trial: true }]), saving, () => {
    expect ask("check d1 ann t x 4") == "allow d1 budget=- left=- wait_ms=0\n"
    expect ask("check d2 bob t x 4") == "allow d2 budget=- left=- wait_ms=0\n"
    expect ask("check d3 ann t x 2") == "allow d3 budget=- left=- wait_ms=0\n"
    if each(true, false) { send_sigterm() } else { kill() }
    write_file("rules.json", file_of([enforced]))
    start([])
    expect ask("stats s1 try") == "counts s1 checked=3 over=1 over_but_allowed=1 untracked=1\n"
    expect ask("check d4 ann t x 0") == "allow d4 budget=try left=1 wait_ms=0\n"
    expect ask("check d5 bob t x 1") == "error d5 busy\n"
    expect ask("check d6 bob t x 0") == "allow d6 budget=try left=5 wait_ms=0\n"
  })
}

test "whatever fails, each request is charged once to all of its budgets, and keeps its verdict" {
  // `plan` and `all` always lose the same amount, unless a request is charged to only one.
  file = file_of([plan(100), scheduled("all", "global", 101, "month")], retry_window: "1h")
  with_server(file, saving, () => {
    connect_callers(3)
    earlier = ask("check e ann red x 10")
    first_tries = simulate(() => {
      replies = tasks.map_index(3, i => ask("check r{i} ann red x 1", from: "app-{i}"))
      send_sigterm()
      replies
    })

    // What was replayed has to be on the disk too, before it's shown to anyone.
    start([])
    retries = List.filled_by(3, i => ask("check r{i} ann red x 1"))
    power_loss()
    start([])
    for i in 0..3 {
      expect first_tries[i] == "" or first_tries[i] == retries[i]
      expect ask("check r{i} ann red x 1") == retries[i]
    }

    expect ask("check e ann red x 10") == earlier
    expect ask("check h1 ann red x 0") == "allow h1 budget=plan left=87 wait_ms=0\n"
    expect ask("check h2 bob blue x 0") == "allow h2 budget=all left=88 wait_ms=0\n"
  })
}

test "whatever fails, a reload that was announced is saved" {
  with_server(file_of([plan(100)]), saving, () => {
    _ = ask("check r1 ann red x 80")
    printed = simulate(() => reload(file_of([TestRule { ..plan(100), name: "other" }])))
    power_loss()
    write_file("rules.json", file_of([plan(100)]))
    start([])

    // If the reload was saved, then `plan` was removed, and is now added again.
    reply = ask("check r2 ann red x 0")
    expect reply == "allow r2 budget=plan left=100 wait_ms=0\n"
      or printed == "" and reply == "allow r2 budget=plan left=20 wait_ms=0\n"
  })
}

test "a last write that was cut short isn't damage" {
  with_server(file_of([plan(100)]), saving, () => {
    _ = ask("check r1 ann red x 80")
    _ = ask("check last-id ann red x 5")
    kill()
    for path in journal_files {
      edit_file(path, (edit contents) => {
        if contents.find_bytes("last-id") is some(at) { contents.truncate(at) }
      })
    }

    start([])
    expect ask("check r2 ann red x 0") == "allow r2 budget=plan left=20 wait_ms=0\n"
  })
}

test "the server doesn't start over damaged data, however often it's asked to" {
  with_server(file_of([plan(100)]), saving, () => {
    _ = ask("check last-id ann red x 80")
    damage = each(Damage.all)

    // Until the log has noted that its last write was whole, which takes some milliseconds, damage
    // there looks like a write that was cut short. After a kill, so does a log that has lost its
    // end.
    wait(1s)
    if damage != :cut_in_half and each(true, false) { kill() } else { send_sigterm() }
    for path in journal_files { damage.apply(path) }
    for _ in 0..2 {
      result = try_to_start(saving)
      expect result.exit_code == 1 and result.stderr.contains("verdicts: saved: the journal")
    }
  })
}
