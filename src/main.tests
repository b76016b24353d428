// These tests run the real main on a simulated network and clock.
import tasks
import server/scenarios {
  CommandResult, becomes_true, checkpoint, kill, move_clock, power_loss, read_file_bytes,
  reload_config, remove_file, send_sigterm, set_disk_fault, start, udp_connect_to, wait,
  write_bytes, write_file,
}
import ./rule_files { TestRule, file_of, per_user, plan, scheduled, steady }

with scenarios

pub const in_memory: [Str] = ["--listen", "127.0.0.1:8090", "--rules", "rules.json"]
pub const saving: [Str] = ["--listen", "127.0.0.1:8090", "--rules", "rules.json", "--data", "saved"]

pub const searches = TestRule { ..steady("user", "user", 10, "10s"), actions: ["search"] }
pub const exports = TestRule { ..scheduled("exports", "team", 7, "day"), actions: ["export"] }
pub const two_rules = file_of([searches, exports], retry_window: none)

// Starts a server on this file of rules, and connects the caller that `ask` uses by default.
pub fn with_server(file: Str, arguments: [Str] = in_memory, autostart: Bool = true, scene: fn()) {
  scenarios.run(main, autostart, settings: arguments, files: [("rules.json", file)], () => {
    udp_connect_to("app", 8090)
    scene()
  })
}

// Runs a server that's expected to exit by itself.
pub fn try_to_start(arguments: [Str]) -> CommandResult {
  scenarios.run_command(arguments.join(" "))
}

// Connects the callers "app-0", "app-1" and so on, which each have a port of their own.
pub fn connect_callers(count: Int) {
  for i in 0..count { udp_connect_to("app-{i}", 8090) }
}

// Sends a datagram and returns the reply, or "" if there's none in time.
pub fn ask(text: Str, from: Str = "app", timeout: Duration = 1s) -> Text {
  write_bytes(from, text, timeout).bytes().utf8_lossy()
}

pub fn advised_wait(reply: Str) -> Duration {
  (_, digits) = reply.trim().cut_last('=')
  Duration.from_ms(digits?.to_int() else panic("no wait in {reply}"))
}

// Returns a request's reply, and the machine's date at which it was sent.
pub fn ask_timed(text: Str) -> (Text, Duration) {
  sent_at = Duration.from_ms(checkpoint().at)
  (ask(text), sent_at)
}

// Writes the rules, sends SIGHUP, and returns what the server then prints.
pub fn reload(file: Str) -> Text {
  since = checkpoint()
  reload_config([("rules.json", file)])
  wait(10ms)
  since.output()
}

pub const one_kept = "reloaded: 1 kept, 0 added, 0 removed\n"

// Runs `action` in its own time, beside others in a `tasks.all`.
pub fn after<T>(delay: Duration, action: fn() -> T) -> T {
  wait(delay)
  action()
}

pub type Millis = Int where 0 <= it <= 900

pub fn ms(count: Millis) -> Duration { Duration.from_ms(count) }

// After one change, this returns about half a second before the log's timer makes a snapshot.
pub fn wait_for_hourly_snapshot() {
  wait(1h, jumps: 1)
  wait(56s)
}

test "SIGTERM stops the server at once" {
  with_server(two_rules, () => {
    since = checkpoint()
    send_sigterm()
    expect since.exit_codes() == [0] and checkpoint().at - since.at < 1000
  })
}

test "the server doesn't start with a bad or missing file of rules" {
  with_server("[]", autostart: false, () => {
    if each(false, true) { remove_file("rules.json") }
    result = try_to_start(in_memory)
    expect result.exit_code == 2 and result.stderr.contains("rules.json")
  })
}

test "a mistake in the rules is reported in plain text, which says where it is" {
  (wrong, message) = each(
    (TestRule { ..exports, limit: -7 }, `"rules[1].limit": must be 0 to 1000000000000`),
    (TestRule { ..exports, name: "user" }, "two rules are named user"),
  )
  with_server(file_of([searches, wrong]), autostart: false, () => {
    expect try_to_start(in_memory).stderr == "verdicts: rules.json: {message}\n"
  })
}

test "spending, verdicts and counts outlive a kill, a reload and a start with other rules" {
  with_server(file_of([plan(100)]), saving, () => {
    allowed = "allow a1 budget=plan left=20 wait_ms=0\n"
    expect ask("check a1 ann red x 80") == allowed
    (refusal, refused_at) = ask_timed("check a2 ann red x 30")
    expect refusal.starts_with("refuse a2 budget=plan left=20 ")
    expect "{Moment.epoch() + refused_at + advised_wait(refusal)}".starts_with(
      "2027-04-01T00:00:00"
    )
    if each(true, false) { kill() } else { power_loss() }
    start([])
    expect ask("check a1 ann red x 80") == allowed and ask("check a2 ann red x 30") == refusal
    expect ask("check a1 bob red x 1") == "error a1 id_in_use\n"
    expect ask("check a3 ann red x 0") == "allow a3 budget=plan left=20 wait_ms=0\n"
    expect ask("stats s1 plan") == "counts s1 checked=3 over=1 over_but_allowed=0 untracked=0\n"

    expect reload(file_of([plan(50)])) == one_kept
    expect ask("check b1 ann red x 0") == "allow b1 budget=plan left=0 wait_ms=0\n"
    expect ask("check b2 bob blue x 1") == "allow b2 budget=plan left=49 wait_ms=0\n"
    since = checkpoint()
    send_sigterm()
    write_file("rules.json", file_of([plan(200)]))
    start([])
    expect ask("check b3 ann red x 0") == "allow b3 budget=plan left=120 wait_ms=0\n"
    expect ask("check b4 bob blue x 0") == "allow b4 budget=plan left=199 wait_ms=0\n"
    expect ask("check a2 ann red x 30") == refusal
    expect since.exit_codes() == [0] and since.output() == "listening on 127.0.0.1:8090\n"

    second =
      try_to_start(["--listen", "127.0.0.1:8091", "--rules", "rules.json", "--data", "saved"])
    expect second.exit_code == 1 and second.stderr.contains("another process is using")
    expect reload("\{") == "" and since.was_logged("verdicts: rules.json: ")
    expect ask("check c1 ann red x 20") == "allow c1 budget=plan left=100 wait_ms=0\n"
    expect reload(file_of([TestRule { ..plan(200), per: "user" }]))
      == "reloaded: 0 kept, 1 added, 1 removed\n"
    expect ask("check c2 ann red x 0") == "allow c2 budget=plan left=200 wait_ms=0\n"
    expect ask("stats s2 plan") == "counts s2 checked=1 over=0 over_but_allowed=0 untracked=0\n"
  })
}

test "the server doesn't start if show_limits is neither true nor false" {
  file = `{"show_limits": "yes", "rules": []}`
  with_server(file, autostart: false, () => {
    result = try_to_start(in_memory)
    expect result.exit_code == 2 and result.stderr.contains("show_limits")
  })
}

test "whatever fails, each request is charged once to all of its budgets, and keeps its verdict" {
  // `plan` and `all` always lose the same amount, unless a request is charged to only one.
  file = file_of([plan(100), scheduled("all", "global", 101, "month")], retry_window: "1h")
  with_server(file, saving, () => {
    connect_callers(3)
    earlier = ask("check e ann red x 10")
    first_tries = simulate(() => {
      replies = tasks.map_index(3, i => ask("check r{i} ann red x 1", from: "app-{i}"))
      send_sigterm()
      replies
    })

    // What was replayed has to be on the disk too, before it's shown to anyone.
    start([])
    retries = List.filled_by(3, i => ask("check r{i} ann red x 1"))
    power_loss()
    start([])
    for i in 0..3 {
      expect first_tries[i] == "" or first_tries[i] == retries[i]
      expect ask("check r{i} ann red x 1") == retries[i]
    }

    expect ask("check e ann red x 10") == earlier
    expect ask("check h1 ann red x 0") == "allow h1 budget=plan left=87 wait_ms=0\n"
    expect ask("check h2 bob blue x 0") == "allow h2 budget=all left=88 wait_ms=0\n"
  })
}

test "whatever fails, a reload that was announced is saved" {
  with_server(file_of([plan(100)]), saving, () => {
    _ = ask("check r1 ann red x 80")
    printed = simulate(() => reload(file_of([TestRule { ..plan(100), name: "other" }])))
    power_loss()
    write_file("rules.json", file_of([plan(100)]))
    start([])

    // If the reload was saved, then `plan` was removed, and is now added again.
    reply = ask("check r2 ann red x 0")
    expect reply == "allow r2 budget=plan left=100 wait_ms=0\n"
      or printed == "" and reply == "allow r2 budget=plan left=20 wait_ms=0\n"
  })
}

test "if saving fails, the server sends no verdict, says why and exits with 1" {
  with_server(file_of([plan(100)]), saving, () => {
    _ = ask("check r1 ann red x 80")
    since = checkpoint()
    set_disk_fault(each(:full, :error))
    if each(true, false) {
      expect ask("check r2 ann red x 1") == ""
    } else {
      expect reload(file_of([plan(100)])) == ""
    }

    wait(5s)
    expect since.exit_codes() == [1] and since.was_logged("verdicts: saved: saving failed")
    set_disk_fault(:ok)
    start([])
    expect ask("check r2 ann red x 1") == "allow r2 budget=plan left=19 wait_ms=0\n"
  })
}

const journal_files: [Str] = ["saved/journal.0", "saved/journal.1"]

fn edit_file(path: Str, change: fn(edit List<u8>)) {
  var contents = read_file_bytes(path) else panic("no {path}")
  change(edit contents)
  write_file(path, contents)
}

type Damage = flipped_bit | emptied | removed | cut_in_half

fn Damage.apply(self, path: Str) {
  match self {
    :flipped_bit => edit_file(path, (edit contents) => {
      if contents.find_bytes("last-id") is some(at) { contents[at] ^= 1 }
    })
    :emptied => write_file(path, "")
    :removed => remove_file(path)
    :cut_in_half => edit_file(
      path,
      (edit contents) => contents.truncate((contents.find_bytes("last-id") else 0) / 2),
    )
  }
}

test "the server doesn't start over damaged data, however often it's asked to" {
  with_server(file_of([plan(100)]), saving, () => {
    _ = ask("check last-id ann red x 80")
    damage = each(Damage.all)

    // Until the log has noted that its last write was whole, which takes some milliseconds, damage
    // there looks like a write that was cut short. After a kill, so does a log that has lost its
    // end.
    wait(1s)
    if damage != :cut_in_half and each(true, false) { kill() } else { send_sigterm() }
    for path in journal_files { damage.apply(path) }
    for _ in 0..2 {
      result = try_to_start(saving)
      expect result.exit_code == 1 and result.stderr.contains("verdicts: saved: the journal")
    }
  })
}

test "a last write that was cut short isn't damage" {
  with_server(file_of([plan(100)]), saving, () => {
    _ = ask("check r1 ann red x 80")
    _ = ask("check last-id ann red x 5")
    kill()
    for path in journal_files {
      edit_file(path, (edit contents) => {
        if contents.find_bytes("last-id") is some(at) { contents.truncate(at) }
      })
    }

    start([])
    expect ask("check r2 ann red x 0") == "allow r2 budget=plan left=20 wait_ms=0\n"
  })
}

test "a folder that can't be used is reported" {
  with_server(two_rules, autostart: false, () => {
    write_file("saved", "a file")
    result = try_to_start(saving)
    expect result.exit_code == 1 and result.stderr.starts_with("verdicts: saved: ")
  })
}

fn fail_syncs(length: Duration) {
  set_disk_fault(:error, optional: true)
  wait(length)
  set_disk_fault(:ok)
}

test "a failed sync is tried again, whether the request or SIGHUP comes first" {
  with_server(file_of([plan(100)]), saving, () => {
    expect ask("check a ann red x 1") == "allow a budget=plan left=99 wait_ms=0\n"
    since = checkpoint()
    (request_at, sighup_at) = each((1ms, 11ms), (11ms, 1ms))
    (reply, _, _) = tasks.all(
      () => after(request_at, () => ask("check b ann red x 1")),
      () => after(sighup_at, () => reload_config([])),
      () => fail_syncs(20ms),
    )

    expect reply == "allow b budget=plan left=98 wait_ms=0\n"
    wait(2s)
    expect since.output() == one_kept and since.exit_codes() == []
    kill()
    start([])
    expect ask("check c ann red x 0") == "allow c budget=plan left=98 wait_ms=0\n"
  })
}

type Work =
  | answering
  | reloading
  | hourly_snapshot
  | stopping
  | first_start
  | start
  | start_after_kill

test "syncs that fail for under a second never stop the server, whatever it's doing" (
  work: Work,
  work_at: Millis,
  requests_at: [Millis; 2],
  failing_at: Millis,
  failing_for: Millis,
) {
  set_time_limit(120s)
  file = file_of([plan(100)], retry_window: "2h")
  with_server(file, saving, autostart: work != :first_start, () => {
    connect_callers(2)
    if work != :first_start { _ = ask("check early bob blue x 1") }
    if work == :start { send_sigterm() }
    if work == :start_after_kill { kill() }
    if work == :hourly_snapshot { wait_for_hourly_snapshot() }
    since = checkpoint()
    (replies, _, _) = tasks.all(
      () => tasks.map_index(2, i => after(ms(requests_at[i]), () => {
        ask("check r{i} ann red x 1", from: "app-{i}", timeout: 3s)
      })),
      () => after(ms(work_at), () => match work {
        :answering | :hourly_snapshot => {}
        :reloading => reload_config([])
        :stopping => send_sigterm()
        :first_start | :start | :start_after_kill => start([])
      }),
      () => after(ms(failing_at), () => fail_syncs(ms(failing_for))),
    )

    wait(3s)
    expect since.exit_codes() == if work == :stopping { [0] } else { [] }
    expect since.output().contains(one_kept) == (work == :reloading)
    if work is :answering | :reloading | :hourly_snapshot { expect not replies.has("") }

    // What it answered was saved, once.
    if work != :stopping { power_loss() }
    start([])
    for i, reply in replies {
      again = ask("check r{i} ann red x 1")
      expect reply == "" or reply == again
    }

    expect ask("check z ann red x 0") == "allow z budget=plan left=98 wait_ms=0\n"
  })
}

test "a request is saved once, though it comes just after any of a snapshot's syncs has failed" {
  with_server(file_of([plan(100)]), saving, () => {
    _ = ask("check a ann red x 1")
    wait_for_hourly_snapshot()
    since = checkpoint()
    set_disk_fault(:error_after(each(0..=3)))
    wait(550ms)
    expect since.was_logged("compaction failed")
    is_stopping = each(false, true)
    (reply, _, _) = tasks.all(
      () => ask("check b ann red x 1"),
      () => after(5ms, () => if is_stopping { send_sigterm() }),
      () => after(10ms, () => set_disk_fault(:ok)),
    )

    // A server that's stopping sends no more replies.
    allowed = "allow b budget=plan left=98 wait_ms=0\n"
    expect reply == if is_stopping { "" } else { allowed }
    expect since.exit_codes() == if is_stopping { [0] } else { [] }
    if not is_stopping { power_loss() }
    start([])
    expect ask("check c ann red x 0") == "allow c budget=plan left=98 wait_ms=0\n"
    expect ask("check b ann red x 1") == allowed
  })
}
