// The server outlasts syncs that fail for under a second, and stops if saving fails for longer.
import tasks
import server/scenarios {
  checkpoint, kill, power_loss, reload_config, send_sigterm, set_disk_fault, start, wait,
}
import ../main { Millis, after, ask, connect_callers, ms, one_kept, reload, saving, with_server }
import ../rule_files { file_of, plan }

with scenarios

type Work =
  | answering
  | reloading
  | hourly_snapshot
  | stopping
  | first_start
  | start
  | start_after_kill

// After one change, this returns about half a second before the log's timer makes a snapshot.
fn wait_for_hourly_snapshot() {
  wait(1h, jumps: 1)
  wait(56s)
}

fn fail_syncs(length: Duration) {
  set_disk_fault(:error, optional: true)
  wait(length)
  set_disk_fault(:ok)
}

test "if saving fails, the server sends no verdict, says why and exits with 1" {
  with_server(file_of([plan(100)]), saving, () => {
    _ = ask("check r1 ann red x 80")
    since = checkpoint()
    set_disk_fault(each(:full, :error))
    if each(true, false) {
      expect ask("check r2 ann red x 1") == ""
    } else {
      expect reload(file_of([plan(100)])) == ""
    }

    wait(5s)
    expect since.exit_codes() == [1] and since.was_logged("verdicts: saved: saving failed")
    set_disk_fault(:ok)
    start([])
    expect ask("check r2 ann red x 1") == "allow r2 budget=plan left=19 wait_ms=0\n"
  })
}

test "a failed sync is tried again, whether the request or SIGHUP comes first" {
  with_server(file_of([plan(100)]), saving, () => {
    expect ask("check a ann red x 1") == "allow a budget=plan left=99 wait_ms=0\n"
    since = checkpoint()
    (request_at, sighup_at) = each((1ms, 11ms), (11ms, 1ms))
    (reply, _, _) = tasks.all(
      () => after(request_at, () => ask("check b ann red x 1")),
      () => after(sighup_at, () => reload_config([])),
      () => fail_syncs(20ms),
    )

    expect reply == "allow b budget=plan left=98 wait_ms=0\n"
    wait(2s)
    expect since.output() == one_kept and since.exit_codes() == []
    kill()
    start([])
    expect ask("check c ann red x 0") == "allow c budget=plan left=98 wait_ms=0\n"
  })
}

test "a request is saved once, though it comes just after any of a snapshot's syncs has failed" {
  with_server(file_of([plan(100)]), saving, () => {
    _ = ask("check a ann red x 1")
    wait_for_hourly_snapshot()
    since = checkpoint()
    set_disk_fault(:error_after(each(0..=3)))
    wait(550ms)
    expect since.was_logged("compaction failed")
    is_stopping = each(false, true)
    (reply, _, _) = tasks.all(
      () => ask("check b ann red x 1"),
      () => after(5ms, () => if is_stopping { send_sigterm() }),
      () => after(10ms, () => set_disk_fault(:ok)),
    )

    // A server that's stopping sends no more replies.
    allowed = "allow b budget=plan left=98 wait_ms=0\n"
    expect reply == if is_stopping { "" } else { allowed }
    expect since.exit_codes() == if is_stopping { [0] } else { [] }
    if not is_stopping { power_loss() }
    start([])
    expect ask("check c ann red x 0") == "allow c budget=plan left=98 wait_ms=0\n"
    expect ask("check b ann red x 1") == allowed
  })
}

test "syncs that fail for under a second never stop the server, whatever it's doing" (
  work: Work,
  work_at: Millis,
  requests_at: [Millis; 2],
  failing_at: Millis,
  failing_for: Millis,
) {
  set_time_limit(120s)
  file = file_of([plan(100)], retry_window: "2h")
  with_server(file, saving, autostart: work != :first_start, () => {
    connect_callers(2)
    if work != :first_start { _ = ask("check early bob blue x 1") }
    if work == :start { send_sigterm() }
    if work == :start_after_kill { kill() }
    if work == :hourly_snapshot { wait_for_hourly_snapshot() }
    since = checkpoint()
    (replies, _, _) = tasks.all(
      () => tasks.map_index(2, i => after(ms(requests_at[i]), () => {
        ask("check r{i} ann red x 1", from: "app-{i}", timeout: 3s)
      })),
      () => after(ms(work_at), () => match work {
        :answering | :hourly_snapshot => {}
        :reloading => reload_config([])
        :stopping => send_sigterm()
        :first_start | :start | :start_after_kill => start([])
      }),
      () => after(ms(failing_at), () => fail_syncs(ms(failing_for))),
    )

    wait(3s)
    expect since.exit_codes() == if work == :stopping { [0] } else { [] }
    expect since.output().contains(one_kept) == (work == :reloading)
    if work is :answering | :reloading | :hourly_snapshot { expect not replies.has("") }

    // What it answered was saved, once.
    if work != :stopping { power_loss() }
    start([])
    for i, reply in replies {
      again = ask("check r{i} ann red x 1")
      expect reply == "" or reply == again
    }

    expect ask("check z ann red x 0") == "allow z budget=plan left=98 wait_ms=0\n"
  })
}
