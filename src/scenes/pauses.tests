// Retry windows stop during a reload's pause, and during no other.
import tasks
import server/scenarios {
  becomes_true, checkpoint, kill, reload_config, send_sigterm, set_disk_fault, start,
  udp_connect_to, wait, write_file,
}
import ../main { Millis, after, ask, ask_timed, in_memory, ms, one_kept, saving, with_server }
import ../rule_files { file_of, plan }

with scenarios

type Holdup = slow_sync | failing_sync | stalled_file | stalled_bad_file | stalled_file_in_memory

// Sends SIGHUP, and keeps the reload from ending for `length`.
fn Holdup.reload(self, length: Duration) {
  file = if self == :stalled_bad_file { "\{" } else { file_of([plan(100)], retry_window: "1s") }
  write_file("rules.json", file)
  set_disk_fault(
    match self {
      :slow_sync => :slow(length)
      :failing_sync => :error
      :stalled_file | :stalled_bad_file | :stalled_file_in_memory => :stalled("rules.json")
    },
    optional: true,
  )

  _ = tasks.all(() => reload_config([]), () => after(length, () => set_disk_fault(:ok)))
}

fn is_about_rules(line: Text) -> Bool { line.contains("verdicts: rules.json: ") }

test "a retransmission is free though it waits for a reload that's longer than its window" {
  with_server(file_of([plan(100)], retry_window: "1s"), saving, () => {
    first = "allow k budget=plan left=90 wait_ms=0\n"
    expect ask("check k ann t x 10") == first

    // Work takes no time in a scene, so a slow disk makes the pause.
    set_disk_fault(:slow(3s))
    (_, again, _) = tasks.all(
      () => reload_config([("rules.json", file_of([plan(101)], retry_window: "1s"))]),
      () => after(200ms, () => ask("check k ann t x 10", timeout: 10s)),
      () => after(300ms, () => set_disk_fault(:ok)),
    )

    expect again == first
    expect ask("check k2 ann t x 0") == "allow k2 budget=plan left=91 wait_ms=0\n"
    wait(2s)
    expect ask("check k ann t x 10") == "allow k budget=plan left=81 wait_ms=0\n"
    kill()
    start([])
    expect ask("check k3 ann t x 0") == "allow k3 budget=plan left=81 wait_ms=0\n"
  })
}

test "no reload makes a retransmission cost anything, or adds more than its pause to a window" (
  holdup: Holdup,
  lengths: [Millis; 2],
  reload_at: Millis,
  again_at: Millis,
) {
  arguments = if holdup == :stalled_file_in_memory { in_memory } else { saving }
  file = file_of([plan(100)], retry_window: "1s")
  with_server(file, arguments, () => {
    for name in ["first", "again"] { udp_connect_to(name, 8090) }
    _ = ask("check expired bob blue x 1")
    wait(1s)
    since = checkpoint()
    (first, again, reloaded_at) = tasks.all(
      () => ask("check k ann red x 10", from: "first"),
      () => after(
        ms(again_at) + 50ms,
        () => ask("check k ann red x 10", from: "again", timeout: 10s),
      ),
      () => after(ms(reload_at) + 50ms, () => {
        for i, length in lengths {
          holdup.reload(ms(length))
          expect becomes_true(
            2s,
            () => since.output().count("reloaded") + since.log_lines().count(is_about_rules) > i,
          )
        }

        checkpoint().at
      }),
    )

    expect first == "allow k budget=plan left=90 wait_ms=0\n" and again == first
    expect ask("check expired bob blue x 1") == "allow expired budget=plan left=98 wait_ms=0\n"

    // The window's second has passed outside the reloads.
    wait(Duration.from_ms(max(reloaded_at + 1000 - reload_at - checkpoint().at, 0)))
    expect ask("check k ann red x 10") == "allow k budget=plan left=80 wait_ms=0\n"
  })
}

test "what a pause adds to a window outlives a stop, and a crash takes it back" {
  with_server(file_of([plan(100)], retry_window: "5s"), saving, () => {
    (first, asked_at) = ask_timed("check e1 ann red x 10")
    expect first == "allow e1 budget=plan left=90 wait_ms=0\n"
    since = checkpoint()
    set_disk_fault(:slow(3s))
    _ = tasks.all(() => reload_config([]), () => after(300ms, () => set_disk_fault(:ok)))
    expect becomes_true(4s, () => since.output() == one_kept)
    has_crashed = each(false, true)
    if has_crashed { kill() } else { send_sigterm() }
    start([])
    wait(asked_at + 6500ms - Duration.from_ms(checkpoint().at))
    expect ask("check e1 ann red x 10")
      == if has_crashed { "allow e1 budget=plan left=80 wait_ms=0\n" } else { first }
  })
}

test "a window runs during a stall that isn't a reload" {
  with_server(file_of([plan(100)], retry_window: "1s"), saving, () => {
    udp_connect_to("other", 8090)
    _ = ask("check k ann red x 10")
    set_disk_fault(:slow(3s))
    (_, again, _) = tasks.all(
      () => ask("check o bob blue x 1", from: "other"),
      () => after(200ms, () => ask("check k ann red x 10", timeout: 10s)),
      () => after(300ms, () => set_disk_fault(:ok)),
    )

    expect again == "allow k budget=plan left=80 wait_ms=0\n"
  })
}
