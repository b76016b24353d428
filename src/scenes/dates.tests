// Time that passes while the server is down, and dates that are wrong or that jump.
import server/scenarios { checkpoint, kill, move_clock, power_loss, send_sigterm, start, wait }
import ../main { advised_wait, ask, ask_timed, reload, saving, two_rules, with_server }
import ../rule_files { TestRule, file_of, per_user, scheduled }

with scenarios

type Hours = Int where 0 <= it <= 30
type Save = verdict | reload | stop
type Ending = kill | power_loss | sigterm

// While the server runs, the date is put forward and something is saved. Then it's down for a time.
data Life { jump: Hours, save: Save, ending: Ending, down: Hours }

test "setting the machine's date neither refills a budget nor lengthens a wait" {
  with_server(two_rules, () => {
    (_, spent_at) = ask_timed("check r1 ann red search 10")
    jump = each(-1h, 1h)
    move_clock(jump)
    (refusal, refused_at) = ask_timed("check r2 ann red search 2")
    expect refused_at - jump + advised_wait(refusal) == spent_at + 2s
  })
}

test "budgets refill and windows run out while the server is down" {
  with_server(file_of([per_user(10, "10s")], retry_window: "1s"), saving, () => {
    (allowed, spent_at) = ask_timed("check e1 ann t x 10")
    expect allowed == "allow e1 budget=u left=0 wait_ms=0\n"
    kill()
    wait(3s)
    start([])
    wait(spent_at + 3500ms - Duration.from_ms(checkpoint().at))
    expect ask("check e1 ann t x 10") == "refuse e1 budget=u left=3 wait_ms=6500\n"
  })
}

test "if the date has gone back, the clock carries on from the last saved time" {
  with_server(file_of([per_user(10, "10s")], retry_window: "1s"), saving, () => {
    expect ask("check f1 ann t x 10") == "allow f1 budget=u left=0 wait_ms=0\n"
    kill()
    move_clock(-1h)
    start([])
    refusal = ask("check f2 ann t x 1")
    expect refusal.starts_with("refuse f2 budget=u left=0 ") and advised_wait(refusal) <= 1s
    wait(advised_wait(refusal))
    expect ask("check f3 ann t x 1") == "allow f3 budget=u left=0 wait_ms=0\n"
  })
}

test "correcting a date that was too early, and restarting, gives nothing back" {
  with_server(file_of([per_user(10, "1h")]), saving, () => {
    send_sigterm()
    wait(2h)
    move_clock(-3h)
    start([])
    allowed = "allow f1 budget=u left=0 wait_ms=0\n"
    expect ask("check f1 ann t x 10") == allowed
    move_clock(3h)
    refusal = ask("check f2 ann t x 10")
    expect refusal.starts_with("refuse f2 budget=u left=0 ")
    if each(true, false) { send_sigterm() } else { kill() }
    start([])
    expect ask("check f3 ann t x 0") == "allow f3 budget=u left=0 wait_ms=0\n"
    expect ask("check f1 ann t x 10") == allowed and ask("check f2 ann t x 10") == refusal
    expect ask("stats s1 u") == "counts s1 checked=3 over=1 over_but_allowed=0 untracked=0\n"

    send_sigterm()
    wait(30m)
    start([])
    expect ask("check f4 ann t x 0") == "allow f4 budget=u left=5 wait_ms=0\n"
  })
}

test "a jump of the date that's undone after the last save gives nothing back" {
  with_server(file_of([per_user(10, "1h")]), saving, () => {
    move_clock(3h)
    first = ask("check k ann t x 10")
    kill()
    move_clock(each(-1h, -3h, -5h))
    start([])
    expect ask("check x ann t x 0") == "allow x budget=u left=0 wait_ms=0\n"
    expect ask("check k ann t x 10") == first
  })
}

test "a jump of the date is time down until a save notes it, as the hourly snapshot does" {
  with_server(file_of([per_user(10, "10h")]), saving, () => {
    first = "allow f1 budget=u left=0 wait_ms=0\n"
    expect ask("check f1 ann t x 10") == first
    move_clock(3h)

    // Neither of these saves anything.
    expect ask("check f1 ann t x 10") == first
    expect ask("stats s1 u") == "counts s1 checked=1 over=0 over_but_allowed=0 untracked=0\n"
    (idle, left) = each((0m, 3), (66m, 1))
    wait(idle)
    kill()
    start([])
    expect ask("check f2 ann t x 0") == "allow f2 budget=u left={left} wait_ms=0\n"
  })
}

test "only time that really passed refills a steady budget or ends a window, however the date jumps" (
  early_by: Hours,
  lives: [Life; 2],
) {
  slow = TestRule { ..per_user(100, "100h"), actions: ["x"] }
  daily = TestRule { ..scheduled("daily", "user", 1, "day"), actions: ["y"] }
  file = file_of([slow, daily], retry_window: "90m")
  with_server(file, saving, () => {
    send_sigterm()
    clock_began_at = checkpoint().at
    move_clock(-1h * early_by)
    start([])
    first = ask("check k ann t x 100")
    _ = ask("check d ann t y 1")
    var hours_down = 0
    for i, life in lives {
      // The first jump is at least enough to put the date right.
      move_clock(1h * (life.jump + if i == 0 { early_by } else { 0 }))
      match life.save {
        :verdict => _ = ask("check save-{i} bob t x 1")
        :reload => expect reload(file) != ""
        :stop => send_sigterm()
      }

      if life.save != :stop {
        match life.ending {
          :kill => kill()
          :power_loss => power_loss()
          :sigterm => send_sigterm()
        }
      }

      wait(1h * life.down, jumps: 1)
      hours_down += life.down
      start([])
      expect ask("check x{i} ann t x 0") == "allow x{i} budget=u left={hours_down} wait_ms=0\n"
      expect (ask("check k ann t x 100") == first) == (hours_down < 2)

      // Resets still fall by the date at startup.
      has_reset = checkpoint().at / 86_400_000 > clock_began_at / 86_400_000
      expect ask("check y{i} ann t y 0")
        == "allow y{i} budget=daily left={Int(has_reset)} wait_ms=0\n"
    }
  })
}

test "whatever fails in a start, the date's jump is skipped exactly once" {
  with_server(file_of([per_user(10, "10h")]), saving, () => {
    move_clock(3h)
    _ = ask("check k ann t x 10")
    kill()
    wait(1h, jumps: 1)

    // No server could tell another jump, while it's down, from time passing.
    simulate(except: [:clock_jump], () => start([]))
    power_loss()
    start([])
    expect ask("check x ann t x 0") == "allow x budget=u left=1 wait_ms=0\n"
    expect ask("check k ann t x 10").starts_with("refuse k ")
  })
}
