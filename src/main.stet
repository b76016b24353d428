// verdicts --listen HOST:PORT --rules FILE [--data DIR]
//
// A UDP server that decides whether a request fits its budgets. README.md has the protocol.
must only panic explicitly

import cli
import cores
import io
import net
import semaphore
import serving
import system
import tasks
import server/wal
import ./answering { SocketFailed }
import ./config { Config }
import ./limiter { Changes }
import ./service { Record, Service, State }
import ./steady_clock { SteadyClock }
import ./storage
import ./units { Instant, SaveTime }

// The claims on these two cover every datagram that's sent.
claim never uses Udp.reply except [answering.serve, answering.serve_and_save]
claim never uses Udp.send

// A record is only saved, and a snapshot only taken, by the task whose turn it is.
claim before storage.add(_, _) inside storage.in_turn { true }
claim before State.snapshot(_) inside storage.in_turn { true }

data Options is cli.Cli {
  listen: net.Address,  // where application servers send their datagrams
  rules: cli.File,      // the JSON file of rules
  data: cli.File?,      // the folder to keep spending in, so that it outlives a restart
}

fn reload_and_save(rules: Config, clock: SteadyClock) -> Changes fails storage.Failure {
  // It only succeeds once the same change is on the disk.
  claim before storage.add(added, _) {
    last State.reload(loaded, at) returned _ and added == [Record.reloaded(loaded, at)]
  }

  claim before storage.sync() { storage.add returned _ }
  claim if succeeds { storage.sync returned _ }

  now = clock.now()
  changes = State.reload(rules, now)
  storage.add([:reloaded(rules, now)], clock.save_time())
  storage.sync()
  changes
}

// The clock starts at the machine's date. What that date had gained by the last save wasn't time
// down.
fn skip_date_jump(last_save: SaveTime, clock: SteadyClock) fails storage.Failure {
  from = last_save.at
  to = min(from + last_save.date_ahead_ms, clock.now())
  if to <= from { return }
  State.skip(from, to)
  storage.add([:skipped(from, to)], clock.save_time())
}

// Says why on standard error if it can't. Datagrams are answered while it waits for the disk.
fn read_file(file: cli.File) -> List<u8>? {
  cores.without_blocking(() => io.read(file.path())) catch e {
    if e is io.Error(failure) { Log.line("verdicts: {failure}") }
    none
  }
}

// Says why on standard error if it returns none.
fn parse_rules(file: cli.File, contents: [u8]) -> Config? {
  config.parse(contents) catch bad {
    Log.line("verdicts: {file}: {system.unquoted_line(bad.reason)}")
    none
  }
}

// Keeps the time that `work` takes from counting against retry windows, since the datagrams that
// arrive meanwhile are only timed afterward. None may be answered until it returns.
fn with_windows_paused<R: Owned, E>(clock: SteadyClock, work: fn(Instant) -> R fails E) -> R
    fails E {
  began_at = clock.now()
  done = work(began_at)
  State.lengthen_windows(began_at, clock.now())
  done
}

fn reload_on_sighup<E>(file: cli.File, clock: SteadyClock, reload: fn(Config) -> Changes fails E)
    fails E {
  var handled = 0
  while Reload.wait(handled) is :again(sent) {
    handled = sent
    contents = read_file(file) else continue
    some(some(changes)) = storage.in_turn(() => {
      changed = with_windows_paused(clock, _ => parse_rules(file, contents).map(new => reload(new)))

      // If a table's size was lowered, the next datagram could have a great deal to free.
      with_windows_paused(clock, now => State.sweep(now))
      changed
    }) else continue

    Console.line("reloaded: {changes.kept} kept, {changes.added} added, {changes.removed} removed")
  }
}

// Returns at SIGTERM, and fails as soon as `answer` or `reload` does.
fn run_until_stopped<E>(
  options: Options,
  clock: SteadyClock,
  answer: fn() fails SocketFailed | E,
  reload: concurrent fn(Config) -> Changes fails E,
) fails SocketFailed | E {
  Console.line("listening on {options.listen}")
  _ = tasks.cancel_when(
    () => tasks.all(answer, () => reload_on_sighup(options.rules, clock, reload)),
    () => { _ = Signal.wait_for_term() },
  )
}

fn run_in_memory(options: Options, rules: Config) {
  socket = net.listen_udp(options.listen.host, options.listen.port)
  clock = SteadyClock.new()
  with State = Service.new(rules), storage.Turns = semaphore.Semaphore.new(1) {
    run_until_stopped(
      options,
      clock,
      () => answering.serve(socket, clock),
      new => State.reload(new, clock.now()),
    )
  }
}

fn run_saved(options: Options, rules: Config, folder: Path) {
  var opened = storage.open(folder, rules)

  // A server that can't listen doesn't change the saved rules.
  socket = net.listen_udp(options.listen.host, options.listen.port)
  clock = SteadyClock.new(not_before: opened.last_save?.at)
  with wal.Wal = edit opened.log,
      State = take opened.service,
      storage.Turns = semaphore.Semaphore.new(1) {
    first_turn = tasks.Notify.new()
    tasks.cancel_when(
      () => {
        _ = storage.in_turn(() => {
          first_turn.wake_all()
          if opened.last_save is some(save) { skip_date_jump(save, clock) }
          reload_and_save(rules, clock)
        })

        storage.compact()
        storage.mark_started(folder)
        run_until_stopped(
          options,
          clock,
          () => answering.serve_and_save(socket, clock),
          new => reload_and_save(new, clock),
        )
        storage.compact()
      },
      () => {
        // A snapshot from before the first turn would take the date's jump for time down.
        _ = first_turn.wait()
        storage.run_writer(clock)
      },
    )
  }
}

// The exit code is 2 for a bad option or file of rules, and 1 for any other failure.
fn main() -> u8 {
  options = cli.read<Options>("verdicts")
  contents = read_file(options.rules) else return 2
  rules = parse_rules(options.rules, contents) else return 2
  _serving = serving.begin()
  {
    if options.data is some(folder) {
      run_saved(options, rules, folder.path()) catch storage.Failure(failure) {
        return io.report(1, "verdicts: {folder}: {failure.reason}")
      }
    } else {
      run_in_memory(options, rules)
    }
  } catch SocketFailed(_) {
    return io.report(1, "verdicts: the socket failed")
  }

  0
}
