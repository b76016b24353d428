// verdicts --listen HOST:PORT --rules FILE [--data DIR]
//
// A UDP server that decides whether a request fits its budgets. README.md has the protocol.
must only panic explicitly

import cli
import io
import net
import semaphore
import serving
import tasks
import server/wal
import ./answering { SocketFailed }
import ./config { Config }
import ./reloading
import ./service { Service, State }
import ./steady_clock { SteadyClock }
import ./storage
import ./units { SaveTime }

// The claims on these two cover every datagram that's sent.
claim never uses Udp.reply except [answering.serve, answering.serve_and_save]
claim never uses Udp.send

// A record is only saved, and a snapshot only taken, by the task whose turn it is.
claim before storage.add(_, _) inside storage.in_turn { true }
claim before State.snapshot(_) inside storage.in_turn { true }

data Options is cli.Cli {
  listen: net.Address,  // where application servers send their datagrams
  rules: cli.File,      // the JSON file of rules
  data: cli.File?,      // the folder to keep spending in, so that it outlives a restart
}

// Returns at SIGTERM, and fails as soon as `answer` or `reload` does.
fn run_until_stopped<E>(
  options: Options,
  answer: fn() fails SocketFailed | E,
  reload: concurrent fn() fails E,
) fails SocketFailed | E {
  Console.line("listening on {options.listen}")
  _ = tasks.cancel_when(() => tasks.all(answer, reload), () => { _ = Signal.wait_for_term() })
}

fn run_in_memory(options: Options, rules: Config) {
  socket = net.listen_udp(options.listen.host, options.listen.port)
  clock = SteadyClock.new()
  with State = Service.new(rules) {
    run_until_stopped(
      options,
      () => answering.serve(socket, clock),
      () => reloading.watch(options.rules, clock),
    )
  }
}

// With `--data`, the server replays its folder, listens, catches up, and then serves.
fn run_saved(options: Options, rules: Config, folder: Path) {
  var opened = storage.open(folder, rules)

  // A server that can't listen doesn't change the saved rules.
  socket = net.listen_udp(options.listen.host, options.listen.port)
  clock = SteadyClock.new(not_before: opened.last_save?.at)
  with wal.Wal = edit opened.log,
      State = take opened.service,
      storage.Turns = semaphore.Semaphore.new(1) {
    storage.with_writer(
      clock,
      first_change: () => catch_up(opened.last_save, rules, clock),
      rest: () => serve_between_snapshots(options, folder, socket, clock),
    )
  }
}

// Brings the saved state up to this start's date and rules. A snapshot from before this would take
// a jump of the date for time down.
fn catch_up(last_save: SaveTime?, rules: Config, clock: SteadyClock) fails storage.Failure {
  if last_save is some(save) { skip_date_jump(save, clock) }
  _ = reloading.reload_and_save(rules, clock)
}

// The clock starts at the machine's date. What that date had gained by the last save wasn't time
// down.
fn skip_date_jump(last_save: SaveTime, clock: SteadyClock) fails storage.Failure {
  from = last_save.at
  to = min(from + last_save.date_ahead_ms, clock.now())
  if to <= from { return }
  State.skip(from, to)
  storage.add([:skipped(from, to)], clock.save_time())
}

// A start and a stop each replace the log with a snapshot.
fn serve_between_snapshots(options: Options, folder: Path, socket: net.Socket, clock: SteadyClock)
    fails SocketFailed | storage.Failure {
  storage.compact()
  storage.mark_started(folder)
  run_until_stopped(
    options,
    () => answering.serve_and_save(socket, clock),
    () => reloading.watch_and_save(options.rules, clock),
  )

  storage.compact()
}

// The exit code is 2 for a bad option or file of rules, and 1 for any other failure.
fn main() -> u8 {
  options = cli.read<Options>("verdicts")
  rules = reloading.read_rules(options.rules) else return 2
  _serving = serving.begin()
  {
    if options.data is some(folder) {
      run_saved(options, rules, folder.path()) catch storage.Failure(failure) {
        return io.report(1, "verdicts: {folder}: {failure.reason}")
      }
    } else {
      run_in_memory(options, rules)
    }
  } catch SocketFailed(_) {
    return io.report(1, "verdicts: the socket failed")
  }

  0
}
