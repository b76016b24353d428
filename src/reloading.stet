// Reads the file of rules, and takes it up again at each SIGHUP.
import cli
import cores
import io
import system
import tasks
import ./config { Config }
import ./limiter { Changes }
import ./service { Record, State }
import ./steady_clock { SteadyClock }
import ./storage
import ./units { Instant }

type Outcome =
  | reloaded(Changes)
  | bad_file  // It has been reported, and the rules are as they were.
  | stopping  // The server was told to stop before the reload could begin.

// Says why on standard error if it returns none.
pub fn read_rules(file: cli.File) -> Config? { parse_rules(file, try read_file(file)) }

// Says why on standard error if it can't. Datagrams are answered while it waits for the disk.
fn read_file(file: cli.File) -> List<u8>? {
  cores.without_blocking(() => io.read(file.path())) catch e {
    if e is io.Error(failure) { Log.line("verdicts: {failure}") }
    none
  }
}

// Says why on standard error if it returns none.
fn parse_rules(file: cli.File, contents: [u8]) -> Config? {
  config.parse(contents) catch bad {
    Log.line("verdicts: {file}: {system.unquoted_line(bad.reason)}")
    none
  }
}

// Reloads at each SIGHUP, until it's canceled. It never waits partway through a reload, so it needs
// no turn.
pub fn watch(file: cli.File, clock: SteadyClock) {
  on_sighup(file, contents => {
    if tasks.is_canceled() { return :stopping }
    reload(file, contents, clock, rules => State.reload(rules, clock.now()))
  })
}

// Like `watch`, for a server that saves its state. Its turn keeps requests out while it waits for
// the disk.
pub fn watch_and_save(file: cli.File, clock: SteadyClock) fails storage.Failure {
  on_sighup(file, contents => {
    storage.in_turn(() => reload(file, contents, clock, rules => reload_and_save(rules, clock)))
      else :stopping
  })
}

fn on_sighup<E>(file: cli.File, take_up: fn(contents: [u8]) -> Outcome fails E) fails E {
  var handled = 0
  while Reload.wait(handled) is :again(sent) {
    handled = sent
    contents = read_file(file) else continue
    match take_up(contents) {
      :reloaded(Changes { kept, added, removed }) =>
        Console.line("reloaded: {kept} kept, {added} added, {removed} removed")
      :bad_file => {}
      :stopping => return
    }
  }
}

// This is a reload's whole pause. No datagram may be answered until it returns.
fn reload<E>(
  file: cli.File,
  contents: [u8],
  clock: SteadyClock,
  change_rules: fn(Config) -> Changes fails E,
) -> Outcome fails E {
  outcome: Outcome = with_windows_paused(clock, _ => {
    rules = parse_rules(file, contents) else return :bad_file
    :reloaded(change_rules(rules))
  })

  // If a table's size was lowered, the next datagram could have a great deal to free. This needs
  // the windows as they've just been lengthened, so it's a pause of its own.
  with_windows_paused(clock, now => State.sweep(now))
  outcome
}

// Keeps the time that `work` takes from counting against retry windows, since the datagrams that
// arrive meanwhile are only timed afterward.
fn with_windows_paused<R: Owned, E>(clock: SteadyClock, work: fn(Instant) -> R fails E) -> R
    fails E {
  began_at = clock.now()
  done = work(began_at)
  State.lengthen_windows(began_at, clock.now())
  done
}

pub fn reload_and_save(rules: Config, clock: SteadyClock) -> Changes fails storage.Failure {
  // It only succeeds once the same change is on the disk.
  claim before storage.add(added, _) {
    last State.reload(loaded, at) returned _ and added == [Record.reloaded(loaded, at)]
  }

  claim before storage.sync() { storage.add returned _ }
  claim if succeeds { storage.sync returned _ }

  now = clock.now()
  changes = State.reload(rules, now)
  storage.add([:reloaded(rules, now)], clock.save_time())
  storage.sync()
  changes
}
