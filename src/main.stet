// verdicts --listen HOST:PORT --rules FILE
//
// A UDP server that decides whether a request fits its budgets. README.md has the protocol.
must only panic explicitly

import cli
import io
import net
import serving
import system
import tasks
import ./config { Config }
import ./protocol
import ./service { Service }
import ./units { Instant }

// The claims on `serve` cover every datagram that's sent.
claim never uses Udp.reply except [serve]
claim never uses Udp.send

data Options is cli.Cli {
  listen: net.Address,  // where application servers send their datagrams
  rules: cli.File,      // the JSON file of rules
}

// Tasks only switch at a wait, and these don't wait, so no request or reload can interleave with
// another.
shared port State = Service { answer, reload }

data SocketFailed {}

// Tells the time as the date at startup plus the time that has passed since. If it followed the
// machine's date, setting that would refill budgets early, or make an advised wait too short.
type SteadyClock { start_date: Moment, start: MonotonicTime }

fn SteadyClock.new() -> SteadyClock {
  SteadyClock { start_date: Clock.now(), start: Clock.monotonic() }
}

fn SteadyClock.now(self) -> Instant {
  date = @start_date + (Clock.monotonic() - @start)
  Instant.of(date.ms()) else panic("the machine's date isn't between 1970 and 9999")
}

// Answers one datagram at a time, until it's canceled.
fn serve(socket: net.Socket, clock: SteadyClock) fails SocketFailed {
  // Each answer uses a new reading of the clock, which is taken after its datagram came.
  claim before State.answer(_, now) {
    last SteadyClock.now returned time
      and now == time
      and State.answer.calls.size + 1 == SteadyClock.now.calls.size
  }

  claim before Udp.receive(_, _, _) { SteadyClock.now.calls.size == State.answer.calls.size }

  // What's sent is that datagram's answer, and it goes to whoever asked.
  claim before Udp.reply(_, to, bytes) {
    last State.answer returned some(reply)
      and bytes == reply.bytes
      and last Udp.receive returned :ok(_, sender)
      and to == sender
  }

  var datagram = List<u8>()
  while not tasks.is_canceled() {
    datagram.clear()
    match Udp.receive(socket, edit datagram, protocol.max_datagram_size) {
      :ok(_, sender) => if State.answer(datagram, clock.now()) is some(reply) {
        // A reply that can't be sent is like one that's lost: the sender asks again.
        _ = Udp.reply(socket, sender, reply)
      }
      :refused | :timed_out => {}
      :closed | :canceled | :malformed => break
    }
  }

  if not tasks.is_canceled() { fail SocketFailed {} }
}

// Says why on standard error if it returns none.
fn read_rules(file: cli.File) -> Config? {
  config.parse(io.read(file.path())) catch e {
    match e {
      config.BadConfig(bad) => Log.line("verdicts: {file}: {system.unquoted_line(bad.reason)}")
      io.Error(error) => Log.line("verdicts: {error}")
    }

    none
  }
}

fn reload_on_sighup(file: cli.File, clock: SteadyClock) {
  var handled = 0
  while Reload.wait(handled) is :again(sent) {
    handled = sent
    loaded = read_rules(file) else continue
    changes = State.reload(loaded, clock.now())
    Console.line("reloaded: {changes.kept} kept, {changes.added} added, {changes.removed} removed")
  }
}

// The exit code is 2 for a bad option or file of rules, and 1 for any other failure.
fn main() -> u8 {
  Options { listen, rules } = cli.read<Options>("verdicts")
  loaded = read_rules(rules) else return 2
  _serving = serving.begin()
  socket = net.listen_udp(listen.host, listen.port)
  clock = SteadyClock.new()
  Console.line("listening on {listen}")
  with State = Service.new(loaded) {
    _ = tasks.cancel_when(
      () => tasks.all(() => serve(socket, clock), () => reload_on_sighup(rules, clock)),
      () => { _ = Signal.wait_for_term() },
    ) catch _ {
      return io.report(1, "verdicts: the socket failed")
    }
  }

  0
}
