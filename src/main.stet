// verdicts --listen HOST:PORT --rules FILE
//
// A UDP server that decides whether a request fits its budgets. README.md has the protocol.
must only panic explicitly

import cli
import io
import net
import serving
import system
import tasks
import ./config
import ./protocol
import ./service { Service }
import ./units { Instant }

// The claims on `serve` cover every datagram that's sent.
claim never uses Udp.reply except [serve]
claim never uses Udp.send

data Options is cli.Cli {
  listen: net.Address,  // where application servers send their datagrams
  rules: cli.File,      // the JSON file of rules
}

// Tells the time as the date at startup plus the time that has passed since. If it followed the
// machine's date, setting that would refill budgets early, or make an advised wait too short.
type SteadyClock { start_date: Moment, start: MonotonicTime }

fn SteadyClock.new() -> SteadyClock {
  SteadyClock { start_date: Clock.now(), start: Clock.monotonic() }
}

fn SteadyClock.now(self) -> Instant {
  date = @start_date + (Clock.monotonic() - @start)
  Instant.of(date.ms()) else panic("the machine's date isn't between 1970 and 9999")
}

// One task owns the state and answers one datagram at a time, so no two requests can interleave.
// Returns true if it was canceled, and false if the socket failed.
fn serve(socket: net.Socket, edit service: Service) -> Bool {
  // Each answer uses a new reading of the clock, which is taken after its datagram came.
  claim before Service.answer(_, _, now) {
    last SteadyClock.now returned time
      and now == time
      and Service.answer.calls.size + 1 == SteadyClock.now.calls.size
  }

  claim before Udp.receive(_, _, _) { SteadyClock.now.calls.size == Service.answer.calls.size }

  // What's sent is that datagram's answer, and it goes to whoever asked.
  claim before Udp.reply(_, to, bytes) {
    last Service.answer returned some(reply)
      and bytes == reply.bytes
      and last Udp.receive returned :ok(_, sender)
      and to == sender
  }

  clock = SteadyClock.new()
  var datagram = List<u8>()
  while not tasks.is_canceled() {
    datagram.clear()
    match Udp.receive(socket, edit datagram, protocol.max_datagram_size) {
      :ok(_, sender) => if service.answer(datagram, clock.now()) is some(reply) {
        // A reply that can't be sent is like one that's lost: the sender asks again.
        _ = Udp.reply(socket, sender, reply)
      }
      :refused | :timed_out => {}
      :closed | :canceled | :malformed => break
    }
  }

  tasks.is_canceled()
}

// The exit code is 2 for a bad option or file of rules, and 1 for any other failure.
fn main() -> u8 {
  Options { listen, rules } = cli.read<Options>("verdicts")
  loaded = config.parse(io.read(rules.path())) catch e {
    return match e {
      config.BadConfig(bad) => io.report(2, "verdicts: {rules}: {system.unquoted_line(bad.reason)}")
      io.Error(error) => io.report(2, "verdicts: {error}")
    }
  }

  var service = Service.new(loaded)
  _serving = serving.begin()
  socket = net.listen_udp(listen.host, listen.port)
  Console.line("listening on {listen}")
  was_told_to_stop =
    tasks.cancel_when(() => serve(socket, edit service), () => { _ = Signal.wait_for_term() })
  if was_told_to_stop { 0 } else { io.report(1, "verdicts: the socket failed") }
}
