// All of the server's state, and the reply to each datagram.
import ./budget { Budget }
import ./ledger { Ledger }
import ./protocol
import ./units { Instant }

pub type Service { ledger: Ledger }

pub fn Service.new() -> Service {
  Service { ledger: Ledger.new("user", Budget { limit: 10, refill_period: 10_000 }) }
}

// Returns none for a datagram that gets no reply.
pub fn Service.answer(edit self, datagram: [u8], now: Instant) -> Text? {
  message = try protocol.parse(datagram)
  match message.command {
    :check(request) => {
      verdict = @ledger.verdict(request, now)
      if verdict is :allow(_, _) { @ledger.charge(request, now) }
      protocol.verdict_reply(message.id, verdict)
    }
    :malformed => protocol.error_reply(message.id, :bad_request)
  }
}
