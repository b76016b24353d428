// All of the server's state, and the reply to each datagram.
import ./config { Config }
import ./limiter { Limiter }
import ./protocol
import ./units { Instant }

pub type Service { limiter: Limiter }

pub fn Service.new(config: Config) -> Service { Service { limiter: Limiter.new(config.rules) } }

// Returns none for a datagram that gets no reply.
pub fn Service.answer(edit self, datagram: [u8], now: Instant) -> Text? {
  message = try protocol.parse(datagram)
  match message.command {
    :check(request) => protocol.verdict_reply(message.id, @limiter.decide(request, now))
    :malformed => protocol.error_reply(message.id, :bad_request)
  }
}
