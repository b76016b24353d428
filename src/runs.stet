// Proves the rules for a whole run of datagrams, whoever sends them and whatever they hold.
//
// The server never calls this code. Each proof feeds a run to `Service.answer`, as main does, and
// looks at the replies. It returns whether the rule held, or none for a run that the rule isn't
// about, so service.tests shows for each that there are runs it is about.
part of service

pub data Arrival { datagram: List<u8>, at: Instant }

// Whether the arrivals are all from `start` to `end`, and the clock never goes back.
fn is_in_order(start: Instant, arrivals: [Arrival], end: Instant) -> Bool {
  start <= end
    and (arrivals.all(arrival => start <= arrival.at <= end))
    and every i in 1..arrivals.size { arrivals[i - 1].at <= arrivals[i].at }
}

// Returns the id and request of a `check` whose id has no verdict in the retry window.
fn Service.new_request(self, arrival: Arrival) -> (Name, Request)? {
  message = try protocol.parse(arrival.datagram)
  :check(request) = message.command else return none
  if @recent.find(message.id, arrival.at) is none { (message.id, request) } else { none }
}

// A retransmission within the window gets the first reply, byte for byte, and costs nothing.
pub fn retransmission_is_free(
  edit service: Service,
  first: Arrival,
  between: [Arrival],
  again_at: Instant,
) -> Bool? {
  require is_in_order(first.at, between, again_at)
  require again_at <= first.at + service.recent.window

  claim result != false

  (id, _) = try service.new_request(first)
  reply = service.answer(first.datagram, first.at)
  if reply == protocol.error_reply(id, :busy) { return none }
  spec answered = service
  for arrival in between {
    invariant service.recent.keeps_all_of(answered.recent, again_at)

    _ = service.answer(arrival.datagram, arrival.at)
  }

  spec before_again = service
  again = service.answer(first.datagram, again_at)
  holds(proof_only(service.is_swept(before_again, again_at)))
  again == reply
}

// States something that has to be true partway through a run.
fn holds(fact: ProofOnly<Bool>) {
  proved require fact
}
