// The loops that receive datagrams and send their replies, without `--data` and with it.
import net
import tasks
import ./protocol
import ./service { Record, Recorded, State }
import ./steady_clock { SteadyClock }
import ./storage
import ./units { SaveTime }

// The most datagrams that share one wait for the disk, so that a flood can't put off their replies.
const max_batch = 1024

pub data SocketFailed {}

data Received { datagram: List<u8>, sender: net.Peer }
data Reply { text: Text, to: net.Peer }

// Answers one datagram at a time, until it's canceled.
pub fn serve(socket: net.Socket, clock: SteadyClock) fails SocketFailed {
  // Each answer uses a new reading of the clock, which is taken after its datagram came.
  claim before State.answer(_, now) {
    last SteadyClock.now returned time
      and now == time
      and State.answer.calls.size + 1 == SteadyClock.now.calls.size
  }

  claim before Udp.receive(_, _, _) { SteadyClock.now.calls.size == State.answer.calls.size }

  // What's sent is that datagram's answer, and it goes to whoever asked.
  claim before Udp.reply(_, to, bytes) {
    last State.answer returned some(reply)
      and bytes == reply.bytes
      and last Udp.receive returned :ok(_, sender)
      and to == sender
  }

  var datagram = List<u8>()
  while not tasks.is_canceled() {
    datagram.clear()
    match Udp.receive(socket, edit datagram, protocol.max_datagram_size) {
      :ok(_, sender) => if State.answer(datagram, clock.now()) is some(reply) {
        // A reply that can't be sent is like one that's lost: the sender asks again.
        _ = Udp.reply(socket, sender, reply)
      }
      :refused | :timed_out => {}
      :closed | :canceled | :malformed => break
    }
  }

  if not tasks.is_canceled() { fail SocketFailed {} }
}

// Like `serve`, but answers the datagrams that have arrived, waits once for the disk, and only then
// replies. Even a reply that changes nothing waits, since it may show a change that isn't saved.
pub fn serve_and_save(socket: net.Socket, clock: SteadyClock) fails SocketFailed | storage.Failure {
  // Each batch is answered by a new reading of the clock, which is taken after it came.
  claim before answer_batch(answered, time) {
    last receive_batch returned some(received)
      and answered == received
      and last SteadyClock.now returned now
      and time.at == now
      and answer_batch.calls.size + 1 == receive_batch.calls.size
      and SteadyClock.now.calls.size == receive_batch.calls.size
  }

  // What's sent is one of that batch's replies, and only once a sync has followed its records.
  claim before storage.sync() { storage.sync.calls.size + 1 == answer_batch.calls.size }
  claim before Udp.reply(_, to, bytes) {
    storage.sync.calls.size == answer_batch.calls.size
      and storage.sync never failed
      and last answer_batch returned answers
      and any answer in answers { answer.to == to and answer.text.bytes == bytes }
  }

  while receive_batch(socket) is some(batch) {
    replies = storage.in_turn(() => {
      answers = answer_batch(batch, clock.save_time())
      storage.sync()
      answers
    }) else break

    for reply in replies { _ = Udp.reply(socket, reply.to, reply.text) }
  }

  if not tasks.is_canceled() { fail SocketFailed {} }
}

// Waits for a datagram, and adds those that are already behind it. Returns none if it's canceled or
// the socket fails.
fn receive_batch(socket: net.Socket) -> List<Received>? {
  var batch = List<Received>(), datagram = List<u8>()
  match Udp.receive(socket, edit datagram, protocol.max_datagram_size) {
    :ok(_, sender) => batch.push(Received { datagram, sender })
    :refused | :timed_out => return batch
    :closed | :canceled | :malformed => return none
  }

  while batch.size < max_batch {
    datagram.clear()
    :ok(_, sender) = Udp.receive_now(socket, edit datagram, protocol.max_datagram_size) else break
    batch.push(Received { datagram, sender })
  }

  batch
}

fn answer_batch(batch: [Received], time: SaveTime) -> List<Reply> fails storage.Failure {
  // No record is left out of the write.
  claim if succeeds { storage.add returned _ }
  claim before storage.add(added, _) {
    State.answer_and_record.calls.size == batch.size
      and every State.answer_and_record(_, _) returned recorded {
        if recorded.record is some(record) { added.has(record) }
      }
  }

  // Each reply is an answer, unchanged, for the sender of its datagram.
  claim if succeeds {
    every reply in result {
      any received in batch {
        reply.to == received.sender
          and any State.answer_and_record(datagram, _) returned recorded {
            datagram == received.datagram and recorded.reply == reply.text
          }
      }
    }
  }

  var replies = List<Reply>(), records = List<Record>()
  for received in batch {
    Recorded { reply, record } = State.answer_and_record(received.datagram, time.at)
    if record is some(change) { records.push(change) }
    if reply is some(text) { replies.push(Reply { text, to: received.sender }) }
  }

  storage.add(records, time)
  replies
}
