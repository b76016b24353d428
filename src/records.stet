// The records that rebuild a Service: a snapshot, and then each change since.
part of service

import bytes { Bytes }
import ./budget { Meter }
import ./ledger { Counts }
import ./recent { SavedAnswer }
import ./units { SaveTime }

const chunk_size = 64 << 10

// A request is one record, so a crash keeps all of its effects or none. Replaying it works out its
// limits again, by the setting in the last `config` before it.
pub type Record =
  // A snapshot begins with this. Older builds also wrote it for a reload (see replay.stet).
  | rules(config: Config, at: Instant)
  | reloaded(config: Config, at: Instant)
  | verdict(id: Name, request: Request, verdict: Verdict, at: Instant)
  | skipped(from: Instant, to: Instant)  // A start found that the date had jumped this far.
  // This ends each write or snapshot that's made while the machine's date is ahead of the clock.
  | date_ahead(ms: Size)
  // These are only in a snapshot. `rule` is a position in its rules.
  | counts(rule: Size, counts: Counts)
  | meter(rule: Size, owner: Text, meter: Meter)
  | remembered(id: Name, answered: SavedAnswer)

pub Record is Bytes

pub fn Record.time(self) -> Instant? {
  match self {
    :rules(_, at) | :reloaded(_, at) | :verdict(_, _, _, at) | :skipped(_, at) => at
    :date_ahead(_) | :counts(_, _) | :meter(_, _, _) | :remembered(_, _) => none
  }
}

// `record` has to be saved before the reply is sent.
pub data Recorded { reply: Text?, record: Record? }

// Like `answer`, for a server that saves its state.
pub fn Service.answer_and_record(edit self, datagram: [u8], now: Instant) -> Recorded {
  claim Service.answer.calls.size == 1
  claim last Service.answer returned reply and result.reply == reply

  // Whatever is charged, counted or remembered is in the record.
  claim match result.record {
    some(:verdict(id, request, verdict, at)) => at == now
      and @has_decided(old self, id, request, verdict, now)
      and @recent.find(id, now) is some(kept)
      and result.reply == protocol.verdict_reply(id, verdict, kept.limits)
    some(_) => false
    none => @is_swept(old self, now) or identical(self, old self)
  }

  new = @new_request(datagram, now)
  reply = @answer(datagram, now)
  if new is some((id, request)) and @recent.find(id, now) is some(answered) {
    return Recorded { reply, record: :verdict(id, request, answered.verdict, now) }
  }

  Recorded { reply, record: none }
}

// Returns the id and request of a `check` whose id has no verdict in the retry window.
fn Service.new_request(self, datagram: [u8], now: Instant) -> (Name, Request)? {
  message = try protocol.parse(datagram)
  :check(request) = message.command else return none
  if @recent.find(message.id, now) is none { (message.id, request) } else { none }
}

// Returns the records that rebuild this state, encoded in chunks that `decode_chunk` reads. They
// can then be written while the server goes on answering.
pub fn Service.snapshot(self, time: SaveTime) -> List<List<u8>> {
  var chunks = List<List<u8>>(), chunk = List<u8>()
  @each_record(time.at, record => {
    if chunk.size >= chunk_size {
      chunks.push(copy chunk)
      chunk.clear()
    }

    bytes.encode_to(record, edit chunk)
  })

  end_save(edit chunk, time)
  chunks.push(chunk)
  chunks
}

// Encodes the records of one write to the log.
pub fn encode_chunk(records: [Record], time: SaveTime) -> List<u8> {
  var chunk = List<u8>()
  for record in records { bytes.encode_to(record, edit chunk) }
  end_save(edit chunk, time)
  chunk
}

// The records have their own times by the server's clock, so this adds only the date's lead.
fn end_save(edit chunk: List<u8>, time: SaveTime) {
  if time.date_ahead_ms > 0 {
    bytes.encode_to(Record.date_ahead(time.date_ahead_ms), edit chunk)
  }
}

// Reads any number of encoded records.
pub fn decode_chunk(chunk: [u8]) -> List<Record>? {
  var records = List<Record>(), at = 0
  while at < chunk.size {
    records.push(try bytes.try_decode_at<Record>(chunk, edit at))
  }

  records
}

// Leaves out the meters that are full again, and the verdicts whose windows have ended.
fn Service.each_record(self, now: Instant, put: fn(Record)) {
  put(:rules(@config(), now))
  for rule, ledger in @limiter.ledgers {
    put(:counts(rule, ledger.counts))
    ledger.each_meter(now, (owner, meter) => put(:meter(rule, owner, meter)))
  }

  @recent.each_answer(now, (id, answered) => put(:remembered(id, answered)))
}

// Returns false for a record that can't have followed the ones before it. The state is then no use.
pub fn Service.replay(edit self, record: Record) -> Bool {
  // A saved request is charged to all of its budgets and its verdict is remembered, as at first.
  claim if result and record is :verdict(id, request, verdict, at) {
    @has_decided(old self, id, request, verdict, at)
  }

  match record {
    :rules(config, at) | :reloaded(config, at) => _ = @reload(config, at)
    :verdict(id, request, verdict, at) => return @decide_again(id, request, at) == verdict
    :skipped(from, to) => if from <= to { @skip(from, to) } else { return false }
    :date_ahead(_) => {}
    :counts(rule, counts) => return @limiter.restore_counts(rule, counts)
    :meter(rule, owner, meter) => return @limiter.restore_meter(rule, owner, meter)
    :remembered(id, answered) => @recent.restore(id, answered)
  }

  true
}

// The datagrams that weren't recorded only swept, which changes no verdict.
fn Service.decide_again(edit self, id: Name, request: Request, now: Instant) -> Verdict? {
  claim if result is some(verdict) { @has_decided(old self, id, request, verdict, now) }

  if @recent.find(id, now) is not none { return none }
  @sweep(now)
  spec swept = @limiter
  Decision { verdict, .. } = @check(id, request, now) catch _ { return none }
  proof a_sweep_changes_no_verdict(old @limiter, swept, request, verdict, now)
  verdict
}
