// Keeps the state's records in the folder that `--data` names.
import io
import semaphore
import tasks
import server/wal
import ./config { Config }
import ./replay { Replay }
import ./service { Record, Service, State, decode_chunk, encode_chunk }
import ./steady_clock { SteadyClock }
import ./units { SaveTime }

// The folder is unusable, damaged or in use, or saving failed. The server has to stop.
pub data Failure { reason: LogLine }

pub data Opened { log: wal.Writer, service: Service, last_save: SaveTime? }

// How long a step that the disk fails is tried again. The log does as much for a record's sync.
const retry_time = 1s
const retry_delay = 50ms

// Tries again after each failure that may pass. The last try begins once `retry_time` is over,
// however long the others took.
fn keep_trying<T, E>(attempt: fn() -> T fails E, may_pass: fn(E) -> Bool) -> T fails E {
  var first_failed_at: MonotonicTime? = none
  loop {
    is_last = first_failed_at is some(at) and Clock.monotonic() - at >= retry_time
    return attempt() catch e {
      first_failed_at = first_failed_at else Clock.monotonic()
      if is_last or not may_pass(e) or tasks.sleep(retry_delay) is not :woke { fail e }
      continue
    }
  }
}

// It has one permit, which `in_turn` takes.
pub shared port Turns = semaphore.Semaphore

// Runs `work` while no other task changes the state or takes a snapshot. So a change can wait for
// the log to take its record, and nothing gets between the two. Returns none if it's canceled
// first.
pub fn in_turn<R: Owned, E>(work: fn() -> R fails E) -> R? fails E {
  semaphore.with_permit(Turns, () => {
    // The turn before may have failed, and left a change that the log lacks.
    if tasks.is_canceled() { none } else { some(work()) }
  }) catch tasks.CancelReason(_) {
    none
  }
}

// Locks the folder and replays what it holds. A new folder starts with `config`, and any other with
// the rules that were saved.
pub fn open(folder: Path, config: Config) -> Opened fails Failure {
  var opened = keep_trying(() => read_log(folder, config), e => e.cause is :other | :full) catch e {
    fail Failure { reason: e.detail() }
  }

  if opened.last_save is none
      and (io.exists(marker(folder)) catch e { fail Failure { reason: "{e}" } }) {
    fail Failure { reason: "the journal is damaged, since it has lost all that was saved" }
  }

  opened.log.allow_blocking_syncs()
  opened
}

fn read_log(folder: Path, config: Config) -> Opened {
  var replay = Replay.new(config)
  log = wal.open(folder, "journal", chunk => replay.read(chunk))
  Replay { service, last_save } = take replay
  Opened { log, service, last_save }
}

// A journal whose files were emptied or removed looks like a new one. This file tells them apart.
fn marker(folder: Path) -> Path { "{folder}/started" }

// Call this once something has been saved, and before any verdict is given.
pub fn mark_started(folder: Path) fails Failure {
  keep_trying(() => io.save(marker(folder), ""), e => e.reason is :other | :full) catch e {
    fail Failure { reason: "{e}" }
  }
}

// Makes `first_change` in a turn, and then runs `rest`. The log's writer works beside both, but
// only starts once that turn has been taken, so every snapshot has the first change.
pub fn with_writer<E>(clock: SteadyClock, first_change: fn() fails Failure, rest: fn() fails E)
    fails Failure | E {
  turn_taken = tasks.Notify.new()
  tasks.cancel_when(
    () => {
      _ = in_turn(() => {
        turn_taken.wake_all()
        first_change()
      })

      rest()
    },
    () => {
      _ = turn_taken.wait()
      run_writer(clock)
    },
  )
}

// Syncs records, and now and then replaces them with a snapshot, until it's canceled.
fn run_writer(clock: SteadyClock) {
  wal.run_writer(
    checkpoint => {
      chunks = in_turn(() => {
        checkpoint.set_last_seq(wal.last_seq())
        State.snapshot(clock.save_time())
      }) else return false

      for chunk in take chunks {
        checkpoint.put(chunk)
        if not checkpoint.yield_now() { return false }
      }

      true
    },
    chunk => decode_chunk(chunk) is not none,
  )
}

// Call this in the same turn as the change. A snapshot that was taken in between would already have
// the change, and a restart would make it twice.
pub fn add(records: [Record], time: SaveTime) fails Failure {
  claim if succeeds { records.is_empty() or wal.write returned _ }

  if records.is_empty() { return }
  chunk = encode_chunk(records, time)

  // The log refuses records for a moment after any sync has failed, even one of its own.
  _ = tasks.uncanceled(forever, () => {
    keep_trying(() => wal.write(chunk), reason => reason is :busy | :full)
  }) catch reason {
    fail Failure { reason: "saving failed: {reason}" }
  }
}

// Waits until all that has been added would survive a power cut.
pub fn sync() fails Failure {
  claim if succeeds {
    last wal.last_seq returned newest and last wal.wait_synced(newest) returned true
  }

  if not tasks.uncanceled(forever, () => wal.wait_synced(wal.last_seq())) {
    fail Failure { reason: "saving failed: the disk didn't confirm a write" }
  }
}

// Replaces all of the records with a snapshot.
pub fn compact() fails Failure { keep_trying(try_to_compact, _ => true) }

fn try_to_compact() fails Failure {
  if not wal.checkpoint_now() {
    fail Failure { reason: "saving failed: a snapshot couldn't be written" }
  }
}
