// Keeps the state's records in the folder that `--data` names.
import bytes
import io
import tasks
import server/wal
import ./config { Config }
import ./service { Record, Service, State, decode_chunk }
import ./units { Instant }

// The folder is unusable, damaged or in use, or saving failed. The server has to stop.
pub data Failure { reason: LogLine }

pub data Opened { log: wal.Writer, service: Service, last_saved_at: Instant? }

// Locks the folder and replays what it holds. A new folder starts with `config`, and any other with
// the rules that were saved.
pub fn open(folder: Path, config: Config) -> Opened fails Failure {
  var service = Service.new(config), last_saved_at: Instant? = none
  var log = wal.open(folder, "journal", chunk => {
    for record in decode_chunk(chunk) else return false {
      if not service.replay(record) { return false }
      last_saved_at = record.time() else last_saved_at
    }

    true
  }) catch e {
    fail Failure { reason: e.detail() }
  }

  if last_saved_at is none
      and (io.exists(marker(folder)) catch e { fail Failure { reason: "{e}" } }) {
    fail Failure { reason: "the journal is damaged, since it has lost all that was saved" }
  }

  log.allow_blocking_syncs()
  Opened { log, service, last_saved_at }
}

// A journal whose files were emptied or removed looks like a new one. This file tells them apart.
fn marker(folder: Path) -> Path { "{folder}/started" }

// Call this once something has been saved, and before any verdict is given.
pub fn mark_started(folder: Path) fails Failure {
  io.save(marker(folder), "") catch e { fail Failure { reason: "{e}" } }
}

// Syncs records, and now and then replaces them with a snapshot, until it's canceled.
pub fn run_writer(now: concurrent fn() -> Instant) {
  wal.run_writer(
    checkpoint => {
      for chunk in take State.snapshot(now()) {
        checkpoint.put(chunk)
        if not checkpoint.yield_now() { return false }
      }

      true
    },
    chunk => decode_chunk(chunk) is not none,
  )
}

// There must be no wait between a change and this call. A snapshot that was taken in between would
// already have the change, and a restart would make it twice.
pub fn add(records: [Record]) fails Failure {
  claim if succeeds { records.is_empty() or wal.write returned _ }

  if records.is_empty() { return }
  var chunk = List<u8>()
  for record in records { bytes.encode_to(record, edit chunk) }
  _ = wal.write(chunk) catch reason { fail Failure { reason: "saving failed: {reason}" } }
}

// Waits until all that has been added would survive a power cut.
pub fn sync() fails Failure {
  claim if succeeds {
    last wal.last_seq returned newest and last wal.wait_synced(newest) returned true
  }

  if not tasks.uncanceled(forever, () => wal.wait_synced(wal.last_seq())) {
    fail Failure { reason: "saving failed: the disk didn't confirm a write" }
  }
}

// Replaces all of the records with a snapshot.
pub fn compact() fails Failure {
  if not wal.checkpoint_now() {
    fail Failure { reason: "saving failed: a snapshot couldn't be written" }
  }
}
