// The write-ahead log of an open run: its opening, and then each measurement. It never has a
// checkpoint, since every entry is still needed.
import bytes { Bytes }
import error
import system
import rules/run { Measurement, Opening, Run, RunId }
import server/wal

internal type Entry = opened(Opening) | measured(Measurement)
Entry is Bytes { is_saved = true }

const log_name = "log"

// Opens the log for writing, and returns the run that it holds. That's none if the log is new, or
// if a crash came before the opening was saved.
internal fn open(folder: Path, id: RunId) -> (wal.BlockingLog, Run?) fails error.Error {
  claim if succeeds { is_open_run(result.1, id) }

  var replayed: Run? = none
  log = wal.open_blocking(folder, log_name, entry => replay(edit replayed, id, entry))
  (log, replayed)
}

// Returns the run without changing or locking its log.
internal fn read(folder: Path, id: RunId) -> Run? fails error.Error {
  claim if succeeds { is_open_run(result, id) }

  var replayed: Run? = none
  wal.read(
    folder,
    log_name,
    entry => replay(edit replayed, id, entry),
  ) catch error.Error { cause: :missing, .. } {
    return none
  }

  replayed
}

// Returns once the entry is on disk.
internal fn append(edit log: wal.BlockingLog, entry: Entry) fails error.Error {
  claim if succeeds { wal.BlockingLog.append returned _ }
  claim before wal.BlockingLog.append(_, saved) { bytes.try_decode<Entry>(saved) == entry }

  log.append(bytes.encode(entry))
}

// The library warns that a log is new when it gets its first entry. That's only noise here, where
// every run has a new one.
internal fn append_opening(edit log: wal.BlockingLog, opening: Opening) fails error.Error {
  with Log = Silence {} { append(edit log, :opened(opening)) }
}

type Silence {}

Silence is Log {
  fn line(self, _line: LogLine) {}
  fn record(self, _record: system.LogRecord) {}
  fn is_enabled(self, _level: system.LogLevel) -> Bool { false }
}

spec fn is_open_run(replayed: Run?, id: RunId) -> Bool {
  if replayed is some(run) { run.id == id and run.state is :open }
}

// Returns false if the entry can't be the next one in this run's log.
fn replay(edit replayed: Run?, id: RunId, saved: [u8]) -> Bool {
  claim if is_open_run(old replayed, id) { is_open_run(replayed, id) }

  // An opening begins the run, and a measurement is added after those that came before it.
  claim if bytes.try_decode<Entry>(saved) is some(:opened(opening))
      and old replayed is none
      and opening.id == id {
    result and replayed is some(run) and run.opening() == opening and run.measurements.is_empty()
  }

  claim if bytes.try_decode<Entry>(saved) is some(:measured(taken))
      and old replayed is some(before) {
    result == (before.refusal(taken.pair) is none)
      and if result {
        replayed is some(run)
          and run.opening() == before.opening()
          and run.measurements.values() == before.measurements.values() + [taken]
      }
  }

  entry = bytes.try_decode<Entry>(saved) else return false
  match entry {
    :opened(opening) => {
      if replayed is not none or opening.id != id { return false }
      replayed = Run(opening)
    }
    :measured(measurement) => {
      edit run = replayed else return false
      run.measure(measurement) catch _ { return false }
    }
  }

  true
}
