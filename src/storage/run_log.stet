// The write-ahead log of an open run: its opening, and then each measurement. It never has a
// checkpoint, since every entry is still needed.
pub module

import bytes { Bytes }
import error
import file_details
import io
import system
import tasks
import rules/run { Measurement, Opening, Run, RunId }
import server/wal

internal type Entry = opened(Opening) | measured(Measurement)
Entry is Bytes { is_saved = true }

const log_name = "log"

// A log that has lost its end looks to the library like one whose last write a crash tore. So a
// file beside it keeps a tally: its size is the number of entries that have been confirmed. A size,
// unlike a file's contents, can't be half written.
internal unique type RunLog { internal entries: wal.BlockingLog, entry_count: Int, tally: io.File }

// A log that has lost or changed what it held. One that's only busy, denied or hit by a read error
// fails in another way. It has its run's opening time and measurements, as far as they could be
// read.
pub data DamagedLog { folder: Path, opened: Moment?, measurements: List<Measurement> = [] }

pub DamagedLog is Shown {
  fn text(self) -> LogLine { "the log {@folder} is damaged" }
}

fn tally_file(folder: Path) -> Path { "{folder}/confirmed" }

// Describes what's now at the names of the log's folder and files.
internal fn stat_parts(folder: Path) -> List<io.Stat?> fails io.Error {
  [
    io.stat(folder),
    io.stat(tally_file(folder)),
    io.stat("{folder}/{log_name}.0"),
    io.stat("{folder}/{log_name}.1"),
  ]
}

// Whether the log is gone for good, and not just moved, with nothing in its place.
internal fn is_deleted(log: RunLog, folder: Path) -> Bool fails io.Error {
  not io.exists(folder) and file_details.metadata_of(log.tally).links == 0
}

// There's no tally before a log's first entry, or in a log that the first version wrote.
// Returns none if something other than a file has its name.
fn read_tally(folder: Path) -> Int? {
  stat = io.stat(tally_file(folder)) else return 0
  if stat.kind is :file { stat.size } else { none }
}

// A folder in a file's place, or the reverse, is damage too, since no later attempt can read it.
fn shows_damage(failure: error.Error) -> Bool {
  failure.cause is :damaged
    or system.fs_error_of(failure) is some(:is_folder | :not_folder | :not_file)
}

fn count_entries(replayed: Run?) -> Int {
  if replayed is some(run) { 1 + run.measurements.size } else { 0 }
}

// Opens the log for writing, and returns the run that it holds. That's none if the log is new, or
// if a crash came before the opening was saved.
internal fn open(folder: Path, id: RunId) -> (RunLog, Run?)
    fails DamagedLog | error.Error | io.Error {
  claim if succeeds { is_open_run(result.1, id) }

  // It changes only this log's files.
  claim never uses files except [files.read, wal.open_blocking, io.open_to_write]
  claim before io.open_to_write(path, _, _) { path == tally_file(folder) }

  // The library cuts off what it takes for a torn write, so the log is checked first.
  claim before wal.open_blocking(opened, _, _) { opened == folder and read(folder, id) returned _ }

  opened_at = read(folder, id)?.opened
  var replayed: Run? = none
  entries = wal.open_blocking(folder, log_name, entry => replay(edit replayed, id, entry)) catch e {
    // With no tally, only this call notices that one of the library's files is lost.
    if shows_damage(e) { fail DamagedLog { folder, opened: opened_at } }
    fail e
  }

  tally = io.open_to_write(tally_file(folder))
  (RunLog { entries, entry_count: count_entries(replayed), tally }, replayed)
}

// Returns the run without changing or locking its log.
internal fn read(folder: Path, id: RunId) -> Run? fails DamagedLog | error.Error | io.Error {
  claim if succeeds { is_open_run(result, id) }
  claim if succeeds {
    any read_tally(of) returned some(confirmed) {
      of == folder and count_entries(result) >= confirmed
    }
  }

  // The tally comes first, since a session may be adding to both.
  tally = read_tally(folder)
  var replayed: Run? = none
  wal.read(folder, log_name, entry => replay(edit replayed, id, entry)) catch e {
    if shows_damage(e) { fail damaged(folder, replayed) }
    if e.cause is not :missing { fail e }
  }

  if tally is some(confirmed) and count_entries(replayed) >= confirmed { return replayed }
  fail damaged(folder, replayed)
}

fn damaged(folder: Path, readable: Run?) -> DamagedLog {
  run = readable else return DamagedLog { folder, opened: none }
  DamagedLog { folder, opened: run.opened, measurements: run.measurements.values() }
}

// Whether this log has been read, and had no measurement that the record lacks or has differently.
internal spec fn is_safe_to_remove(folder: Path, recorded: Run) -> Bool {
  any read(of, _) returned logged {
    of == folder
      and if logged is some(run) {
        every pair, measurement in run.measurements {
          recorded.measurements.get(pair) == measurement
        }
      }
  }
}

internal fn remove(folder: Path) fails io.Error {
  claim never uses files except [io.remove, io.remove_tree]
  claim before io.remove(path, _) { path == tally_file(folder) }

  // The tally goes first, so that what a crash leaves of the rest can't look like damage.
  claim before io.remove_tree(path, _) { path == folder and io.remove returned _ }

  io.remove(tally_file(folder))
  io.remove_tree(folder)
}

// Returns once the entry is on disk, and in the tally.
internal fn append(edit log: RunLog, entry: Entry) fails error.Error | io.Error {
  claim if succeeds {
    wal.BlockingLog.append returned _ and io.File.sync returned _
  }

  claim before wal.BlockingLog.append(_, saved) { bytes.try_decode<Entry>(saved) == entry }
  claim never uses files except [wal.BlockingLog.append, io.File.resize, io.File.sync]

  // The tally never runs ahead of the log, so a crash can't look like damage.
  claim before io.File.resize(_, size) {
    wal.BlockingLog.append returned _ and size == old log.entry_count + 1
  }

  // A shutdown mustn't void the run without an entry that's already in its log.
  tasks.uncanceled(forever, () => {
    log.entries.append(bytes.encode(entry))
    log.entry_count += 1
    log.tally.resize(log.entry_count)
    log.tally.sync()
  })
}

// The library warns that a log is new when it gets its first entry. That's only noise here, where
// every run has a new one.
internal fn append_opening(edit log: RunLog, opening: Opening) fails error.Error | io.Error {
  with Log = Silence {} { append(edit log, :opened(opening)) }
}

type Silence {}

Silence is Log {
  fn line(self, _line: LogLine) {}
  fn record(self, _record: system.LogRecord) {}
  fn is_enabled(self, _level: system.LogLevel) -> Bool { false }
}

spec fn is_open_run(replayed: Run?, id: RunId) -> Bool {
  if replayed is some(run) { run.id == id and run.state is :open }
}

// Returns false if the entry can't be the next one in this run's log.
fn replay(edit replayed: Run?, id: RunId, saved: [u8]) -> Bool {
  claim if is_open_run(old replayed, id) { is_open_run(replayed, id) }

  // An opening begins the run, and a measurement is added after those that came before it.
  claim if bytes.try_decode<Entry>(saved) is some(:opened(opening))
      and old replayed is none
      and opening.id == id {
    result and replayed is some(run) and run.opening() == opening and run.measurements.is_empty()
  }

  claim if bytes.try_decode<Entry>(saved) is some(:measured(taken))
      and old replayed is some(before) {
    result == (before.refusal(taken.pair) is none)
      and if result {
        replayed is some(run)
          and run.opening() == before.opening()
          and run.measurements.values() == before.measurements.values() + [taken]
      }
  }

  entry = bytes.try_decode<Entry>(saved) else return false
  match entry {
    :opened(opening) => {
      if replayed is not none or opening.id != id { return false }
      replayed = Run(opening)
    }
    :measured(measurement) => {
      edit run = replayed else return false
      run.measure(measurement) catch _ { return false }
    }
  }

  true
}
