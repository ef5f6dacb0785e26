// What happens to a log that's found beside the record with its number. A crash leaves one if it
// comes between saving a record and removing its log, and staff may put one back from a copy.
pub module

import error
import io
import rules/run { Measurement, Run, RunId, Serial }
import ./layout
import ./record
import ./run_log { DamagedLog, is_safe_to_remove }
import ./stored { StoredRun }

// What a log is to its record, and what a command that reads or writes the serial does about it.
type Finding =
  // The record has all that the log has. A reader goes on, and a writer removes the log.
  | redundant
  // The run was voided as damaged, so its record has no measurements. Both go on, and the log
  // stays.
  | kept
  // A reader goes on, since the log may be in the middle of its removal. A writer holds the lock,
  // so it knows better, and stops.
  | unreadable(error.Error)
  // Both stop until staff move the log away.
  | conflicting(Conflict)

// A log that's moved away frees its run's number, so two runs can have one id. And a run may be
// finished from an older copy of its log.
table Conflict | message: LogLine {
  another_run  | "is of another run than the record with its number"
  unrecorded   | "has a measurement that the record with its number lacks"
}

fn Conflict.error(self, folder: Path) -> error.Error {
  error.other("the log {folder} {@message}: move it away")
}

// For a reader, which holds no lock. Fails if the run has a log that contradicts its record.
internal fn check(root: Path, finished: StoredRun) fails error.Error | io.Error {
  folder = layout.log_folder(root, finished.id())
  if not io.exists(folder) { return }
  sync_records(root, finished.id().serial)
  match examine(folder, finished) {
    :redundant | :kept | :unreadable(_) => {}
    :conflicting(conflict) => fail conflict.error(folder)
  }
}

// For a writer, which holds the serial's lock. Removes the serial's redundant logs, and returns the
// ids of the logs that have no record.
internal fn clear_away(root: Path, serial: Serial) -> List<RunId> fails error.Error | io.Error {
  claim if succeeds {
    every id in result { id.serial == serial }
  }

  // A log is removed only if its own run has a whole record, whose name has been synced, and which
  // has every measurement of the log.
  claim before run_log.remove(folder) {
    any record.load(journal, id) returned some(finished) {
      journal == root
        and id.serial == serial
        and folder == layout.log_folder(root, id)
        and finished is :whole(recorded)
        and examine(folder, finished) returned :redundant
        and is_safe_to_remove(folder, recorded)
        and io.sync(layout.serial_folder(root, serial)) returned _
    }
  }

  claim never uses files except [files.read, io.sync, run_log.remove]

  var unfinished = List<RunId>()
  for id in layout.logged_ids(root) {
    if id.serial != serial { continue }
    finished = record.load(root, id) else {
      unfinished.push(id)
      continue
    }

    folder = layout.log_folder(root, id)
    match examine(folder, finished) {
      :redundant => {
        sync_records(root, serial)
        run_log.remove(folder)
      }
      :kept => sync_records(root, serial)
      :unreadable(failure) => fail failure
      :conflicting(conflict) => fail conflict.error(folder)
    }
  }

  unfinished
}

// While the log is still there, whoever saved the record may not have synced its name. A power loss
// could then reopen a run that had been shown as ended, or lose one whose log had been removed.
fn sync_records(root: Path, serial: Serial) { io.sync(layout.serial_folder(root, serial)) }

fn examine(folder: Path, finished: StoredRun) -> Finding {
  // A log that can be read conflicts exactly when it's another run's, or has a measurement that a
  // whole record lacks.
  claim if run_log.read never failed _ {
    any run_log.read(of, _) returned logged {
      of == folder
        and (result is :conflicting(_))
          == (logged is some(run) and match finished {
            :whole(recorded) => run.opening() != recorded.opening()
              or any pair, taken in run.measurements { recorded.measurements.get(pair) != taken }
            :damaged(recorded) => recorded.opened is some(opened) and run.opened != opened
          })
    }
  }

  claim if result is :redundant { finished is :whole(_) and run_log.read never failed _ }

  log = read(folder, finished.id())
  match finished {
    :whole(recorded) => match log {
      :sound(some(run)) if run.opening() != recorded.opening() => :conflicting(:another_run)
      _ if not recorded.has_all(log.measurements()) => :conflicting(:unrecorded)
      :sound(_) => :redundant
      :unsound(failure, _) => :unreadable(failure)
    }
    :damaged(recorded) => match log {
      :sound(some(run)) if recorded.opened is some(opened) and run.opened != opened =>
        :conflicting(:another_run)
      else => :kept
    }
  }
}

// A sound log has no run if it's empty or gone.
type Contents = sound(Run?) | unsound(failure: error.Error, readable: List<Measurement>)

fn read(folder: Path, id: RunId) -> Contents {
  :sound(run_log.read(folder, id) catch e {
    // It's no longer a DamagedLog, since its number has a record, and so voiding can't end it.
    failure = error.other("{e}")
    return :unsound(failure, if e is DamagedLog(damage) { damage.measurements } else { [] })
  })
}

// Every measurement counts, even beyond the tally, which may be lost or from an older copy.
fn Contents.measurements(self) -> List<Measurement> {
  match self {
    :sound(some(run)) => run.measurements.values()
    :sound(none) => []
    :unsound(_, readable) => readable
  }
}
