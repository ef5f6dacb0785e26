// The files that a session holds while its run is open. Anyone may move a journal meanwhile, or put
// another in its place, so they're checked before anything is saved.
pub module

import error
import io
import tasks
import rules/run { Run, RunId }
import ./layout
import ./record
import ./run_log { DamagedLog, RunLog, is_safe_to_remove }

// The serial stays locked for as long as this is held. The Stats say which folders and files the
// run's names led to when it was taken over.
internal unique type RunFiles {
  root: Path,
  internal log: RunLog,
  lock: io.Lock,
  serial_folder: io.Stat?,
  log_parts: List<io.Stat?>,
}

// The journal no longer has the run's own log, so nothing may be saved in it.
pub data Replaced { folder: Path }

pub Replaced is Shown {
  fn text(self) -> LogLine {
    "the log {@folder} or its journal was moved, replaced or changed, so the run is left open"
  }
}

internal fn RunFiles.new(root: Path, id: RunId, take log: RunLog, take lock: io.Lock) -> RunFiles
    fails io.Error {
  serial_folder = io.stat(layout.serial_folder(root, id.serial))
  RunFiles {
    root,
    log,
    lock,
    serial_folder,
    log_parts: run_log.stat_parts(layout.log_folder(root, id)),
  }
}

// Fails if one of the run's names no longer leads to the same folder or file. It reads no contents,
// so it's quick enough to come before each measurement. A log that's been deleted passes, since a
// record is then the only way to keep its measurements.
internal fn RunFiles.check_not_moved(self, id: RunId) fails Replaced | io.Error {
  folder = layout.log_folder(@root, id)
  if not is_same(@serial_folder, io.stat(layout.serial_folder(@root, id.serial))) {
    fail Replaced { folder }
  }

  for at, part in run_log.stat_parts(folder) {
    if not is_same(@log_parts[at], part) and not run_log.is_deleted(@log, folder) {
      fail Replaced { folder }
    }
  }
}

fn is_same(before: io.Stat?, now: io.Stat?) -> Bool {
  before is some(first) and now is some(second) and first.is_same_file(second)
}

// Also fails if the log no longer holds just this run, since a file that's written over in place is
// still the same file. It reads the whole log, so it's only for the end of a session.
internal fn RunFiles.check_not_moved_or_overwritten(self, run: Run)
    fails Replaced | error.Error | io.Error {
  @check_not_moved(run.id)
  folder = layout.log_folder(@root, run.id)
  logged = run_log.read(folder, run.id) catch DamagedLog(_) { fail Replaced { folder } }
  is_own = match logged {
    some(found) => found.opening() == run.opening() and found.measurements == run.measurements
    none => run_log.is_deleted(@log, folder)
  }

  if not is_own { fail Replaced { folder } }
}

// Saves the run's record, and then removes its log.
internal fn RunFiles.save(self, finished: Run) fails Replaced | error.Error | io.Error {
  // An existing record is never replaced, and the log outlives the save.
  claim if succeeds { io.save_new returned _ }
  claim before run_log.remove(_) { io.save_new returned _ }
  claim never uses files except [files.read, io.save_new, run_log.remove]

  // It's this run's file that's saved, with this run's bytes, and this run's log that's removed.
  claim before io.save_new(path, saved, _) {
    path == layout.record_file(@root, finished.id) and saved == record.encode(finished)
  }

  claim before run_log.remove(folder) { folder == layout.log_folder(@root, finished.id) }

  // Nothing is saved in a journal that has taken the place of the run's own.
  claim before io.save_new(_, _, _) {
    RunFiles.check_not_moved_or_overwritten(run: finished) returned _
  }

  // Whatever log has that name by now, the record has all of its measurements.
  claim before run_log.remove(folder) { is_safe_to_remove(folder, finished) }

  // A shutdown cancels the task, and that's just when a run has to be saved.
  tasks.uncanceled(forever, () => {
    @check_not_moved_or_overwritten(finished)
    io.save_new(layout.record_file(@root, finished.id), record.encode(finished))
    run_log.remove(layout.log_folder(@root, finished.id)) catch e {
      Log.line("harness: the run is saved, but its log couldn't be removed: {e}")
    }
  })
}
