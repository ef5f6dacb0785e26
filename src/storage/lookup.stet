// Reads the journal. It takes no locks and changes nothing, so it can run beside a test.
pub module

import error
import io
import rules/run { Run, RunId, Serial }
import ./layout
import ./leftover
import ./record
import ./run_log { DamagedLog }
import ./stored { StoredRun }
import ./summary { Summary }

// Nearly every summary fits in this much of its file.
const usual_summary_bytes = 1024

const log_read_attempts = 3

// The ids to look up, and why any serial's folder couldn't be read.
pub data Found { ids: List<RunId>, failures: List<io.Error> = [] }

// Returns the ids to look up for this serial, in order.
pub fn ids(root: Path, serial: Serial) -> List<RunId> fails io.Error {
  claim if succeeds {
    is_in_order(result) and every id in result { id.serial == serial }
  }

  // None of the runs that were found is left out.
  claim if succeeds {
    any layout.logged_ids(_) returned logged {
      every id in logged {
        if id.serial == serial { result.has(id) }
      }
    }
  }

  claim if succeeds {
    any layout.finished_ids(_, of) returned finished {
      of == serial and every id in finished { result.has(id) }
    }
  }

  // The logs come first, so that a run which finishes meanwhile isn't missed.
  logged = layout.logged_ids(root).filter(id => id.serial == serial)
  in_order(logged + layout.finished_ids(root, serial))
}

// Does the same for every serial. One whose folder can't be read doesn't hide the others.
pub fn all_ids(root: Path) -> Found fails io.Error {
  claim if succeeds { is_in_order(result.ids) }

  // None of the runs that were found is left out, and no failure goes unreported.
  claim if succeeds {
    any layout.logged_ids(_) returned logged {
      every id in logged { result.ids.has(id) }
    }
  }

  claim if succeeds {
    every layout.finished_ids(_, _) returned finished {
      every id in finished { result.ids.has(id) }
    }
  }

  claim if succeeds and result.failures.is_empty() { layout.finished_ids never failed _ }

  // As above, the logs come first.
  var found = layout.logged_ids(root), failures = List<io.Error>()
  for serial in layout.serials(root) {
    finished = layout.finished_ids(root, serial) catch e {
      failures.push(e)
      continue
    }

    found.append(finished)
  }

  Found { ids: in_order(found), failures }
}

// A serial's latest run is its last.
spec fn is_in_order(found: [RunId]) -> Bool {
  every later in 0..found.size {
    every earlier in 0..later {
      if found[earlier].serial == found[later].serial {
        found[earlier].number <= found[later].number
      }
    }
  }
}

fn in_order(found: [RunId]) -> List<RunId> {
  claim is_in_order(result)
  claim every id in found { result.has(id) }
  claim every id in result { found.has(id) }

  var sorted = found.sorted_by(id => (id.serial[..], id.number))
  sorted.dedup()
  sorted
}

// Returns ids that include those of all the open runs, without going through the finished ones.
pub fn possibly_open_ids(root: Path) -> List<RunId> fails io.Error { layout.logged_ids(root) }

// Returns none if there's no such run.
pub fn load(root: Path, id: RunId) -> StoredRun? fails DamagedLog | error.Error | io.Error {
  claim if succeeds and result is some(run) { run.id() == id }

  if load_finished(root, id) is some(finished) { return finished }

  // If the run finishes meanwhile, its log is removed as it's read. So the record has the last
  // word.
  logged = load_log(root, id) catch e { return load_finished(root, id) else fail e }
  if load_finished(root, id) is some(finished) { finished } else { :whole(try logged) }
}

// Returns none if there's no such run. It checks only the size of the rest of a finished run's
// file.
pub fn load_summary(root: Path, id: RunId) -> Summary? fails DamagedLog | error.Error | io.Error {
  claim if succeeds and result is some(summary) { summary.id == id }

  if read_summary(layout.record_file(root, id)) is some(summary)
      and summary.id == id
      and not io.exists(layout.log_folder(root, id)) {
    return summary
  }

  match try load(root, id) {
    :whole(run) => Summary(run)
    :damaged(run) => Summary.of_damaged(run)
  }
}

fn read_summary(path: Path) -> Summary? {
  file = io.open(path) catch io.Error { reason: :missing, .. } { return none }
  size = file.size()
  record.decode_summary(try file.read_exact(0, min(size, usual_summary_bytes)), size)
}

fn load_finished(root: Path, id: RunId) -> StoredRun? {
  finished = try record.load(root, id)
  leftover.check(root, finished)
  finished
}

// A log is busy if another process rewrites it meanwhile, as one does when it resumes the run.
fn load_log(root: Path, id: RunId) -> Run? {
  folder = layout.log_folder(root, id)
  for _ in 1..log_read_attempts {
    return run_log.read(folder, id) catch error.Error { cause: :busy, .. } { continue }
  }

  run_log.read(folder, id)
}
