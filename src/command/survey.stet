// Reads many runs for one command. What can't be read is reported on standard error, and doesn't
// hide the rest.
pub module

import error
import io
import time
import rules/run { Run, RunId, Serial }
import storage/lookup
import storage/run_log { DamagedLog }
import storage/summary { Summary }

// What a command prints. It's incomplete if something that it should cover couldn't be read.
pub data Printout { text: Text, is_complete: Bool = true }

internal type Survey { root: Path, is_complete: Bool = true }

internal fn Survey.new(root: Path) -> Survey { Survey { root } }

// Returns the runs that match both filters, in the order they were opened.
internal fn Survey.pick(edit self, serial: Serial?, date: time.Date?) -> List<Summary>
    fails io.Error {
  found = if serial is some(only) {
    lookup.Found { ids: lookup.ids(@root, only) }
  } else {
    lookup.all_ids(@root)
  }

  for failure in found.failures { @report("{failure}") }
  var summaries = List<Summary>()
  for id in found.ids {
    summary = @read(id, lookup.load_summary) else continue
    if date is none or time.date(summary.opened) == date { summaries.push(summary) }
  }

  summaries.sort_by(summary => summary.opened)
  summaries
}

// Returns none if the run can't be read, doesn't exist or was voided as damaged.
internal fn Survey.load_whole(edit self, id: RunId) -> Run? {
  some(:whole(run)) = take @read(id, lookup.load) else return none
  run
}

internal fn Survey.printout(self, take text: Text) -> Printout {
  Printout { text, is_complete: @is_complete }
}

fn Survey.read<T: Owned>(
  edit self,
  id: RunId,
  load: fn(Path, RunId) -> T? fails DamagedLog | error.Error | io.Error,
) -> T? {
  load(@root, id) catch e {
    @report("can't read {id.title()}: {e}")
    none
  }
}

fn Survey.report(edit self, problem: LogLine) {
  Log.line("harness: {problem}")
  @is_complete = false
}
