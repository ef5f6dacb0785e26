// Lists runs, and offers the open ones for resumption.
pub module

import io
import time
import unicode
import rules/run { Serial }
import storage/lookup
import storage/summary { Summary }
import ./wording { resumption, status }

// A run that can't be read is reported on standard error, and doesn't hide the others.
pub data Listing { text: Text, is_complete: Bool }

// Lists the runs that match both filters, in the order they were opened.
pub fn runs(root: Path, serial: Serial?, date: time.Date?) -> Listing fails io.Error {
  picked = pick(root, serial, date)
  var rows: List<List<Text>> = [["SERIAL", "RUN", "OPENED", "MEASURED", "STATUS"]]
  rows.append(picked.summaries.map(row))
  text = unicode.format_table(rows, [:left, :right, :left, :right])
  Listing { text, is_complete: picked.is_complete }
}

internal data Picked { summaries: List<Summary>, is_complete: Bool }

internal fn pick(root: Path, serial: Serial?, date: time.Date?) -> Picked fails io.Error {
  found = if serial is some(only) {
    lookup.Found { ids: lookup.ids(root, only) }
  } else {
    lookup.all_ids(root)
  }

  for failure in found.failures { Log.line("harness: {failure}") }
  var summaries = List<Summary>(), is_complete = found.failures.is_empty()
  for id in found.ids {
    loaded = lookup.load_summary(root, id) catch e {
      Log.line("harness: can't read {id.title()}: {e}")
      is_complete = false
      continue
    }

    if loaded is some(summary) and (date is none or time.date(summary.opened) == date) {
      summaries.push(summary)
    }
  }

  summaries.sort_by(summary => summary.opened)
  Picked { summaries, is_complete }
}

fn row(summary: Summary) -> List<Text> {
  [
    summary.id.serial,
    "{summary.id.number}",
    time.format_ms(summary.opened),
    progress(summary),
    status(summary.state),
  ]
}

fn progress(summary: Summary) -> Text {
  (some(measured), some(pairs)) = (summary.measured, summary.pairs) else return "?"
  "{measured}/{pairs}"
}

// Has a line for each open run, apart from that of the serial `except`.
pub fn offers(root: Path, except: Serial? = none) -> Listing fails io.Error {
  var text = "", is_complete = true
  for id in lookup.possibly_open_ids(root) {
    if id.serial == except { continue }
    loaded = lookup.load(root, id) catch e {
      Log.line("harness: can't read {id.title()}: {e}")
      is_complete = false
      continue
    }

    if loaded is some(:whole(run)) and run.state is :open {
      text.add("{id.title()} is open: {resumption(run)}\n")
    }
  }

  Listing { text, is_complete }
}
