// Lists runs, and offers the open ones for resumption.
pub module

import io
import time
import unicode
import rules/run { Serial }
import storage/lookup
import storage/summary { Summary }
import ./survey { Printout, Survey }
import ./wording { resumption, status }

// Lists the runs that match both filters, in the order they were opened.
pub fn runs(root: Path, serial: Serial?, date: time.Date?) -> Printout fails io.Error {
  var survey = Survey(root)
  var rows: List<List<Text>> = [["SERIAL", "RUN", "OPENED", "MEASURED", "STATUS"]]
  rows.append(survey.pick(serial, date).map(row))
  survey.printout(unicode.format_table(rows, [:left, :right, :left, :right]))
}

fn row(summary: Summary) -> List<Text> {
  [
    summary.id.serial,
    "{summary.id.number}",
    time.format_ms(summary.opened),
    progress(summary),
    status(summary.state),
  ]
}

fn progress(summary: Summary) -> Text {
  (some(measured), some(pairs)) = (summary.measured, summary.pairs) else return "?"
  "{measured}/{pairs}"
}

// Has a line for each open run, apart from that of the serial `except`.
pub fn offers(root: Path, except: Serial? = none) -> Printout fails io.Error {
  var survey = Survey(root), text = ""
  for id in lookup.possibly_open_ids(root) {
    if id.serial == except { continue }
    run = survey.load_whole(id) else continue
    if run.state is :open { text.add("{id.title()} is open: {resumption(run)}\n") }
  }

  survey.printout(text)
}
