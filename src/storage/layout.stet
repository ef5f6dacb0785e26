// Where a journal's files are:
//
//     open/SERIAL.NUMBER/         the log of a run that's open
//     finished/SERIAL/NUMBER      a run that's sealed or voided
//
// A run is finished from the moment that its file in finished/ exists, even if a crash has left its
// log behind. If it was voided because its log was damaged, that log stays in open/ for good.
pub module

import io
import rules/run { RunId, RunNumber, Serial }

internal fn logs_folder(root: Path) -> Path { "{root}/open" }

fn records_folder(root: Path) -> Path { "{root}/finished" }

// An empty folder is a journal with no runs.
pub fn is_journal(root: Path) -> Bool fails io.Error {
  if not io.exists(root) { return false }

  // The listing comes first, since the journal's first run may be opened meanwhile.
  io.list_names(root).is_empty() or is_folder(logs_folder(root)) or is_folder(records_folder(root))
}

fn is_folder(path: Path) -> Bool { io.stat(path)?.kind == :folder }

pub fn log_folder(root: Path, id: RunId) -> Path { "{logs_folder(root)}/{log_name(id)}" }

internal fn serial_folder(root: Path, serial: Serial) -> Path {
  "{records_folder(root)}/{escape(serial)}"
}

internal fn record_file(root: Path, id: RunId) -> Path {
  "{serial_folder(root, id.serial)}/{id.number}"
}

// Returns the runs that have a log. Some may be finished, or may never have been opened.
internal fn logged_ids(root: Path) -> List<RunId> fails io.Error {
  names_in(logs_folder(root)).filter_map(name => parse_log_name(name))
}

internal fn finished_ids(root: Path, serial: Serial) -> List<RunId> fails io.Error {
  claim if succeeds {
    every id in result { id.serial == serial }
  }

  names_in(serial_folder(root, serial))
    .filter_map(name => RunId { serial, number: try parse_number(name) })
}

internal fn serials(root: Path) -> List<Serial> fails io.Error {
  names_in(records_folder(root)).filter_map(name => unescape(name))
}

// Folders are made when they're first needed.
fn names_in(folder: Path) -> List<Text> {
  io.list_names(folder) catch io.Error { reason: :missing, .. } { [] }
}

fn log_name(id: RunId) -> Text { "{escape(id.serial)}.{id.number}" }

// This and the two below return none for a name that the journal doesn't make, such as the
// temporary file of a save.
fn parse_log_name(name: Str) -> RunId? {
  (serial, number) = name.cut('.')
  RunId { serial: try unescape(serial), number: try parse_number(try number) }
}

fn parse_number(name: Str) -> RunNumber? {
  number = try RunNumber.of(try name.to_int())
  if "{number}" == name { number } else { none }
}

fn unescape(name: Str) -> Serial? {
  serial = try Serial.of(try (try name.bytes.percent_decode()).into_text())
  if escape(serial) == name { serial } else { none }
}

// The result has no slash and no dot.
fn escape(serial: Serial) -> Text { serial.percent_encode().replace(".", "%2E") }

test "any run can be found again by its log's name" (id: RunId) {
  expect parse_log_name(log_name(id)) == id
}

expect log_name(RunId { serial: "../W1", number: 2 }) == "%2E%2E%2FW1.2"
expect [".DS_Store", "H1", "H1.0", "H1.01", "H1.1.bak"].all(name => parse_log_name(name) is none)
