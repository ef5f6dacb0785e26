// The simulated test bench that this folder's tests run the real program on, and the helpers that
// more than one subject needs.
import io
import server/scenarios {
  HostProcess, becomes_true, main_host, read_file_bytes, run_command, start_command,
}
import storage/harm { Harm, harm }
import ../main { on_machine }

// A and C are a wire, and B is spare.
pub const map_text = "continuity 0.5\nisolation 1e6\npins A B C\nconnect A C\n"

pub const good_ab = "measure A B open\n"
pub const good_ac = "measure A C 0.1\n"
pub const good_bc = "measure B C 2e6\n"
pub const good_harness = good_ab + good_ac + good_bc

pub const byte_order_mark = "\u{FEFF}"

// A shell adds 128 to the number of the signal that ended a program.
pub const sigint_exit_code = 130
pub const killed_exit_code = 137
pub const sigterm_exit_code = 143

// Runs the scene on a machine that has the program, no journal, and `map_text` in the file map.
pub fn on_bench(scene: fn()) { on_machine([("map", map_text)], scene) }

// All that a session prints as it takes a good harness's readings, in map order, for a first run.
pub fn passing_transcript(serial: Str) -> Text {
  lines([
    "opened {serial} run 1",
    "next A B",
    "saved A B pass",
    "next A C",
    "saved A C pass",
    "next B C",
    "saved B C pass",
    "sealed pass",
  ])
}

pub fn lines(each_line: [Str]) -> Text { each_line.join("\n") + "\n" }

// Returns a session of H1 that has saved A B, and is waiting for more.
pub fn start_session() -> HostProcess {
  process = start_command("start H1 map")
  process.type_text(good_ab)
  expect becomes_true(5s, () => process.stdout().ends_with("next A C\n"))
  process
}

// Gives H1 a pass, and then an open run with two failed readings.
pub fn pass_then_interrupt() {
  _ = run_command("start H1 map", input: good_harness)
  _ = run_command("start H1 map", input: "measure A B 5\nmeasure A C 9\n")
}

// The files of that open run's log.
pub table LogFile | path: Path {
  entries         | "journal/open/H1.2/log.0"
  spare           | "journal/open/H1.2/log.1"
  tally           | "journal/open/H1.2/confirmed"
}

pub fn harm_log(file: LogFile, how: Harm, at: Size = 0) {
  main_host().run_function(() => harm(file.path, how, at) catch _ { panic("it wasn't harmed") })
}

// Returns a listing's rows, without the time at which each run was opened.
pub fn listed(filters: Str) -> List<Text> {
  result = run_command("list {filters}")
  expect result.exit_code == 0
  result.stdout.lines()[1..].map(line => {
    [serial, number, _, measured, status] = line.words().list() else panic("a row has five cells")
    "{serial} {number} {measured} {status}"
  })
}

// Each file and folder at or below this path, with a file's bytes.
pub fn snapshot(path: Path) -> List<(Text, List<u8>?)> {
  below = main_host().run_function(() => {
    io.walk(path, _ => true).map(entry => "{path}/{entry.name}") catch _ { [] }
  })

  (below + ["{path}"]).map(name => (Text(name), read_file_bytes(name)))
}

pub fn rename_on_bench(from: Path, to: Path) {
  main_host().run_function(() => io.rename(from, to) catch _ { panic("it wasn't moved") })
}

// A file that's already there is written over in place, as by cp.
pub fn copy_on_bench(from: Path, to: Path) {
  main_host().run_function(() => copy_tree(from, to) catch _ { panic("it wasn't copied") })
}

fn copy_tree(from: Path, to: Path) fails io.Error {
  if io.stat(from)?.kind == :folder {
    io.make_folders(to)
    for name in io.list_names(from) { copy_tree("{from}/{name}", "{to}/{name}") }
    return
  }

  file = io.open_to_write(to)
  file.resize(0)
  file.add(io.read(from))
}
