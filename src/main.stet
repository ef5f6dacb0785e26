// The command line of the harness test run journal.
import cli
import error
import io
import settings
import sockets
import system
import tasks
import time
import unicode
import command/characters
import command/faults
import command/listing
import command/map_file
import command/report
import command/session
import command/survey { Printout }
import command/tester
import rules/connector_map { ConnectorMap }
import rules/run { Reason, Run, RunNumber, Serial }
import storage/layout
import storage/leftover
import storage/lookup
import storage/open_run { OpenRun }
import storage/run_files { Replaced }
import storage/run_log { DamagedLog }
import storage/stored { StoredRun }

// A finished run's file is never replaced or removed: these are the only ways to change the disk.
claim never uses files except [
  files.read,
  io.make_folders,
  io.lock,
  io.sync,
  run_log.open,
  run_log.append,
  run_files.RunFiles.save,
  open_run.BlockedRun.void,
  leftover.clear_away,
]

// No other reader may take input that's meant for the next session.
claim never uses Stdin except [tester.read_line]

// No run is opened under a serial that has a character which staff can't see.
claim before open_run.start(_, serial, _) {
  every c in serial.char_list() { not unicode.is_default_ignorable(c) }
}

// Keeps a journal of cable harness test runs.
data Options {
  journal: cli.File?,  // the journal's folder, in place of $HARNESS_JOURNAL or ./journal
  command: Command,
}

type Command =
  | start(serial: Text, map: cli.File)  // open a run, and read measurements from standard input
  | resume(serial: Serial?)  // continue an interrupted run, or with no serial show the open runs
  | void(serial: Serial, reason: Reason)  // void an interrupted run
  | list(Filters)  // list runs, oldest first
  | report(serial: Serial, ReportOptions)  // show which pairs failed, and by how much
  | faults(FaultsOptions)  // name a run's faults, or with no serial show which recur

data Filters {
  serial: Serial?,   // only this harness's runs
  date: time.Date?,  // only runs that were opened on this day, in UTC
}

data ReportOptions {
  run: RunNumber?,  // which of the serial's runs, if not the latest
  all: Bool,        // show every measurement
}

data FaultsOptions {
  serial: Serial?,
  run: RunNumber?,   // which of the serial's runs, if not the latest
  date: time.Date?,  // with no serial, only runs that were opened on this day, in UTC
}
  where serial is none or date is none, "--date can't be used with a serial",
    serial is not none or run is none, "--run needs a serial"

Options is cli.Cli { journal as "--journal FOLDER", command as "COMMAND" }
Filters is cli.Cli { serial as "--serial SERIAL", date as "--date YYYY-MM-DD" }
ReportOptions is cli.Cli { run as "--run NUMBER" }

FaultsOptions is cli.Cli {
  serial as "SERIAL", run as "--run NUMBER", date as "--date YYYY-MM-DD"
}

table Exit    | code: u8 {
  success     | 0
  failed_test | 1
  trouble     | 2
  voided      | 3
  interrupted | 4
}

// The last line that a session prints, and its exit code.
table Ending  | line: Str     | exit: Exit {
  passed      | "sealed pass" | :success
  failed      | "sealed fail" | :failed_test
  voided      | "voided"      | :voided
  interrupted | "interrupted" | :interrupted
}

// How long a session has to end its run after a signal, before it's killed.
const shutdown_grace = 30s

fn main() -> u8 {
  exit = execute(cli.read<Options>("harness")) catch e {
    if e is cli.Error(usage) { return cli.report(usage) }
    return io.report(Exit.trouble.code, "harness: {e}")
  }

  exit.code
}

fn execute(options: Options) -> Exit {
  // Only staff can give up on a damaged log.
  claim if options.command is not :void(_, _) { open_run.BlockedRun.void never called }

  root = options.journal?.path() else settings.path("HARNESS_JOURNAL") else "journal"
  match options.command {
    :start(word, map_path) => {
      serial = new_serial(word)
      map = read_map(map_path.path())
      offer_other_runs(root, serial)
      run_session(() => open_run.start(root, serial, map))
    }
    :resume(some(serial)) => {
      offer_other_runs(root, serial)
      run_session(() => open_run.resume(root, serial))
    }
    :resume(none) => {
      require_journal(root)
      print(listing.offers(root))
    }
    :void(serial, reason) => void_run(root, serial, reason)
    :list(filters) => {
      require_journal(root)
      print(listing.runs(root, filters.serial, filters.date))
    }
    :report(serial, choices) => {
      require_journal(root)
      print(report_on(root, serial, choices))
    }
    :faults(choices) => {
      require_journal(root)
      print(name_faults(root, choices))
    }
  }
}

// A mistyped folder mustn't look like a journal with no runs.
fn require_journal(root: Path) {
  if not layout.is_journal(root) { fail error.other("there's no journal at {root}") }
}

fn print(printout: Printout) -> Exit {
  claim never uses files

  io.with_stdout(add => add(printout.text))
  if printout.is_complete { :success } else { :trouble }
}

fn report_on(root: Path, serial: Serial, choices: ReportOptions) -> Printout {
  text = match pick_run(root, serial, choices.run) {
    :whole(run) => report.render(run, choices.all)
    :damaged(run) => report.render_damaged(run, layout.log_folder(root, run.id))
  }

  Printout { text }
}

fn name_faults(root: Path, choices: FaultsOptions) -> Printout {
  // It changes nothing and takes no lock, so it can run beside a test.
  claim never uses files except [files.read, io.sync]

  serial = choices.serial else return faults.summarize(root, choices.date)
  text = match pick_run(root, serial, choices.run) {
    :whole(run) => faults.render(run)
    :damaged(run) => faults.render_damaged(run)
  }

  Printout { text }
}

// Returns the serial's run with this number, or with none its latest.
fn pick_run(root: Path, serial: Serial, number: RunNumber?) -> StoredRun {
  for id in reverse lookup.ids(root, serial) {
    if number is some(wanted) and wanted != id.number { continue }
    return lookup.load(root, id) else continue
  }

  fail error.other("{serial} has no such run")
}

// Whoever tests next after a crash hears of the runs that it left open.
fn offer_other_runs(root: Path, serial: Serial) {
  for offer in listing.offers(root, except: serial).text.lines() {
    io.print_error("harness: {offer}")
  }
}

// Signals are caught from before the run is opened, so that none can leave it dangling.
fn run_session(open: fn() -> OpenRun fails DamagedLog | error.Error | io.Error) -> Exit {
  (exit, received) = sockets.until_signal([:int, :term, :hup], shutdown_grace, () => {
    ending = ending_of(session.serve(tasks.uncanceled(forever, open))) catch Replaced(replaced) {
      Log.line("harness: {replaced}")
      Ending.interrupted
    }

    announce(ending)
    ending.exit
  }) catch DamagedLog(damage) {
    fail error.other("{damage}: restore the log or void the run")
  }

  // Shells expect a program to end by the signal that it received.
  if received is some(signal) { Signals.exit_with_signal(signal) }
  exit
}

data SerialOperand { serial: Serial }
SerialOperand is cli.Cli { serial as "SERIAL" }

// A Serial may have an invisible character, since old runs' do. That's looked for first, so that
// it's named even if it's also a control character.
fn new_serial(word: Str) -> Serial {
  if characters.first_invisible(word) is some(c) {
    name = system.unquoted_line(characters.code_point(c))
    fail error.other("SERIAL: has the invisible character {name}")
  }

  // Any other bad serial is refused by `cli`, in the same words as for the other commands.
  _ = cli.parse<SerialOperand>("harness", ["--", word])
  Serial.of(word) else panic("cli has accepted it")
}

fn read_map(path: Path) -> ConnectorMap {
  map_file.parse(io.read_text(path)) catch map_file.InvalidMap(invalid) {
    fail error.other("{path}: {system.unquoted_line(invalid.message)}")
  }
}

fn void_run(root: Path, serial: Serial, reason: Reason) -> Exit {
  ending: Ending = match take open_run.reopen(root, serial) {
    :sound(open) => ending_of(session.finish(open, reason))
    :blocked(blocked) => {
      blocked.void(reason)
      :voided
    }
  }

  announce(ending)
  if ending is not :voided {
    fail error.other("every pair was already measured, so the run was sealed and not voided")
  }

  :success
}

fn ending_of(run: Run) -> Ending {
  // Only a sealed pass is a success.
  claim (result.exit is :success) == (run.state is :sealed(:pass, _))

  match run.state {
    :sealed(:pass, _) => :passed
    :sealed(:failed, _) => :failed
    :voided(_, _) => :voided
    :open => :interrupted
  }
}

// The run's end is already saved, so the exit code tells it even if nobody is reading.
fn announce(ending: Ending) {
  as_cleanup(() => io.write_stdout("{ending.line}\n")) catch e { Log.line("harness: {e}") }
}
