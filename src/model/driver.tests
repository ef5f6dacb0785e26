// Drives the program and its model side by side on a scenario's machine, and compares all that the
// program prints.
import time
import server/scenarios {
  CommandResult, HostProcess, checkpoint, move_clock, power_loss, read_file_bytes, run_command,
  start_command, wait, write_file,
}
import ../end_to_end/bench { killed_exit_code, sigterm_exit_code }
import ./fault_model
import ./journal_model { Colors, Damage, Label, ModelRun, Pins, Sample, day_of, minute_of }

// `pair` is a position in map order, which wraps around. The last two measure every pair that's
// left, with good readings or with bad ones.
pub type Step = measure(pair: u8, is_reversed: Bool, sample: Sample) | pass_rest | fail_rest
pub type Steps = List<Step> where it.size <= 4

// How a session stops, unless every pair has been measured.
pub type Stop = end_input | pull | shut_down | kill | cut_power

// `start` uses the map of the serial's open run in place of `colors`, if it has one.
pub type Action =
  | start(label: Label, colors: Colors, steps: Steps, stop: Stop)
  | resume(label: Label, steps: Steps, stop: Stop)
  | void(label: Label)
  | damage_and_void(label: Label, loses_opening: Bool)
  | shift_date(is_forward: Bool)

// A session whose whole input is there from the start, and may go on after its run is sealed. Each
// reading has the parts of a `measure` step.
pub data PipedSession { readings: List<(u8, Bool, Sample)>, is_pulled: Bool }

type Driver { runs: List<ModelRun> = [], now: Moment }

// It starts just before midnight, so that runs span it.
fn Driver.new() -> Driver {
  Driver { now: time.parse("2027-03-01T23:57:00Z") else panic("it's a time") }
}

pub fn check(actions: [Action]) {
  var driver = Driver()
  for action in actions {
    driver.act(action)
    driver.check_overview()
  }

  driver.check_details()
}

// The sessions are all of one serial with three pins, so that they often repeat a pair.
pub fn check_piped(sessions: [PipedSession]) {
  var driver = Driver()
  for session in sessions {
    driver.pipe(session)
    driver.check_overview()
  }
}

// Whatever the program does next has a minute of its own.
fn Driver.tick(edit self) {
  @now += 1m
  move_clock(@now - Moment.from_ms(checkpoint().at))
}

fn Driver.find_open(self, label: Label) -> Int? {
  @runs.find_where(run => run.label == label and run.ending is none)
}

// Writes the map file for `start`. Returns the position of the run that it should take, and the
// first word that it should print.
fn Driver.prepare_start(edit self, label: Label, colors: Colors) -> (Int, Text) {
  open = @find_open(label)
  if open is none {
    number = @runs.count(run => run.label == label) + 1
    @runs.push(ModelRun { label, number, colors, opened: @now })
  }

  index = open else @runs.size - 1
  write_file("map", journal_model.map_text(@runs[index].colors))
  (index, if open is none { "opened" } else { "resumed" })
}

fn Driver.act(edit self, action: Action) {
  @tick()
  match action {
    :start(label, colors, steps, stop) => {
      (index, greeting) = @prepare_start(label, colors)
      @serve(index, start_command("start {label.serial} map"), greeting, steps, stop)
    }
    :resume(label, steps, stop) => {
      command = "resume {label.serial}"
      index = @find_open(label) else return expect_no_open_run(command)
      @serve(index, start_command(command), "resumed", steps, stop)
    }
    :void(label) => {
      reason = "scrapped at {minute_of(@now)}"
      command = "void {label.serial} '{reason}'"
      index = @find_open(label) else return expect_no_open_run(command)
      expect run_command(command) == CommandResult { stdout: "voided\n" }
      @runs[index].ending = :voided(reason, @now)
    }
    :damage_and_void(label, loses_opening) => {
      index = @find_open(label) else return
      folder = "journal/open/{label.serial.replace(".", "%2E")}.{@runs[index].number}"
      damage_log(folder, loses_opening)
      @act(:void(label))
      @runs[index].damage = Damage { folder, lost_opening: loses_opening }
      if loses_opening { @runs[index].opened = @now }
    }
    :shift_date(is_forward) => @now += if is_forward { 24h } else { -24h }
  }
}

// The log loses all that it held, or else is one entry short of its tally.
fn damage_log(folder: Str, loses_opening: Bool) {
  if loses_opening { return write_file("{folder}/log.0", "") }
  tally = read_file_bytes("{folder}/confirmed") else panic("the run is open")
  write_file("{folder}/confirmed", tally + [0])
}

fn expect_no_open_run(command: Str) {
  result = run_command(command)
  expect result.exit_code == 2 and result.stderr.ends_with("has no open run\n")
}

fn readings_of(step: Step, run: ModelRun) -> List<(Pins, Sample)> {
  pairs = run.pairs()
  match step {
    :measure(pair, _, sample) => [(pairs[Int(pair) % pairs.size], sample)]
    :pass_rest | :fail_rest => run.untested().reversed().map(pins => {
      is_low = run.is_wire(pins) == (step is :pass_rest)
      (pins, if is_low { Sample.low } else { Sample.open })
    })
  }
}

// Has the model take the step, unless its run has ended. Returns the lines that a tester sends for
// the step, and the replies to expect.
fn take_step(edit run: ModelRun, step: Step, now: Moment) -> (Text, Text) {
  var sent = "", replies = ""
  for (pins, sample) in readings_of(step, run) {
    spelling = if step is :measure(_, true, _) { pins.reversed() } else { pins }
    sent.add("measure {spelling.name()} {sample.text}\n")
    if run.ending is none { replies.add(run.measure(pins, sample, now)) }
  }

  (sent, replies)
}

fn Driver.pipe(edit self, session: PipedSession) {
  @tick()
  (index, greeting) = @prepare_start(:h1, [:red, :spare, :red])
  edit run = @runs[index]
  var input = "", expected = "{greeting} {run.title()}\n{run.prompt()}"
  for (pair, is_reversed, sample) in session.readings {
    (sent, replies) = take_step(edit run, :measure(pair, is_reversed, sample), @now)
    input.add(sent)
    expected.add(replies)
  }

  if session.is_pulled { input.add("void pulled\n") }
  (last_line, exit_code): (Str, Int) = match run.ending {
    some(_) => ("", if run.status() == "pass" { 0 } else { 1 })
    none if session.is_pulled => {
      run.ending = :voided("pulled", @now)
      ("voided\n", 3)
    }
    none => ("interrupted\n", 4)
  }

  expect run_command("start H1 map", input: input)
    == CommandResult { exit_code, stdout: expected + last_line }
}

fn Driver.serve(
  edit self,
  index: Int,
  process: HostProcess,
  greeting: Str,
  steps: Steps,
  stop: Stop,
) {
  var run = @runs[index]
  var expected = "{greeting} {run.title()}\n{run.prompt()}"
  wait(1s)
  for step in steps {
    if run.ending is not none { break }
    @tick()
    (sent, replies) = take_step(edit run, step, @now)
    process.type_text(sent)
    expected.add(replies)
    wait(1s)
  }

  var exit_code = if run.status() == "pass" { 0 } else { 1 }
  if run.ending is none {
    @tick()
    exit_code = interrupt(process, stop, edit run, @now)
    if run.ending is not none { expected.add("voided\n") }
    if stop is :end_input { expected.add("interrupted\n") }
  }

  expect process.wait_for_exit(10s) == exit_code
  expect process.stdout() == expected
  others = @runs.filter(other => other.ending is none and other.label != run.label)
  expect cells(process.stderr()).sorted()
    == others.map(other => "harness: {other.offer()}").sorted()
  @runs[index] = run
}

// Returns the exit code to expect.
fn interrupt(process: HostProcess, stop: Stop, edit run: ModelRun, now: Moment) -> Int {
  match stop {
    :end_input => {
      process.close_input()
      4
    }
    :pull => {
      reason = "void sticker, {run.untested().size} to go"
      process.type_text("void {reason}\n")
      run.ending = :voided(reason, now)
      3
    }
    :shut_down => {
      process.signal(:term)
      run.ending = :voided("the journal was shut down before the test was complete", now)
      sigterm_exit_code
    }
    :kill => {
      process.signal(:kill)
      killed_exit_code
    }
    :cut_power => {
      power_loss()
      killed_exit_code
    }
  }
}

// Returns the lines as the model writes them.
fn cells(text: Str) -> List<Text> {
  text.lines().map(line => {
    line.words()
      .map(word => if time.parse(word) is some(at) { minute_of(at) } else { Text(word) })
      .join(" ")
  })
}

fn printed(command: Str) -> List<Text> {
  result = run_command(command)
  expect result.exit_code == 0 and result.stderr == ""
  cells(result.stdout)
}

fn Driver.check_overview(self) {
  if @runs.is_empty() { return }
  expect printed("list") == journal_model.listing(@runs)
  expect printed("resume").sorted()
    == @runs.filter(run => run.ending is none).map(run => run.offer()).sorted()
  expect printed("faults") == fault_model.summary(@runs)
}

fn Driver.check_details(self) {
  if @runs.is_empty() { return }
  for run in @runs {
    command = "report {run.label.serial} --run {run.number}"
    expect printed(command) == run.report(false)
    expect printed("{command} --all") == run.report(true)
    expect printed("faults {run.label.serial} --run {run.number}") == fault_model.of_run(run)
  }

  for label in Label.all {
    runs = @runs.filter(run => run.label == label)
    expect printed("list --serial {label.serial}") == journal_model.listing(runs)
    if runs.last() is some(latest) {
      expect printed("report {label.serial}") == latest.report(false)
      expect printed("faults {label.serial}") == fault_model.of_run(latest)
    } else {
      expect run_command("report {label.serial}").exit_code == 2
    }
  }

  for day in Set.of(@runs.map(run => day_of(run.opened)) + [day_of(@now)]) {
    runs = @runs.filter(run => day_of(run.opened) == day)
    expect printed("list --date {day}") == journal_model.listing(runs)
    expect printed("faults --date {day}") == fault_model.summary(runs)
    expect printed("list --date {day} --serial H1")
      == journal_model.listing(runs.filter(run => run.label == :h1))
  }
}
