// These tests run the real main on a simulated machine.
import server/scenarios {
  CommandResult, becomes_true, check_all_or_nothing, check_concurrent, current_failure, power_loss,
  read_file_bytes, run_command, set_disk_fault,
}
import ./end_to_end/bench {
  good_ab, good_ac, good_bc, good_harness, harm_log, killed_exit_code, listed, on_bench,
  pass_then_interrupt, sigterm_exit_code, snapshot, start_session,
}
import ./model/driver { Action }
import ./model/journal_model

// Runs the scene on a simulated machine that has the program and these files. It's here because
// only main's own test module can name `main`.
pub fn on_machine(files: [(Str, [u8])], scene: fn()) {
  scenarios.run(main, autostart: false, files: files, scene)
}

fn last_word(line: Str) -> Str { line.cut_last(' ').1 else line }

// Checks what a session of H1 with the input good_harness has left after a fault, and then finishes
// its run.
fn check_recovery(first: CommandResult) {
  // A random sequence of faults can send SIGTERM too, which `current_failure` doesn't show.
  was_shut_down = current_failure() is some(:sigterm) or Signals.received returned :ok(_)

  // A second fault can kill it as it shuts down, or fail a write, which it reports.
  was_cut_short = first.exit_code == killed_exit_code or first.stderr != ""
  if each(false, true) { power_loss() }

  // A clean shutdown leaves no run open, and nothing but a shutdown may void one.
  if was_shut_down and not was_cut_short { expect run_command("resume").stdout == "" }
  report = run_command("report H1 --all").stdout
  if report.starts_with("H1 run 1: VOID") {
    expect was_shut_down and report.count("  pass\n") >= first.stdout.count("saved ")
    return
  }

  // The second attempt's readings all fail, so the report shows which attempt each came from.
  expect not first.stdout.contains("voided")
  is_sealed = report.contains("\nSealed ")
  if first.stdout.contains("sealed") { expect is_sealed }
  if not is_sealed {
    if first.stdout.contains("opened") { expect run_command("resume").stdout.starts_with("H1") }
    bad_harness = "measure A B 1\nmeasure A C 1\nmeasure B C 1\n"
    second = run_command("start H1 map", input: bad_harness)
    expect second.stdout.contains("sealed")
    power_loss()
  }

  rows = run_command("report H1 --all").stdout.lines().last_items(3).map(row => Text(row))
  for index in 0..first.stdout.count("saved ") { expect last_word(rows[index]) == "pass" }
  verdict = if rows.all(row => last_word(row) == "pass") { "pass" } else { "fail" }
  expect listed("") == ["H1 1 3/3 {verdict}"]
  expect run_command("resume") == CommandResult {}
}

test "whatever fails, confirmed measurements are kept and the run can be finished" with scenarios {
  set_time_limit(120s)
  on_bench(() => {
    var first = CommandResult {}
    simulate(() => { first = run_command("start H1 map", input: good_harness) })
    check_recovery(first)
  })
}

test "whatever fails as a run is resumed, its earlier measurements are kept" with scenarios {
  set_time_limit(120s)
  on_bench(() => {
    killed = start_session()
    killed.signal(:kill)
    var resumed = CommandResult {}
    simulate(() => { resumed = run_command("resume H1", input: good_ac + good_bc) })
    check_recovery(CommandResult { ..resumed, stdout: killed.stdout() + resumed.stdout })
  })
}

// How many writes the simulation counts in a session that opens, measures and seals a good harness.
const session_writes = 13

// This allows no excuse, so a shutdown that hangs or fails by itself can't pass for one that a
// second fault cut short.
test "a shutdown at any write ends the run, if nothing else fails" with scenarios {
  on_bench(() => {
    var first = CommandResult {}
    simulate(replay: "sigterm(write, {each(1..=session_writes)})", () => {
      first = run_command("start H1 map", input: good_harness)
    })

    expect first.stderr == "" and first.exit_code == sigterm_exit_code
    power_loss()
    expect run_command("resume") == CommandResult {}
    check_recovery(first)
  })
}

test "a shutdown that a crash cuts short leaves its run on offer" with scenarios {
  on_bench(() => {
    var first = CommandResult {}
    simulate(replay: "sigterm(write, 1), crash(Disk.open_to_change, 1)", () => {
      first = run_command("start H1 map", input: good_harness)
    })

    expect first.exit_code == killed_exit_code
    expect run_command("resume").stdout == "H1 run 1 is open: resume it at A B, or void it\n"
    check_recovery(first)
  })
}

test "whatever fails, a run is voided completely or not at all" with scenarios {
  on_bench(() => {
    _ = run_command("start H1 map", input: good_ab)
    check_all_or_nothing("void H1 pulled", reads: ["list", "resume"])
  })
}

test "whatever fails in a later run, a sealed record keeps its bytes" with scenarios {
  on_bench(() => {
    _ = run_command("start H1 map", input: good_harness)
    sealed = read_file_bytes("journal/finished/H1/1") else panic("it was saved")
    simulate(() => { _ = run_command("start H1 map", input: "void pulled\n") })
    expect read_file_bytes("journal/finished/H1/1") == sealed
  })
}

test "a measurement that can't be saved isn't confirmed, and can be taken later" with scenarios {
  on_bench(() => {
    process = start_session()
    set_disk_fault(:error)
    process.type_text(good_ac)
    expect process.wait_for_exit(1m) == 4 and not process.stdout().contains("saved A C")
    set_disk_fault(:ok)
    expect run_command("resume H1", input: good_ac + good_bc).exit_code == 0
  })
}

test "a fully measured run that wasn't sealed can't be voided" with scenarios {
  on_bench(() => {
    process = start_session()
    process.type_text("measure A C open\n")
    expect becomes_true(5s, () => process.stdout().ends_with("next B C\n"))
    set_disk_fault(:error_after(2))  // The measurement syncs its log and its tally.
    process.type_text(good_bc)
    expect process.wait_for_exit(1m) == 2
    set_disk_fault(:ok)
    expect run_command("resume").stdout == "H1 run 1 is open: resume it to seal it\n"
    voided = run_command("void H1 'it failed'")
    expect voided.exit_code == 2 and voided.stdout == "sealed fail\n"
  })
}

test "a serial has one session at a time, and other serials carry on" with scenarios {
  on_bench(() => {
    process = start_session()
    refused = run_command(each("start H1 map", "resume H1", "void H1 pulled"), input: good_ac)
    expect refused.exit_code == 2 and refused.stderr.contains("is busy")
    expect run_command("start H2 map", input: good_harness).exit_code == 0
    expect listed("") == ["H1 1 1/3 open", "H2 1 3/3 pass"]
    process.type_text(good_ac + good_bc)
    expect process.wait_for_exit(1m) == 0
  })
}

table Concurrent | arguments: Str {
  resume         | "resume H1"
  void           | "void H1 pulled"
  list           | "list"
  offer          | "resume"
}

test "two commands at once act as if one ran after the other" (
  first: Concurrent,
  second: Concurrent,
) with scenarios {
  on_bench(() => {
    _ = run_command("start H1 map", input: good_ab)
    check_concurrent(
      first.arguments,
      second.arguments,
      reads: ["list"],
      busy: ["is busy"],
      first_input: "void first\n",
      second_input: "void second\n",
    )
  })
}

test "a command beside the void of a damaged run acts as if it ran before or after" with scenarios {
  on_bench(() => {
    pass_then_interrupt()
    harm_log(:entries, :cut, 100)
    check_concurrent(
      "void H1 scrapped",
      each("void H1 again", "start H1 map", "resume H1", "resume", "list"),
      reads: ["resume"],
      busy: ["is busy"],
      second_input: good_ab,
    )
  })
}

test "two testers that start one serial at once share one run" with scenarios {
  on_bench(() => {
    check_concurrent(
      "start H1 map",
      "start H1 map",
      reads: ["resume"],
      busy: ["is busy"],
      first_input: good_ab,
      second_input: good_ab + good_ac,
    )
  })
}

test "a run that's sealed meanwhile is listed once, as open or as sealed" with scenarios {
  on_bench(() => {
    _ = run_command("start H1 map", input: good_ab + good_ac)
    check_concurrent(each("list", "resume"), "resume H1", reads: ["list"], second_input: good_bc)
  })
}

test "faults are named beside a running test, and nothing is changed" with scenarios {
  on_bench(() => {
    process = start_session()
    process.type_text("measure A C open\n")
    expect becomes_true(5s, () => process.stdout().ends_with("next B C\n"))
    before = snapshot("journal")
    expect run_command("faults H1").stdout.contains("\nopen A C: 1 pair, found A / C\n")
    expect run_command("faults") == CommandResult { stdout: "1 open A C: H1\n" }
    expect snapshot("journal") == before
    process.type_text(good_bc)
    expect process.wait_for_exit(1m) == 1
  })
}

test "a run that's sealed meanwhile has the faults that it had before or after" with scenarios {
  on_bench(() => {
    _ = run_command("start H1 map", input: good_ab + "measure A C open\n")
    check_concurrent(
      each("faults", "faults H1"),
      "resume H1",
      reads: ["faults"],
      second_input: "measure B C 0.1\n",
    )
  })
}

type Actions = List<Action> where it.size <= 8

test "every command agrees with a model of the whole journal" (actions: Actions) with scenarios {
  set_time_limit(120s)
  on_bench(() => driver.check(actions))
}

test "sessions whose input comes all at once agree with the model" (
  sessions: List<driver.PipedSession>,
) with scenarios {
  on_bench(() => driver.check_piped(sessions))
}

// The tests below give the same model the cases that drawn actions may not reach.
test "a serial never takes the open run of one that begins like it" with scenarios {
  on_bench(() => driver.check([
    :start(each(:h10, :dotted, :lower_case), [:red, :red, :spare], [], :kill),
    :resume(:h1, [], :pull),
    :void(:h1),
    :start(:h1, [:red, :red, :spare], [:measure(1, false, :low)], :end_input),
    :resume(:h1, [:pass_rest], :end_input),
  ]))
}

test "a run that spans midnight keeps each of its times, and the date it was opened"
    with scenarios {
  on_bench(() => driver.check([
    :start(:h1, [:red, :spare, :red], [:measure(2, true, :low)], :cut_power),
    :shift_date(each(false, true)),
    each(
      Action.resume(:h1, [:pass_rest], :end_input),
      :resume(:h1, [], :pull),
      :resume(:h1, [], :shut_down),
      :void(:h1),
    ),
  ]))
}

test "a damaged run keeps its number, and has the void's date only if its own is lost"
    with scenarios {
  on_bench(() => driver.check([
    :start(:h1, [:red, :spare, :red], [:measure(2, true, :low)], :end_input),
    :shift_date(each(false, true)),
    :damage_and_void(:h1, each(false, true)),
    :resume(:h1, [], :pull),
    :start(:h1, [:red, :red], [:pass_rest], :end_input),
  ]))
}

test "a day's faults are those of the runs that were opened on it" with scenarios {
  on_bench(() => driver.check([
    :start(:h1, [:red, :red, :spare], [:measure(0, false, :open)], :end_input),
    :start(:h10, [:red, :red], [:fail_rest], :end_input),
    :shift_date(each(false, true)),
    :resume(:h1, [:pass_rest], :end_input),
    :start(:h10, [:red, :red, :spare], [:fail_rest], :end_input),
    :start(:dotted, [:red, :red], [:fail_rest], :end_input),
  ]))
}

test "a report has every failed pair of a larger harness" with scenarios {
  on_bench(() => driver.check([
    :start(:h1, [:red, :blue, :spare, :red, :spare, :blue, :red], [:fail_rest], :end_input),
  ]))
}

test "each sample is judged and shown alike from a log and from a record" with scenarios {
  sample = each(journal_model.Sample.all)
  on_bench(() => driver.check([
    :start(
      :h1,
      [:red, :red, :spare],
      [:measure(0, false, sample), :measure(1, true, sample)],
      :kill,
    ),
    :resume(:h1, [:pass_rest], :end_input),
  ]))
}

test "a serial's runs stay in order past the ninth" with scenarios {
  on_bench(() => {
    driver.check(List.filled(12, Action.start(:h1, [:red, :red], [], :pull)))
  })
}
