// What's left after a crash, a power loss, a failing disk or a shutdown, at any point of a command.
import server/scenarios {
  CommandResult, becomes_true, check_all_or_nothing, current_failure, power_loss, read_file_bytes,
  run_command, set_disk_fault,
}
import ./bench {
  good_ab, good_ac, good_bc, good_harness, killed_exit_code, listed, on_bench, sigterm_exit_code,
  start_session,
}

fn last_word(line: Str) -> Str { line.cut_last(' ').1 else line }

// Checks what a session of H1 with the input good_harness has left after a fault, and then finishes
// its run.
fn check_recovery(first: CommandResult) {
  // A random sequence of faults can send SIGTERM too, which `current_failure` doesn't show.
  was_shut_down = current_failure() is some(:sigterm) or Signals.received returned :ok(_)

  // A second fault can kill it as it shuts down, or fail a write, which it reports.
  was_cut_short = first.exit_code == killed_exit_code or first.stderr != ""
  if each(false, true) { power_loss() }

  // A clean shutdown leaves no run open, and nothing but a shutdown may void one.
  if was_shut_down and not was_cut_short { expect run_command("resume").stdout == "" }
  report = run_command("report H1 --all").stdout
  if report.starts_with("H1 run 1: VOID") {
    expect was_shut_down and report.count("  pass\n") >= first.stdout.count("saved ")
    return
  }

  // The second attempt's readings all fail, so the report shows which attempt each came from.
  expect not first.stdout.contains("voided")
  is_sealed = report.contains("\nSealed ")
  if first.stdout.contains("sealed") { expect is_sealed }
  if not is_sealed {
    if first.stdout.contains("opened") { expect run_command("resume").stdout.starts_with("H1") }
    bad_harness = "measure A B 1\nmeasure A C 1\nmeasure B C 1\n"
    second = run_command("start H1 map", input: bad_harness)
    expect second.stdout.contains("sealed")
    power_loss()
  }

  rows = run_command("report H1 --all").stdout.lines().last_items(3).map(row => Text(row))
  for index in 0..first.stdout.count("saved ") { expect last_word(rows[index]) == "pass" }
  verdict = if rows.all(row => last_word(row) == "pass") { "pass" } else { "fail" }
  expect listed("") == ["H1 1 3/3 {verdict}"]
  expect run_command("resume") == CommandResult {}
}

test "whatever fails, confirmed measurements are kept and the run can be finished" with scenarios {
  set_time_limit(120s)
  on_bench(() => {
    var first = CommandResult {}
    simulate(() => { first = run_command("start H1 map", input: good_harness) })
    check_recovery(first)
  })
}

test "whatever fails as a run is resumed, its earlier measurements are kept" with scenarios {
  set_time_limit(120s)
  on_bench(() => {
    killed = start_session()
    killed.signal(:kill)
    var resumed = CommandResult {}
    simulate(() => { resumed = run_command("resume H1", input: good_ac + good_bc) })
    check_recovery(CommandResult { ..resumed, stdout: killed.stdout() + resumed.stdout })
  })
}

// How many writes the simulation counts in a session that opens, measures and seals a good harness.
const session_writes = 13

// This allows no excuse, so a shutdown that hangs or fails by itself can't pass for one that a
// second fault cut short.
test "a shutdown at any write ends the run, if nothing else fails" with scenarios {
  on_bench(() => {
    var first = CommandResult {}
    simulate(replay: "sigterm(write, {each(1..=session_writes)})", () => {
      first = run_command("start H1 map", input: good_harness)
    })

    expect first.stderr == "" and first.exit_code == sigterm_exit_code
    power_loss()
    expect run_command("resume") == CommandResult {}
    check_recovery(first)
  })
}

test "a shutdown that a crash cuts short leaves its run on offer" with scenarios {
  on_bench(() => {
    var first = CommandResult {}
    simulate(replay: "sigterm(write, 1), crash(Disk.open_to_change, 1)", () => {
      first = run_command("start H1 map", input: good_harness)
    })

    expect first.exit_code == killed_exit_code
    expect run_command("resume").stdout == "H1 run 1 is open: resume it at A B, or void it\n"
    check_recovery(first)
  })
}

test "whatever fails, a run is voided completely or not at all" with scenarios {
  on_bench(() => {
    _ = run_command("start H1 map", input: good_ab)
    check_all_or_nothing("void H1 pulled", reads: ["list", "resume"])
  })
}

test "whatever fails in a later run, a sealed record keeps its bytes" with scenarios {
  on_bench(() => {
    _ = run_command("start H1 map", input: good_harness)
    sealed = read_file_bytes("journal/finished/H1/1") else panic("it was saved")
    simulate(() => { _ = run_command("start H1 map", input: "void pulled\n") })
    expect read_file_bytes("journal/finished/H1/1") == sealed
  })
}

test "a measurement that can't be saved isn't confirmed, and can be taken later" with scenarios {
  on_bench(() => {
    process = start_session()
    set_disk_fault(:error)
    process.type_text(good_ac)
    expect process.wait_for_exit(1m) == 4 and not process.stdout().contains("saved A C")
    set_disk_fault(:ok)
    expect run_command("resume H1", input: good_ac + good_bc).exit_code == 0
  })
}

test "a fully measured run that wasn't sealed can't be voided" with scenarios {
  on_bench(() => {
    process = start_session()
    process.type_text("measure A C open\n")
    expect becomes_true(5s, () => process.stdout().ends_with("next B C\n"))
    set_disk_fault(:error_after(2))  // The measurement syncs its log and its tally.
    process.type_text(good_bc)
    expect process.wait_for_exit(1m) == 2
    set_disk_fault(:ok)
    expect run_command("resume").stdout == "H1 run 1 is open: resume it to seal it\n"
    voided = run_command("void H1 'it failed'")
    expect voided.exit_code == 2 and voided.stdout == "sealed fail\n"
  })
}
