// These tests run the real main on a simulated machine.
import codec
import server/scenarios {
  CommandResult, HostProcess, becomes_true, check_all_or_nothing, check_concurrent, current_failure,
  main_host, power_loss, read_file_bytes, run_command, set_disk_fault, start_command, wait,
  write_file,
}
import ./end_to_end/bench {
  byte_order_mark, copy_on_bench, good_ab, good_ac, good_bc, good_harness, harm_log,
  killed_exit_code, lines, listed, on_bench, pass_then_interrupt, rename_on_bench, sigint_exit_code,
  sigterm_exit_code, snapshot, start_session,
}
import ./model/driver { Action }
import ./model/journal_model

// Runs the scene on a simulated machine that has the program and these files. It's here because
// only main's own test module can name `main`.
pub fn on_machine(files: [(Str, [u8])], scene: fn()) {
  scenarios.run(main, autostart: false, files: files, scene)
}

const two_failures = "measure A B 7\nmeasure A C 9\n"

test "a session whose journal was archived doesn't void the new journal's run" with scenarios {
  on_bench(() => {
    process = start_session()
    rename_on_bench("journal", "archive")
    _ = run_command("start H1 map", input: two_failures)
    is_signaled = each(true, false)
    if is_signaled { process.signal(:int) } else { process.type_text("void pulled\n") }
    exit_code = process.wait_for_exit(1m)

    expect run_command("resume").stdout == "H1 run 1 is open: resume it at B C, or void it\n"
    expect run_command("report H1").stdout.count("  fail: ") == 2
    expect run_command("resume --journal archive").stdout
      == "H1 run 1 is open: resume it at A C, or void it\n"
    expect exit_code == if is_signaled { sigint_exit_code } else { 4 }
    expect process.stdout().ends_with("next A C\ninterrupted\n")
    expect process.stderr().contains("replaced")
  })
}

// What may take the place of a session's journal, or of a part of it.
type Substitute = same_copy | older_copy | newer_copy | another_run

// Returns a session of H1 that has saved A B, and makes a journal in substitute/.
fn start_beside(substitute: Substitute) -> HostProcess {
  process = start_command("start H1 map")
  expect becomes_true(5s, () => process.stdout().ends_with("next A B\n"))
  if substitute is :older_copy { copy_on_bench("journal", "substitute") }
  process.type_text(good_ab)
  expect becomes_true(5s, () => process.stdout().ends_with("next A C\n"))
  if substitute is :same_copy | :newer_copy { copy_on_bench("journal", "substitute") }
  if substitute is :newer_copy | :another_run {
    expect run_command("start H1 map --journal substitute", input: two_failures).exit_code == 4
  }

  process
}

type LastEvent = signal | void_line | readings | end_of_input

// Whatever ends the session now, it has to leave the journal alone and say why.
fn check_gives_way(process: HostProcess) {
  wait(1s)
  before = snapshot("journal")
  event = each(LastEvent.all)
  match event {
    :signal => process.signal(:term)
    :void_line => process.type_text("void pulled\n")
    :readings => process.type_text(good_ac + good_bc)
    :end_of_input => process.close_input()
  }

  exit_code = process.wait_for_exit(1m)
  expect snapshot("journal") == before
  expect exit_code == if event is :signal { sigterm_exit_code } else { 4 }
  expect process.stdout().ends_with("next A C\ninterrupted\n")
  expect process.stderr().contains("replaced") or process.stderr().contains("overwrote")
}

table Part | in_journal: Path              | in_substitute: Path {
  whole    | "journal"                     | "substitute"
  records  | "journal/finished"            | "substitute/finished"
  logs     | "journal/open"                | "substitute/open"
  log      | "journal/open/H1.1"           | "substitute/open/H1.1"
  entries  | "journal/open/H1.1/log.0"     | "substitute/open/H1.1/log.0"
  spare    | "journal/open/H1.1/log.1"     | "substitute/open/H1.1/log.1"
  tally    | "journal/open/H1.1/confirmed" | "substitute/open/H1.1/confirmed"
}

test "whatever replaces any part of its journal, a session changes nothing and stays open"
    with scenarios {
  set_time_limit(120s)
  on_bench(() => {
    process = start_beside(each(Substitute.all))
    own_run = run_command("report H1 --all")
    part = each(Part.all)
    rename_on_bench(part.in_journal, "archive")
    rename_on_bench(part.in_substitute, part.in_journal)
    check_gives_way(process)

    rename_on_bench(part.in_journal, "substitute_again")
    rename_on_bench("archive", part.in_journal)
    expect run_command("report H1 --all") == own_run
    expect run_command("resume H1", input: good_ac + good_bc).exit_code == 0
  })
}

test "a session changes nothing in a log that was written over its own" with scenarios {
  on_bench(() => {
    process = start_beside(each(:older_copy, :newer_copy, :another_run))
    copy_on_bench("substitute", "journal")
    check_gives_way(process)
  })
}

test "a session whose journal or log was moved away puts nothing in its place" with scenarios {
  on_bench(() => {
    process = start_session()
    rename_on_bench(each(Part.whole, :logs, :log).in_journal, "archive")
    check_gives_way(process)
  })
}

test "a session whose log was deleted still saves its measurements when it's voided"
    with scenarios {
  on_bench(() => {
    process = start_session()
    main_host()
      .run_function(() => io.remove_tree("journal/open/H1.1") catch _ { panic("it's kept") })
    process.type_text("void pulled\n")
    expect process.wait_for_exit(1m) == 3 and listed("") == ["H1 1 1/3 void"]
  })
}

// The first version of the program saved this. Benches keep such files, so never regenerate it.
const first_version_record = """
  AAAAAAAAACxVsEAccRtnzlnlurJ6v1As0ridNpfn6lIqc9horXs1HIVhGsdK2F0Qofy+A8J5wMAYLx47+0VEd2QG
  grQWdmtCSDEBHtL4RUR3ZAYDAAAAAAAAAJb+likDmYXwUD5Y5V1PY8DtwjPCdMm44YK1NLfN8RwbDoPLISMvx0qj
  A/UmrULFeYIlf8CQAgAexflFRHdkBsGDHhoggwyCJX/AkAEAHi76RUR3ZAbAlxeCJX/AkAIBHrv6RUR3ZAbBgx4d
  ACBKqdEBgxMwrULYXYPERibC+NcaIKEHHAAQpdToowLfMMG0QUEAQUIBQUMAHtL4RUR3ZAaCtBZ2a0JIMQHCecDA
  GC8eO/tFRHdkBg==
  """

test "a record that the first version sealed can still be read" with scenarios {
  record = codec.from_base64(first_version_record) else panic("it's base64")
  on_machine([("journal/finished/H1/1", record)], () => {
    expect listed("") == ["H1 1 3/3 fail"]
    expect run_command("report H1 --all").stdout == """
      H1 run 1: FAIL
      Opened    2027-01-07T09:14:29.586Z
      Sealed    2027-01-07T09:14:29.586Z
      Limits    continuity below 0.5 ohms, isolation above 1,000,000 ohms
      Measured  3 of 3 pairs, 1 failed

      PAIR  EXPECTED        OHMS  TIME                      RESULT
      A B   isolated        open  2027-01-07T09:14:29.586Z  pass
      A C   connected       0.82  2027-01-07T09:14:29.586Z  fail: 0.32 ohms over the limit
      B C   isolated   2,000,000  2027-01-07T09:14:29.586Z  pass

      """
  })
}

// A version that kept only six decimal places left this log, with two readings. Never regenerate
// it.
const six_place_log = """
  CjIxODQyMTM0OTYgMSAKCjMyMzM0NDMwODAgMTUgwRChgxMwrULYXYPERibC+NcaIKEHHAAQpdToowLfMMG0QUEA
  QUIBQUMAHv5lJW57ZAaCtBZ2a0JIMQEKCjIyOTE5MTMwNSA5MCDBYRqD9SatQsV5giV/wJABAB5JaCVue2QGwYMe
  H/////////9/Cgo2NzU1MjI4MzggMTQyIMFhGoP1Jq1CxXmCJX/AkAIAHqZpJW57ZAbBgx4aIaEHCgozOTcxNTQ3
  ODQxID0xOTAK
  """

fn write_old_log(folder: Str, base64: Str, entry_count: Size) {
  var log = codec.from_base64(base64) else panic("it's base64")
  log.grow_to(69_632, 0)  // The rest of the file was zeros.
  write_file("{folder}/log.0", log)
  write_file("{folder}/log.1", "\n{"-".repeat(62)}\n")
  write_file("{folder}/confirmed", List.filled(entry_count, u8(0)))
}

test "a run that a version with six decimal places left open can still be resumed" with scenarios {
  on_bench(() => {
    write_old_log("journal/open/H1.1", six_place_log, 3)
    rows = lines([
      "A B   isolated   9,223,372,036,854.775807  2027-01-07T14:12:31.964Z  pass",
      "A C   connected                  0.500001  2027-01-07T14:12:31.964Z  "
        + "fail: 0.000001 ohms over the limit",
    ])

    expect run_command("report H1 --all").stdout.ends_with(rows)
    expect run_command(each("resume H1", "start H1 map"), input: good_bc) == CommandResult {
      exit_code: 1,
      stdout: lines(["resumed H1 run 1", "next B C", "saved B C pass", "sealed fail"]),
    }

    expect run_command("report H1 --all").stdout.contains(rows)
  })
}

// A version that allowed it left this log, of B1 with a byte-order mark in front and a failed A B.
// Never regenerate it.
const marked_serial_log = """
  CjIxODQyMTM0OTYgMSAKCjk5MDM2NTk4NyAxNSDBEKGDEzCtQthdg8RGJsL41xogoQccABCl1OijAt8wwbRBQQBB
  QgFBQwAezKNIuXxkBoK0FnZrRe+7v0IxAQoKNTExMzM0NDMwIDkyIMFhGoP1Jq1CxXmCJX/AkAEAHhilSLl8ZAbB
  gx6DAAD6tCrXAhrAz2pACgoyNzkxMDcxNzczID0xNDgK
  """

test "a run that was saved under a serial with an invisible character can be read and ended"
    with scenarios {
  on_bench(() => {
    write_old_log("journal/open/%EF%BB%BFB1.1", marked_serial_log, 2)
    serial = "{byte_order_mark}B1"
    expect run_command("resume").stdout == "{serial} run 1 is open: resume it at A C, or void it\n"
    is_resumed = each(true, false)
    if is_resumed {
      expect run_command("resume {serial}", input: good_ac + good_bc).exit_code == 1
    } else {
      expect run_command("void {serial} mistyped") == CommandResult { stdout: "voided\n" }
    }

    row = "{serial} 1 {if is_resumed { "3/3 fail" } else { "1/3 void" }}"
    expect listed("") == [row] and listed("--serial {serial}") == [row]
    expect run_command("report {serial}").stdout.count("  fail: ") == 1
    expect run_command("faults {serial}").stdout.contains("\nleak A C / B: ")
    expect run_command("faults").stdout == "1 leak A C / B: {serial}\n"
  })
}

// Tests a whole harness whose pairs all read `open`, apart from those in `readings`.
fn test_loom(serial: Str, pins: Str, nets: [Str], readings: [Str]) {
  connections = nets.map(net => "connect {net}\n").join("")
  write_file("loom", "continuity 0.5\nisolation 1e6\npins {pins}\n{connections}")
  var input = readings.map(reading => "measure {reading}\n").join("")
  names = pins.words().list()
  for at, first in names {
    // This is refused if the pair already has its reading.
    for second in names[at + 1..] { input.add("measure {first} {second} open\n") }
  }

  expect run_command("start {serial} loom", input: input).exit_code == 1
}

fn test_loom_h() {
  test_loom(
    "H",
    "A1 A2 A3 A4 B1 B2 B3 B4",
    ["A1 B1", "A2 B2", "A3 B3", "A4 B4"],
    [
      "A1 B2 0.1", "A2 B1 0.1", "A3 A4 220000.92", "A3 B3 0.82", "A3 B4 220000.82",
      "A4 B3 220000.1", "A4 B4 0.1", "B3 B4 220000",
    ],
  )
}

// K is left with a second run, which has one reading.
fn test_loom_k() {
  test_loom(
    "K",
    "G1 G2 G3 A3 B3 A4 B4 X",
    ["G1 G2 G3", "A3 B3", "A4 B4"],
    [
      "A4 X 0.1", "A3 B3 0.5", "G2 B3 0.52", "G2 A3 0.02", "G2 G3 2e9", "G1 B3 0.52", "G1 A3 0.02",
      "G1 G2 0.01",
    ],
  )
  expect run_command("start K loom", input: "measure G3 G1 open\n").exit_code == 4
}

test "a run's failed pairs are named as faults" with scenarios {
  on_bench(() => {
    test_loom_h()
    test_loom_k()
    expect run_command("faults H") == CommandResult {
      stdout: lines([
        "H run 1: FAIL, 28 of 28 pairs measured, 3 faults",
        "miswire A1 B1 / A2 B2: 4 pairs, found A1 B2 / A2 B1",
        "leak A3 B3 / A4 B4: 4 pairs, worst B3 B4 220,000 ohms",
        "high A3 B3: 1 pair, found A3 / B3, worst A3 B3 0.82 ohms",
      ]),
    }

    expect run_command("faults K --run 1") == CommandResult {
      stdout: lines([
        "K run 1: FAIL, 28 of 28 pairs measured, 4 faults",
        "open G1 G2 G3: 2 pairs, found G1 G2 / G3",
        "short G1 G2 G3 / A3 B3: 4 pairs, worst G1 A3 0.02 ohms",
        "high A3 B3: 1 pair, found A3 / B3, worst A3 B3 0.5 ohms",
        "miswire A4 B4 / X: 2 pairs, found A4 X / B4",
      ]),
    }

    expect run_command("faults K") == CommandResult {
      stdout: lines([
        "K run 2: OPEN, 1 of 28 pairs measured, 1 fault",
        "open G1 G2 G3: 1 pair, found G1 / G3",
        "Some pairs weren't measured, so this may be incomplete.",
      ]),
    }
  })
}

test "a pass has no faults, and a damaged run's are unknown" with scenarios {
  on_bench(() => {
    pass_then_interrupt()
    harm_log(:entries, :cut, 100)
    _ = run_command("void H1 scrapped")
    expect run_command("faults H1 --run 1")
      == CommandResult { stdout: "H1 run 1: PASS, 3 of 3 pairs measured, 0 faults\n" }
    expect run_command("faults H1")
      == CommandResult { stdout: "H1 run 2: VOID, log damaged, faults unknown\n" }
  })
}

test "a run's faults are refused just as its report is" with scenarios {
  on_bench(() => {
    pass_then_interrupt()
    harm_log(:entries, :cut, 100)
    write_file("journal/finished/H2/1", "not a record")
    write_file("docs/readme.txt", "not a journal\n")
    arguments = each("H1", "H1 --run 3", "H2", "H3", "H1 --journal docs", "H1 --journal missing")
    refused = run_command("faults {arguments}")
    expect refused.exit_code == 2 and refused == run_command("report {arguments}")
  })
}

test "a summary counts the harnesses that had each fault" with scenarios {
  on_bench(() => {
    test_loom_h()
    test_loom_k()
    expect run_command("faults") == CommandResult {
      stdout: lines([
        "2 high A3 B3: H K",
        "1 leak A3 B3 / A4 B4: H",
        "1 miswire A1 B1 / A2 B2: H",
        "1 miswire A4 B4 / X: K",
        "1 open G1 G2 G3: K",
        "1 short G1 G2 G3 / A3 B3: K",
      ]),
    }
  })
}

test "open and voided runs count in a summary, and a later pass erases nothing" with scenarios {
  on_bench(() => {
    _ = run_command("start S9 map", input: good_harness)
    expect run_command("faults") == CommandResult {}
    cut_wire = "measure A C open\n"
    _ = run_command("start a map", input: cut_wire)
    _ = run_command("start S9 map", input: cut_wire + "void pulled\n")
    _ = run_command("start S10 map", input: cut_wire + good_harness)
    _ = run_command("start S10 map", input: good_harness)
    pass_then_interrupt()
    harm_log(:entries, :cut, 100)
    _ = run_command("void H1 scrapped")
    expect run_command("faults") == CommandResult { stdout: "3 open A C: S10 S9 a\n" }
  })
}

test "ties in a summary go by kind and nets alone, so a name comes before a longer one"
    with scenarios {
  on_bench(() => {
    test_loom("S1", "A B C", ["A B C"], [])
    test_loom("S2", "A B1", ["A B1"], [])
    test_loom("S3", "A B", ["A B"], [])
    expect run_command("faults").stdout == "1 open A B: S3\n1 open A B C: S1\n1 open A B1: S2\n"
  })
}

test "faults takes no date with a serial, and no run without one" with scenarios {
  on_bench(() => {
    _ = run_command("start K map", input: good_harness)
    (arguments, option) = each<(Str, Str)>(("K --date 2027-01-07", "--date"), ("--run 1", "--run"))
    refused = run_command("faults {arguments}")
    expect refused.exit_code == 2 and refused.stdout == "" and refused.stderr.contains(option)
  })
}

test "a summary reports what can't be read as a listing does, and counts the rest" with scenarios {
  on_bench(() => {
    _ = run_command("start S map", input: "measure A C open\n")
    write_file("journal/{each("finished/H1/1", "finished/README", "open/H1.1/confirmed")}", "junk")
    stderr = run_command("list").stderr
    expect run_command("faults")
      == CommandResult { exit_code: 2, stdout: "1 open A C: S\n", stderr }
    expect run_command("faults --date 9999-12-31") == CommandResult { exit_code: 2, stderr }
  })
}

test "a summary reports damaged measurements, unless their run is of another day" with scenarios {
  on_bench(() => {
    for serial in ["H1", "H2"] { test_loom(serial, "A B", ["A B"], []) }
    var record = read_file_bytes("journal/finished/H1/1") else panic("it was saved")
    record[record.size - 1] ^= 1
    write_file("journal/finished/H1/1", record)
    expect run_command("list").exit_code == 0
    result = run_command("faults")
    expect result.exit_code == 2 and result.stdout == "1 open A B: H2\n"
    expect result.stderr.contains("finished/H1/1 is damaged")
    expect run_command("faults --date 9999-12-31") == CommandResult {}
  })
}

fn last_word(line: Str) -> Str { line.cut_last(' ').1 else line }

// Checks what a session of H1 with the input good_harness has left after a fault, and then finishes
// its run.
fn check_recovery(first: CommandResult) {
  // A random sequence of faults can send SIGTERM too, which `current_failure` doesn't show.
  was_shut_down = current_failure() is some(:sigterm) or Signals.received returned :ok(_)

  // A second fault can kill it as it shuts down, or fail a write, which it reports.
  was_cut_short = first.exit_code == killed_exit_code or first.stderr != ""
  if each(false, true) { power_loss() }

  // A clean shutdown leaves no run open, and nothing but a shutdown may void one.
  if was_shut_down and not was_cut_short { expect run_command("resume").stdout == "" }
  report = run_command("report H1 --all").stdout
  if report.starts_with("H1 run 1: VOID") {
    expect was_shut_down and report.count("  pass\n") >= first.stdout.count("saved ")
    return
  }

  // The second attempt's readings all fail, so the report shows which attempt each came from.
  expect not first.stdout.contains("voided")
  is_sealed = report.contains("\nSealed ")
  if first.stdout.contains("sealed") { expect is_sealed }
  if not is_sealed {
    if first.stdout.contains("opened") { expect run_command("resume").stdout.starts_with("H1") }
    bad_harness = "measure A B 1\nmeasure A C 1\nmeasure B C 1\n"
    second = run_command("start H1 map", input: bad_harness)
    expect second.stdout.contains("sealed")
    power_loss()
  }

  rows = run_command("report H1 --all").stdout.lines().last_items(3).map(row => Text(row))
  for index in 0..first.stdout.count("saved ") { expect last_word(rows[index]) == "pass" }
  verdict = if rows.all(row => last_word(row) == "pass") { "pass" } else { "fail" }
  expect listed("") == ["H1 1 3/3 {verdict}"]
  expect run_command("resume") == CommandResult {}
}

test "whatever fails, confirmed measurements are kept and the run can be finished" with scenarios {
  set_time_limit(120s)
  on_bench(() => {
    var first = CommandResult {}
    simulate(() => { first = run_command("start H1 map", input: good_harness) })
    check_recovery(first)
  })
}

test "whatever fails as a run is resumed, its earlier measurements are kept" with scenarios {
  set_time_limit(120s)
  on_bench(() => {
    killed = start_session()
    killed.signal(:kill)
    var resumed = CommandResult {}
    simulate(() => { resumed = run_command("resume H1", input: good_ac + good_bc) })
    check_recovery(CommandResult { ..resumed, stdout: killed.stdout() + resumed.stdout })
  })
}

// How many writes the simulation counts in a session that opens, measures and seals a good harness.
const session_writes = 13

// This allows no excuse, so a shutdown that hangs or fails by itself can't pass for one that a
// second fault cut short.
test "a shutdown at any write ends the run, if nothing else fails" with scenarios {
  on_bench(() => {
    var first = CommandResult {}
    simulate(replay: "sigterm(write, {each(1..=session_writes)})", () => {
      first = run_command("start H1 map", input: good_harness)
    })

    expect first.stderr == "" and first.exit_code == sigterm_exit_code
    power_loss()
    expect run_command("resume") == CommandResult {}
    check_recovery(first)
  })
}

test "a shutdown that a crash cuts short leaves its run on offer" with scenarios {
  on_bench(() => {
    var first = CommandResult {}
    simulate(replay: "sigterm(write, 1), crash(Disk.open_to_change, 1)", () => {
      first = run_command("start H1 map", input: good_harness)
    })

    expect first.exit_code == killed_exit_code
    expect run_command("resume").stdout == "H1 run 1 is open: resume it at A B, or void it\n"
    check_recovery(first)
  })
}

test "whatever fails, a run is voided completely or not at all" with scenarios {
  on_bench(() => {
    _ = run_command("start H1 map", input: good_ab)
    check_all_or_nothing("void H1 pulled", reads: ["list", "resume"])
  })
}

test "whatever fails in a later run, a sealed record keeps its bytes" with scenarios {
  on_bench(() => {
    _ = run_command("start H1 map", input: good_harness)
    sealed = read_file_bytes("journal/finished/H1/1") else panic("it was saved")
    simulate(() => { _ = run_command("start H1 map", input: "void pulled\n") })
    expect read_file_bytes("journal/finished/H1/1") == sealed
  })
}

test "a measurement that can't be saved isn't confirmed, and can be taken later" with scenarios {
  on_bench(() => {
    process = start_session()
    set_disk_fault(:error)
    process.type_text(good_ac)
    expect process.wait_for_exit(1m) == 4 and not process.stdout().contains("saved A C")
    set_disk_fault(:ok)
    expect run_command("resume H1", input: good_ac + good_bc).exit_code == 0
  })
}

test "a fully measured run that wasn't sealed can't be voided" with scenarios {
  on_bench(() => {
    process = start_session()
    process.type_text("measure A C open\n")
    expect becomes_true(5s, () => process.stdout().ends_with("next B C\n"))
    set_disk_fault(:error_after(2))  // The measurement syncs its log and its tally.
    process.type_text(good_bc)
    expect process.wait_for_exit(1m) == 2
    set_disk_fault(:ok)
    expect run_command("resume").stdout == "H1 run 1 is open: resume it to seal it\n"
    voided = run_command("void H1 'it failed'")
    expect voided.exit_code == 2 and voided.stdout == "sealed fail\n"
  })
}

test "a serial has one session at a time, and other serials carry on" with scenarios {
  on_bench(() => {
    process = start_session()
    refused = run_command(each("start H1 map", "resume H1", "void H1 pulled"), input: good_ac)
    expect refused.exit_code == 2 and refused.stderr.contains("is busy")
    expect run_command("start H2 map", input: good_harness).exit_code == 0
    expect listed("") == ["H1 1 1/3 open", "H2 1 3/3 pass"]
    process.type_text(good_ac + good_bc)
    expect process.wait_for_exit(1m) == 0
  })
}

table Concurrent | arguments: Str {
  resume         | "resume H1"
  void           | "void H1 pulled"
  list           | "list"
  offer          | "resume"
}

test "two commands at once act as if one ran after the other" (
  first: Concurrent,
  second: Concurrent,
) with scenarios {
  on_bench(() => {
    _ = run_command("start H1 map", input: good_ab)
    check_concurrent(
      first.arguments,
      second.arguments,
      reads: ["list"],
      busy: ["is busy"],
      first_input: "void first\n",
      second_input: "void second\n",
    )
  })
}

test "a command beside the void of a damaged run acts as if it ran before or after" with scenarios {
  on_bench(() => {
    pass_then_interrupt()
    harm_log(:entries, :cut, 100)
    check_concurrent(
      "void H1 scrapped",
      each("void H1 again", "start H1 map", "resume H1", "resume", "list"),
      reads: ["resume"],
      busy: ["is busy"],
      second_input: good_ab,
    )
  })
}

test "two testers that start one serial at once share one run" with scenarios {
  on_bench(() => {
    check_concurrent(
      "start H1 map",
      "start H1 map",
      reads: ["resume"],
      busy: ["is busy"],
      first_input: good_ab,
      second_input: good_ab + good_ac,
    )
  })
}

test "a run that's sealed meanwhile is listed once, as open or as sealed" with scenarios {
  on_bench(() => {
    _ = run_command("start H1 map", input: good_ab + good_ac)
    check_concurrent(each("list", "resume"), "resume H1", reads: ["list"], second_input: good_bc)
  })
}

test "faults are named beside a running test, and nothing is changed" with scenarios {
  on_bench(() => {
    process = start_session()
    process.type_text("measure A C open\n")
    expect becomes_true(5s, () => process.stdout().ends_with("next B C\n"))
    before = snapshot("journal")
    expect run_command("faults H1").stdout.contains("\nopen A C: 1 pair, found A / C\n")
    expect run_command("faults") == CommandResult { stdout: "1 open A C: H1\n" }
    expect snapshot("journal") == before
    process.type_text(good_bc)
    expect process.wait_for_exit(1m) == 1
  })
}

test "a run that's sealed meanwhile has the faults that it had before or after" with scenarios {
  on_bench(() => {
    _ = run_command("start H1 map", input: good_ab + "measure A C open\n")
    check_concurrent(
      each("faults", "faults H1"),
      "resume H1",
      reads: ["faults"],
      second_input: "measure B C 0.1\n",
    )
  })
}

type Actions = List<Action> where it.size <= 8

test "every command agrees with a model of the whole journal" (actions: Actions) with scenarios {
  set_time_limit(120s)
  on_bench(() => driver.check(actions))
}

test "sessions whose input comes all at once agree with the model" (
  sessions: List<driver.PipedSession>,
) with scenarios {
  on_bench(() => driver.check_piped(sessions))
}

// The tests below give the same model the cases that drawn actions may not reach.
test "a serial never takes the open run of one that begins like it" with scenarios {
  on_bench(() => driver.check([
    :start(each(:h10, :dotted, :lower_case), [:red, :red, :spare], [], :kill),
    :resume(:h1, [], :pull),
    :void(:h1),
    :start(:h1, [:red, :red, :spare], [:measure(1, false, :low)], :end_input),
    :resume(:h1, [:pass_rest], :end_input),
  ]))
}

test "a run that spans midnight keeps each of its times, and the date it was opened"
    with scenarios {
  on_bench(() => driver.check([
    :start(:h1, [:red, :spare, :red], [:measure(2, true, :low)], :cut_power),
    :shift_date(each(false, true)),
    each(
      Action.resume(:h1, [:pass_rest], :end_input),
      :resume(:h1, [], :pull),
      :resume(:h1, [], :shut_down),
      :void(:h1),
    ),
  ]))
}

test "a damaged run keeps its number, and has the void's date only if its own is lost"
    with scenarios {
  on_bench(() => driver.check([
    :start(:h1, [:red, :spare, :red], [:measure(2, true, :low)], :end_input),
    :shift_date(each(false, true)),
    :damage_and_void(:h1, each(false, true)),
    :resume(:h1, [], :pull),
    :start(:h1, [:red, :red], [:pass_rest], :end_input),
  ]))
}

test "a day's faults are those of the runs that were opened on it" with scenarios {
  on_bench(() => driver.check([
    :start(:h1, [:red, :red, :spare], [:measure(0, false, :open)], :end_input),
    :start(:h10, [:red, :red], [:fail_rest], :end_input),
    :shift_date(each(false, true)),
    :resume(:h1, [:pass_rest], :end_input),
    :start(:h10, [:red, :red, :spare], [:fail_rest], :end_input),
    :start(:dotted, [:red, :red], [:fail_rest], :end_input),
  ]))
}

test "a report has every failed pair of a larger harness" with scenarios {
  on_bench(() => driver.check([
    :start(:h1, [:red, :blue, :spare, :red, :spare, :blue, :red], [:fail_rest], :end_input),
  ]))
}

test "each sample is judged and shown alike from a log and from a record" with scenarios {
  sample = each(journal_model.Sample.all)
  on_bench(() => driver.check([
    :start(
      :h1,
      [:red, :red, :spare],
      [:measure(0, false, sample), :measure(1, true, sample)],
      :kill,
    ),
    :resume(:h1, [:pass_rest], :end_input),
  ]))
}

test "a serial's runs stay in order past the ninth" with scenarios {
  on_bench(() => {
    driver.check(List.filled(12, Action.start(:h1, [:red, :red], [], :pull)))
  })
}
