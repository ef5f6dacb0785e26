// What `faults` prints, for one run and as a summary.
import server/scenarios { CommandResult, read_file_bytes, run_command, write_file }
import ./bench { good_harness, harm_log, lines, on_bench, pass_then_interrupt }

// Tests a whole harness whose pairs all read `open`, apart from those in `readings`.
fn test_loom(serial: Str, pins: Str, nets: [Str], readings: [Str]) {
  connections = nets.map(net => "connect {net}\n").join("")
  write_file("loom", "continuity 0.5\nisolation 1e6\npins {pins}\n{connections}")
  var input = readings.map(reading => "measure {reading}\n").join("")
  names = pins.words().list()
  for at, first in names {
    // This is refused if the pair already has its reading.
    for second in names[at + 1..] { input.add("measure {first} {second} open\n") }
  }

  expect run_command("start {serial} loom", input: input).exit_code == 1
}

fn test_loom_h() {
  test_loom(
    "H",
    "A1 A2 A3 A4 B1 B2 B3 B4",
    ["A1 B1", "A2 B2", "A3 B3", "A4 B4"],
    [
      "A1 B2 0.1", "A2 B1 0.1", "A3 A4 220000.92", "A3 B3 0.82", "A3 B4 220000.82",
      "A4 B3 220000.1", "A4 B4 0.1", "B3 B4 220000",
    ],
  )
}

// K is left with a second run, which has one reading.
fn test_loom_k() {
  test_loom(
    "K",
    "G1 G2 G3 A3 B3 A4 B4 X",
    ["G1 G2 G3", "A3 B3", "A4 B4"],
    [
      "A4 X 0.1", "A3 B3 0.5", "G2 B3 0.52", "G2 A3 0.02", "G2 G3 2e9", "G1 B3 0.52", "G1 A3 0.02",
      "G1 G2 0.01",
    ],
  )
  expect run_command("start K loom", input: "measure G3 G1 open\n").exit_code == 4
}

test "a run's failed pairs are named as faults" with scenarios {
  on_bench(() => {
    test_loom_h()
    test_loom_k()
    expect run_command("faults H") == CommandResult {
      stdout: lines([
        "H run 1: FAIL, 28 of 28 pairs measured, 3 faults",
        "miswire A1 B1 / A2 B2: 4 pairs, found A1 B2 / A2 B1",
        "leak A3 B3 / A4 B4: 4 pairs, worst B3 B4 220,000 ohms",
        "high A3 B3: 1 pair, found A3 / B3, worst A3 B3 0.82 ohms",
      ]),
    }

    expect run_command("faults K --run 1") == CommandResult {
      stdout: lines([
        "K run 1: FAIL, 28 of 28 pairs measured, 4 faults",
        "open G1 G2 G3: 2 pairs, found G1 G2 / G3",
        "short G1 G2 G3 / A3 B3: 4 pairs, worst G1 A3 0.02 ohms",
        "high A3 B3: 1 pair, found A3 / B3, worst A3 B3 0.5 ohms",
        "miswire A4 B4 / X: 2 pairs, found A4 X / B4",
      ]),
    }

    expect run_command("faults K") == CommandResult {
      stdout: lines([
        "K run 2: OPEN, 1 of 28 pairs measured, 1 fault",
        "open G1 G2 G3: 1 pair, found G1 / G3",
        "Some pairs weren't measured, so this may be incomplete.",
      ]),
    }
  })
}

test "a pass has no faults, and a damaged run's are unknown" with scenarios {
  on_bench(() => {
    pass_then_interrupt()
    harm_log(:entries, :cut, 100)
    _ = run_command("void H1 scrapped")
    expect run_command("faults H1 --run 1")
      == CommandResult { stdout: "H1 run 1: PASS, 3 of 3 pairs measured, 0 faults\n" }
    expect run_command("faults H1")
      == CommandResult { stdout: "H1 run 2: VOID, log damaged, faults unknown\n" }
  })
}

test "a run's faults are refused just as its report is" with scenarios {
  on_bench(() => {
    pass_then_interrupt()
    harm_log(:entries, :cut, 100)
    write_file("journal/finished/H2/1", "not a record")
    write_file("docs/readme.txt", "not a journal\n")
    arguments = each("H1", "H1 --run 3", "H2", "H3", "H1 --journal docs", "H1 --journal missing")
    refused = run_command("faults {arguments}")
    expect refused.exit_code == 2 and refused == run_command("report {arguments}")
  })
}

test "a summary counts the harnesses that had each fault" with scenarios {
  on_bench(() => {
    test_loom_h()
    test_loom_k()
    expect run_command("faults") == CommandResult {
      stdout: lines([
        "2 high A3 B3: H K",
        "1 leak A3 B3 / A4 B4: H",
        "1 miswire A1 B1 / A2 B2: H",
        "1 miswire A4 B4 / X: K",
        "1 open G1 G2 G3: K",
        "1 short G1 G2 G3 / A3 B3: K",
      ]),
    }
  })
}

test "open and voided runs count in a summary, and a later pass erases nothing" with scenarios {
  on_bench(() => {
    _ = run_command("start S9 map", input: good_harness)
    expect run_command("faults") == CommandResult {}
    cut_wire = "measure A C open\n"
    _ = run_command("start a map", input: cut_wire)
    _ = run_command("start S9 map", input: cut_wire + "void pulled\n")
    _ = run_command("start S10 map", input: cut_wire + good_harness)
    _ = run_command("start S10 map", input: good_harness)
    pass_then_interrupt()
    harm_log(:entries, :cut, 100)
    _ = run_command("void H1 scrapped")
    expect run_command("faults") == CommandResult { stdout: "3 open A C: S10 S9 a\n" }
  })
}

test "ties in a summary go by kind and nets alone, so a name comes before a longer one"
    with scenarios {
  on_bench(() => {
    test_loom("S1", "A B C", ["A B C"], [])
    test_loom("S2", "A B1", ["A B1"], [])
    test_loom("S3", "A B", ["A B"], [])
    expect run_command("faults").stdout == "1 open A B: S3\n1 open A B C: S1\n1 open A B1: S2\n"
  })
}

test "faults takes no date with a serial, and no run without one" with scenarios {
  on_bench(() => {
    _ = run_command("start K map", input: good_harness)
    (arguments, option) = each<(Str, Str)>(("K --date 2027-01-07", "--date"), ("--run 1", "--run"))
    refused = run_command("faults {arguments}")
    expect refused.exit_code == 2 and refused.stdout == "" and refused.stderr.contains(option)
  })
}

test "a summary reports what can't be read as a listing does, and counts the rest" with scenarios {
  on_bench(() => {
    _ = run_command("start S map", input: "measure A C open\n")
    write_file("journal/{each("finished/H1/1", "finished/README", "open/H1.1/confirmed")}", "junk")
    stderr = run_command("list").stderr
    expect run_command("faults")
      == CommandResult { exit_code: 2, stdout: "1 open A C: S\n", stderr }
    expect run_command("faults --date 9999-12-31") == CommandResult { exit_code: 2, stderr }
  })
}

test "a summary reports damaged measurements, unless their run is of another day" with scenarios {
  on_bench(() => {
    for serial in ["H1", "H2"] { test_loom(serial, "A B", ["A B"], []) }
    var record = read_file_bytes("journal/finished/H1/1") else panic("it was saved")
    record[record.size - 1] ^= 1
    write_file("journal/finished/H1/1", record)
    expect run_command("list").exit_code == 0
    result = run_command("faults")
    expect result.exit_code == 2 and result.stdout == "1 open A B: H2\n"
    expect result.stderr.contains("finished/H1/1 is damaged")
    expect run_command("faults --date 9999-12-31") == CommandResult {}
  })
}
