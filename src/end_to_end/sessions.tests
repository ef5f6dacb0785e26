// How a session goes, and each way in which it ends.
import server/scenarios { CommandResult, run_command, wait, write_file }
import ./bench {
  byte_order_mark, good_ab, good_ac, good_bc, good_harness, lines, listed, map_text, on_bench,
  passing_transcript, sigterm_exit_code, start_session,
}

test "a good harness is sealed as a pass" with scenarios {
  on_bench(() => {
    expect run_command("start H1 map", input: good_harness)
      == CommandResult { stdout: passing_transcript("H1") }
  })
}

test "a bad reading fails the harness, and only a new run can replace it" with scenarios {
  on_bench(() => {
    failed = run_command("start H1 map", input: "measure C A 0.5\r\n" + good_harness)
    expect failed.exit_code == 1 and failed.stdout.ends_with("sealed fail\n")
    expect not failed.stdout.contains("next A C")
    expect failed.stdout.contains("refused that pair is already measured\n")
    expect run_command("resume H1")
      == CommandResult { exit_code: 2, stderr: "harness: \"H1\" has no open run\n" }
    expect run_command("void H1 oops").exit_code == 2
    expect run_command("start H1 map", input: good_harness).stdout.starts_with("opened H1 run 2\n")
  })
}

// These readings are at map_text's limits, or one decimal place inside them.
table Borderline | text: Str        | as_wire: Str | as_gap: Str {
  low            | "0.499999"       | "pass"       | "fail"
  at_continuity  | "0.5"            | "fail"       | "fail"
  at_isolation   | "1000000"        | "fail"       | "fail"
  high           | "1000000.000001" | "fail"       | "pass"
  open           | "open"           | "fail"       | "pass"
}

test "a harness passes only if its readings are strictly inside their limits" with scenarios {
  on_bench(() => {
    (wire, gap) = (each(Borderline.all), each(Borderline.all))
    input = "measure A B {gap.text}\nmeasure A C {wire.text}\n{good_bc}"
    (verdict, exit_code): (Str, Int) = if wire.as_wire == "pass" and gap.as_gap == "pass" {
      ("pass", 0)
    } else {
      ("fail", 1)
    }

    expect run_command("start H1 map", input: input) == CommandResult {
      exit_code,
      stdout: lines([
        "opened H1 run 1",
        "next A B",
        "saved A B {gap.as_gap}",
        "next A C",
        "saved A C {wire.as_wire}",
        "next B C",
        "saved B C pass",
        "sealed {verdict}",
      ]),
    }

    expect listed("") == ["H1 1 3/3 {verdict}"]
  })
}

test "after the tester crashes, the run resumes at its first untested pair" with scenarios {
  on_bench(() => {
    // The last line was cut short, so it mustn't be taken for a short circuit.
    crashed = run_command("start H1 map", input: good_ac + "measure A B 10")
    expect crashed.exit_code == 4 and crashed.stdout.ends_with("next A B\ninterrupted\n")
    resumed = run_command(each("resume H1", "start H1 map"), input: good_ab + good_bc)
    expect resumed == CommandResult {
      stdout: "resumed H1 run 1\nnext A B\nsaved A B pass\nnext B C\nsaved B C pass\nsealed pass\n",
    }
  })
}

test "a bad line is refused, and the run goes on" with scenarios {
  on_bench(() => {
    line = each("", "void", "measure A B", "measure A A 1", "measure A Z 1", "measure A B -1")
    result = run_command("start H1 map", input: "{line}\n{good_harness}")
    expect result.exit_code == 0 and result.stdout.lines()[2].starts_with("refused ")
  })
}

test "a pulled harness is voided by the tester or by staff" with scenarios {
  on_bench(() => {
    expect run_command("start H1 map", input: "void pulled for rework\n" + good_harness)
      == CommandResult { exit_code: 3, stdout: "opened H1 run 1\nnext A B\nvoided\n" }
    expect run_command("start H1 map").exit_code == 4
    expect run_command("void H1 ' '").exit_code == 2
    expect run_command("void H1 scrapped") == CommandResult { stdout: "voided\n" }
    expect run_command("resume H1").exit_code == 2
  })
}

test "a tester can't void a run with a blank reason, any more than staff can" with scenarios {
  on_bench(() => {
    blank = each("\u{A0}", "\u{200B} \u{3000}", "\u{B}", byte_order_mark)
    expect run_command("start N map", input: "void {blank}\nvoid pulled\n") == CommandResult {
      exit_code: 3,
      stdout: lines([
        "opened N run 1",
        "next A B",
        "refused expected measure PIN PIN OHMS or void REASON",
        "next A B",
        "voided",
      ]),
    }

    _ = run_command("start N map")
    expect run_command("void N '{blank}'").stderr.contains("can't be blank")
  })
}

test "an open run keeps its map" with scenarios {
  on_bench(() => {
    _ = run_command("start H1 map")
    write_file("map", map_text.replace("0.5", "5"))
    expect run_command("start H1 map").stderr
      == "harness: \"H1\" has an open run with a different map: resume it or void it\n"
    expect run_command("resume H1", input: "measure A C 1\n").stdout.contains("saved A C fail")
  })
}

test "a clean shutdown voids the run" with scenarios {
  on_bench(() => {
    process = start_session()
    process.signal(each(:int, :term, :hup))
    expect process.wait_for_exit(1m) is not none
    expect process.stdout().ends_with("voided\n") and process.stderr() == ""
    expect run_command("resume H1").exit_code == 2
  })
}

test "a shutdown that stops the tester first still voids the run" with scenarios {
  on_bench(() => {
    process = start_session()
    process.close_input()
    wait(50ms)
    process.signal(:term)
    expect process.wait_for_exit(1m) == sigterm_exit_code and process.stdout().ends_with("voided\n")
  })
}

test "a tester that stops reading leaves the run open" with scenarios {
  on_bench(() => {
    process = start_session()
    process.close_output()
    process.type_text(good_ac)
    expect process.wait_for_exit(1m) == 4
    expect run_command("resume H1").stdout.contains("next B C")
  })
}
