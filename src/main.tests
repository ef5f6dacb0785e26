// These tests run the real main on a simulated machine.
import server/scenarios {
  CommandResult, HostProcess, becomes_true, run_command, start_command, wait, write_file,
}

// A and C are a wire, and B is spare.
const map_text = "continuity 0.5\nisolation 1e6\npins A B C\nconnect A C\n"

const good_ab = "measure A B open\n"
const good_ac = "measure A C 0.1\n"
const good_bc = "measure B C 2e6\n"
const good_harness = good_ab + good_ac + good_bc

fn on_bench(scene: fn()) {
  scenarios.run(main, autostart: false, files: [("map", map_text)], scene)
}

fn lines(each_line: [Str]) -> Text { each_line.join("\n") + "\n" }

test "a good harness is sealed as a pass" with scenarios {
  on_bench(() => {
    expect run_command("start H1 map", input: good_harness) == CommandResult {
      stdout: lines([
        "opened H1 run 1",
        "next A B", "saved A B pass",
        "next A C", "saved A C pass",
        "next B C", "saved B C pass",
        "sealed pass",
      ]),
    }
  })
}

test "a bad reading fails the harness, and only a new run can replace it" with scenarios {
  on_bench(() => {
    failed = run_command("start H1 map", input: "measure C A 0.5\r\n" + good_harness)
    expect failed.exit_code == 1 and failed.stdout.ends_with("sealed fail\n")
    expect not failed.stdout.contains("next A C")
    expect failed.stdout.contains("refused that pair is already measured\n")
    expect run_command("resume H1")
      == CommandResult { exit_code: 2, stderr: "harness: \"H1\" has no open run\n" }
    expect run_command("void H1 oops").exit_code == 2
    expect run_command("start H1 map", input: good_harness).stdout.starts_with("opened H1 run 2\n")
  })
}

test "after the tester crashes, the run resumes at its first untested pair" with scenarios {
  on_bench(() => {
    // The last line was cut short, so it mustn't be taken for a short circuit.
    crashed = run_command("start H1 map", input: good_ac + "measure A B 10")
    expect crashed.exit_code == 4 and crashed.stdout.ends_with("next A B\ninterrupted\n")
    resumed = run_command(each("resume H1", "start H1 map"), input: good_ab + good_bc)
    expect resumed == CommandResult {
      stdout: "resumed H1 run 1\nnext A B\nsaved A B pass\nnext B C\nsaved B C pass\nsealed pass\n",
    }
  })
}

test "a bad line is refused, and the run goes on" with scenarios {
  on_bench(() => {
    line = each("", "void", "measure A B", "measure A A 1", "measure A Z 1", "measure A B -1")
    result = run_command("start H1 map", input: "{line}\n{good_harness}")
    expect result.exit_code == 0 and result.stdout.lines()[2].starts_with("refused ")
  })
}

test "a pulled harness is voided by the tester or by staff" with scenarios {
  on_bench(() => {
    expect run_command("start H1 map", input: "void pulled for rework\n" + good_harness)
      == CommandResult { exit_code: 3, stdout: "opened H1 run 1\nnext A B\nvoided\n" }
    expect run_command("start H1 map").exit_code == 4
    expect run_command("void H1 ' '").exit_code == 2
    expect run_command("void H1 scrapped") == CommandResult { stdout: "voided\n" }
    expect run_command("resume H1").exit_code == 2
  })
}

test "an open run keeps its map" with scenarios {
  on_bench(() => {
    _ = run_command("start H1 map")
    write_file("map", map_text.replace("0.5", "5"))
    expect run_command("start H1 map").stderr
      == "harness: \"H1\" has an open run with a different map: resume it or void it\n"
    expect run_command("resume H1", input: "measure A C 1\n").stdout.contains("saved A C fail")
  })
}

test "a bad map or serial opens no run" with scenarios {
  on_bench(() => {
    write_file("bad", "pins A A")
    expect run_command("start H1 bad")
      == CommandResult { exit_code: 2, stderr: "harness: \"bad\": line 1: pin A is listed twice\n" }
    expect run_command("start H1 missing").exit_code == 2
    expect run_command("start 'H 1' map").exit_code == 2
    expect run_command("resume H1").exit_code == 2
  })
}

// Returns a session of H1 that has saved A B, and is waiting for more.
fn start_session() -> HostProcess {
  process = start_command("start H1 map")
  process.type_text(good_ab)
  expect becomes_true(5s, () => process.stdout().ends_with("next A C\n"))
  process
}

test "a clean shutdown voids the run" with scenarios {
  on_bench(() => {
    process = start_session()
    process.signal(each(:int, :term, :hup))
    expect process.wait_for_exit(1m) is not none
    expect process.stdout().ends_with("voided\n") and process.stderr() == ""
    expect run_command("resume H1").exit_code == 2
  })
}

test "a shutdown that stops the tester first still voids the run" with scenarios {
  on_bench(() => {
    process = start_session()
    process.close_input()
    wait(50ms)
    process.signal(:term)
    expect process.wait_for_exit(1m) == 143 and process.stdout().ends_with("voided\n")
  })
}

test "a tester that stops reading leaves the run open" with scenarios {
  on_bench(() => {
    process = start_session()
    process.close_output()
    process.type_text(good_ac)
    expect process.wait_for_exit(1m) == 4
    expect run_command("resume H1").stdout.contains("next B C")
  })
}
