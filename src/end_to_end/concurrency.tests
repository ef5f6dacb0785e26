// Commands that run at the same time.
import server/scenarios { CommandResult, becomes_true, check_concurrent, run_command }
import ./bench {
  good_ab, good_ac, good_bc, good_harness, harm_log, listed, on_bench, pass_then_interrupt,
  snapshot, start_session,
}

test "a serial has one session at a time, and other serials carry on" with scenarios {
  on_bench(() => {
    process = start_session()
    refused = run_command(each("start H1 map", "resume H1", "void H1 pulled"), input: good_ac)
    expect refused.exit_code == 2 and refused.stderr.contains("is busy")
    expect run_command("start H2 map", input: good_harness).exit_code == 0
    expect listed("") == ["H1 1 1/3 open", "H2 1 3/3 pass"]
    process.type_text(good_ac + good_bc)
    expect process.wait_for_exit(1m) == 0
  })
}

table Concurrent | arguments: Str {
  resume         | "resume H1"
  void           | "void H1 pulled"
  list           | "list"
  offer          | "resume"
}

test "two commands at once act as if one ran after the other" (
  first: Concurrent,
  second: Concurrent,
) with scenarios {
  on_bench(() => {
    _ = run_command("start H1 map", input: good_ab)
    check_concurrent(
      first.arguments,
      second.arguments,
      reads: ["list"],
      busy: ["is busy"],
      first_input: "void first\n",
      second_input: "void second\n",
    )
  })
}

test "a command beside the void of a damaged run acts as if it ran before or after" with scenarios {
  on_bench(() => {
    pass_then_interrupt()
    harm_log(:entries, :cut, 100)
    check_concurrent(
      "void H1 scrapped",
      each("void H1 again", "start H1 map", "resume H1", "resume", "list"),
      reads: ["resume"],
      busy: ["is busy"],
      second_input: good_ab,
    )
  })
}

test "two testers that start one serial at once share one run" with scenarios {
  on_bench(() => {
    check_concurrent(
      "start H1 map",
      "start H1 map",
      reads: ["resume"],
      busy: ["is busy"],
      first_input: good_ab,
      second_input: good_ab + good_ac,
    )
  })
}

test "a run that's sealed meanwhile is listed once, as open or as sealed" with scenarios {
  on_bench(() => {
    _ = run_command("start H1 map", input: good_ab + good_ac)
    check_concurrent(each("list", "resume"), "resume H1", reads: ["list"], second_input: good_bc)
  })
}

test "faults are named beside a running test, and nothing is changed" with scenarios {
  on_bench(() => {
    process = start_session()
    process.type_text("measure A C open\n")
    expect becomes_true(5s, () => process.stdout().ends_with("next B C\n"))
    before = snapshot("journal")
    expect run_command("faults H1").stdout.contains("\nopen A C: 1 pair, found A / C\n")
    expect run_command("faults") == CommandResult { stdout: "1 open A C: H1\n" }
    expect snapshot("journal") == before
    process.type_text(good_bc)
    expect process.wait_for_exit(1m) == 1
  })
}

test "a run that's sealed meanwhile has the faults that it had before or after" with scenarios {
  on_bench(() => {
    _ = run_command("start H1 map", input: good_ab + "measure A C open\n")
    check_concurrent(
      each("faults", "faults H1"),
      "resume H1",
      reads: ["faults"],
      second_input: "measure B C 0.1\n",
    )
  })
}
