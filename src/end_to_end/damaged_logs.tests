// How an open run's damaged log is reported, restored or voided.
import io
import server/scenarios {
  CommandResult, check_all_or_nothing, main_host, power_loss, read_file_bytes, remove_file,
  run_command, write_file,
}
import ./bench {
  LogFile, good_ab, good_ac, good_harness, harm_log, listed, on_bench, pass_then_interrupt,
  snapshot, start_session,
}
import storage/harm { Harm }

test "a damaged log is reported, and blocks its serial until it's restored" with scenarios {
  on_bench(() => {
    for serial in ["H1", "H2"] {
      _ = run_command("start {serial} map", input: good_ab + good_ac)
    }

    path = "journal/open/H1.1/log.0"
    log = read_file_bytes(path) else panic("it was saved")
    intact = run_command("report H1 --all")
    other_offer = "H2 run 1 is open: resume it at B C, or void it\n"
    var damaged = copy log
    damaged[50] ^= 1
    write_file(path, damaged)
    report = run_command("report H1 --all")
    expect report.exit_code == 2 and report.stderr.contains("is damaged")
    offers = run_command("resume")
    expect offers.exit_code == 2 and offers.stdout == other_offer
    for command in ["start H1 map", "resume H1"] {
      expect run_command(command, input: good_harness).exit_code == 2
    }

    write_file(path, log)
    expect run_command("report H1 --all") == intact
  })
}

test "a log that's cut short doesn't let a failed pair be measured again" with scenarios {
  on_bench(() => {
    _ = run_command("start H1 map", input: "measure A B 5\nmeasure A C 9\n")
    path = "journal/open/H1.1/log.0"
    log = read_file_bytes(path) else panic("it was saved")
    write_file(path, log[..100])
    resumed = run_command("resume H1", input: good_harness)
    expect resumed.exit_code == 2 and resumed.stderr.contains("is damaged")
    expect read_file_bytes(path) == log[..100]
  })
}

test "an earlier pass isn't reported in place of a run whose log is missing" with scenarios {
  on_bench(() => {
    _ = run_command("start H1 map", input: good_harness)
    _ = run_command("start H1 map", input: "measure A B 5\n")
    remove_file("journal/open/H1.2/log.0")
    result = run_command(each("report H1", "list", "resume", "start H1 map"))
    expect result.exit_code == 2 and result.stderr.contains("is damaged")
  })
}

test "a run whose log is cut short can be voided, and takes the place of an earlier pass"
    with scenarios {
  on_bench(() => {
    _ = run_command("start S map", input: good_harness)
    _ = run_command("start S map", input: "measure A B 5\nmeasure A C 9\n")
    path = "journal/open/S.2/log.0"
    log = read_file_bytes(path) else panic("it was saved")
    write_file(path, log[..100])
    expect run_command("void S 'log damaged'") == CommandResult { stdout: "voided\n" }
    expect read_file_bytes(path) == log[..100]
    expect run_command("report S").stdout.starts_with("S run 2: VOID\n")
    expect listed("") == ["S 1 3/3 pass", "S 2 ? void"]
  })
}

test "a run with nothing left but its tally can be voided, as start and resume say" with scenarios {
  on_bench(() => {
    write_file("journal/open/S.1/confirmed", [0, 0])
    expect run_command(each("start S map", "resume S"), input: good_harness) == CommandResult {
      exit_code: 2,
      stderr: "harness: the log journal/open/S.1 is damaged: restore the log or void the run\n",
    }

    expect run_command("void S 'log lost'") == CommandResult { stdout: "voided\n" }
    next = run_command("start S map", input: good_harness)
    expect next.exit_code == 0 and next.stdout.starts_with("opened S run 2\n")
  })
}

// Returns the log of H1's second run, once it's synced so that a power loss can't undo the harm.
fn settled_log() -> List<(Text, List<u8>?)> {
  main_host().run_function(() => io.sync_tree("journal") catch _ { panic("it wasn't synced") })
  snapshot("journal/open/H1.2")
}

// H1's second run has to end as void, with its two readings or else with its log as it was.
fn check_run_ends() {
  log = settled_log()
  expect run_command("void H1 scrapped").stdout == "voided\n"
  power_loss()
  report = run_command("report H1 --all")
  expect report.exit_code == 0 and report.stdout.starts_with("H1 run 2: VOID\n")
  is_whole = report.stdout.count("  fail: ") == 2

  expect run_command("resume") == CommandResult {}
  expect run_command("void H1 again").exit_code == 2
  expect run_command("start H1 map", input: good_harness).exit_code == 0
  expect run_command("report H1 --all --run 2") == report
  expect listed("")
    == ["H1 1 3/3 pass", "H1 2 {if is_whole { "2/3" } else { "?" }} void", "H1 3 3/3 pass"]

  // The log library may make an empty file in place of one that's lost.
  kept = snapshot("journal/open/H1.2")
    .filter(((name, contents)) => { contents?.size != 0 or log.any(entry => entry.0 == name) })

  expect is_whole or kept == log
}

// The tally isn't harmed along with the other files, since then nothing may show that there was a
// run.
test "whatever befalls its log's files, a run can be voided and nothing measured is destroyed" (
  to_entries: (Harm, u8)?,
  to_spare: (Harm, u8)?,
) with scenarios {
  on_bench(() => {
    pass_then_interrupt()
    if to_entries is some((how, at)) { harm_log(:entries, how, at) }
    if to_spare is some((how, at)) { harm_log(:spare, how, at) }
    check_run_ends()
  })
}

test "whatever befalls its tally, a run can be voided" (how: Harm, at: u8) with scenarios {
  on_bench(() => {
    pass_then_interrupt()
    harm_log(:tally, how, at)
    check_run_ends()
  })
}

test "a log with no tally, as from the first version, can be voided after it loses a file"
    with scenarios {
  on_bench(() => {
    pass_then_interrupt()
    harm_log(:tally, :lose)
    harm_log(each(:entries, :spare), each(:lose, :to_folder))
    check_run_ends()
  })
}

test "a run can be voided if a file has taken the place of its log's folder" with scenarios {
  on_bench(() => {
    _ = run_command("start H1 map", input: good_harness)
    write_file("journal/open/H1.2", "what a disk check left")
    check_run_ends()
  })
}

test "a log that's only denied isn't voided" with scenarios {
  on_bench(() => {
    pass_then_interrupt()
    intact = run_command("report H1 --all")
    path = each("journal/open/H1.2", "{each(LogFile.all).path}")
    main_host().edit_disk(disk => disk.denied.push(path))
    expect run_command("void H1 scrapped").exit_code == 2
    main_host().edit_disk(disk => disk.denied.clear())
    expect run_command("report H1 --all") == intact
  })
}

test "a damaged log isn't voided while its tester is at work" with scenarios {
  on_bench(() => {
    _process = start_session()
    write_file("journal/open/H1.1/confirmed", [0; 9])
    refused = run_command("void H1 scrapped")
    expect refused.exit_code == 2 and refused.stderr.contains("is busy")
    expect read_file_bytes("journal/finished/H1/1") is none
  })
}

test "whatever fails, a damaged run is left as it was or voided, and its log is kept"
    with scenarios {
  on_bench(() => {
    pass_then_interrupt()
    harm_log(:entries, :cut, 100)
    log = settled_log()
    check_all_or_nothing("void H1 scrapped", reads: ["list", "resume"])
    expect snapshot("journal/open/H1.2") == log
  })
}
