// What the commands do with a log that turns up beside the record with its number.
import server/scenarios { CommandResult, read_file_bytes, run_command, write_file }
import ./bench { copy_on_bench, good_harness, on_bench, rename_on_bench, snapshot }

test "a damaged log whose number has a record isn't voided" with scenarios {
  on_bench(() => {
    _ = run_command("start H1 map", input: good_harness)
    write_file("journal/open/H1.1/confirmed", [0, 0])
    before = snapshot("journal")
    expect run_command(each("void H1 scrapped", "start H1 map", "resume H1"))
      == CommandResult { exit_code: 2, stderr: "harness: the log journal/open/H1.1 is damaged\n" }
    expect snapshot("journal") == before
  })
}

test "a log that's put back isn't deleted because a later run took its number" with scenarios {
  on_bench(() => {
    _ = run_command("start H1 map", input: "measure A B 5\n")
    log = read_file_bytes("journal/open/H1.1/log.0") else panic("it was saved")
    rename_on_bench("journal/open/H1.1", "aside")
    expect run_command("start H1 map", input: good_harness).stdout.starts_with("opened H1 run 1\n")
    rename_on_bench("aside", "journal/open/H1.1")

    result = run_command(each("resume H1", "start H1 map", "resume", "list", "report H1"))
    expect read_file_bytes("journal/open/H1.1/log.0") == log
    expect result.exit_code == 2 and result.stderr.contains("is of another run")
  })
}

test "a newer log that's put back isn't deleted because an older copy was finished as a pass"
    with scenarios {
  on_bench(() => {
    _ = run_command("start S map")
    copy_on_bench("journal/open/S.1", "backup")
    _ = run_command("resume S", input: "measure A B 5\n")
    rename_on_bench("journal/open/S.1", "newer")
    rename_on_bench("backup", "journal/open/S.1")
    expect run_command("resume S", input: good_harness).exit_code == 0
    passed = run_command("report S --all")
    rename_on_bench("newer", "journal/open/S.1")

    before = snapshot("journal")
    for command in [
      "start S map", "resume S", "void S pulled", "list", "report S", "faults S", "faults",
      "resume",
    ] {
      result = run_command(command)
      expect snapshot("journal") == before
      expect result.exit_code == 2 and result.stderr.contains("the log journal/open/S.1 ")
      expect result.stderr.ends_with("move it away\n")
    }

    rename_on_bench("journal/open/S.1", "newer")
    expect run_command("report S --all") == passed
    expect run_command("start S map").stdout.starts_with("opened S run 2\n")
  })
}
