// What a session does when its journal or its log is moved, replaced or written over.
import io
import server/scenarios { HostProcess, becomes_true, main_host, run_command, start_command, wait }
import ./bench {
  copy_on_bench, good_ab, good_ac, good_bc, listed, on_bench, rename_on_bench, sigint_exit_code,
  sigterm_exit_code, snapshot, start_session,
}

const two_failures = "measure A B 7\nmeasure A C 9\n"

test "a session whose journal was archived doesn't void the new journal's run" with scenarios {
  on_bench(() => {
    process = start_session()
    rename_on_bench("journal", "archive")
    _ = run_command("start H1 map", input: two_failures)
    is_signaled = each(true, false)
    if is_signaled { process.signal(:int) } else { process.type_text("void pulled\n") }
    exit_code = process.wait_for_exit(1m)

    expect run_command("resume").stdout == "H1 run 1 is open: resume it at B C, or void it\n"
    expect run_command("report H1").stdout.count("  fail: ") == 2
    expect run_command("resume --journal archive").stdout
      == "H1 run 1 is open: resume it at A C, or void it\n"
    expect exit_code == if is_signaled { sigint_exit_code } else { 4 }
    expect process.stdout().ends_with("next A C\ninterrupted\n")
    expect process.stderr().contains("replaced")
  })
}

// What may take the place of a session's journal, or of a part of it.
type Substitute = same_copy | older_copy | newer_copy | another_run

// Returns a session of H1 that has saved A B, and makes a journal in substitute/.
fn start_beside(substitute: Substitute) -> HostProcess {
  process = start_command("start H1 map")
  expect becomes_true(5s, () => process.stdout().ends_with("next A B\n"))
  if substitute is :older_copy { copy_on_bench("journal", "substitute") }
  process.type_text(good_ab)
  expect becomes_true(5s, () => process.stdout().ends_with("next A C\n"))
  if substitute is :same_copy | :newer_copy { copy_on_bench("journal", "substitute") }
  if substitute is :newer_copy | :another_run {
    expect run_command("start H1 map --journal substitute", input: two_failures).exit_code == 4
  }

  process
}

type LastEvent = signal | void_line | readings | end_of_input

// Whatever ends the session now, it has to leave the journal alone and say why.
fn check_gives_way(process: HostProcess) {
  wait(1s)
  before = snapshot("journal")
  event = each(LastEvent.all)
  match event {
    :signal => process.signal(:term)
    :void_line => process.type_text("void pulled\n")
    :readings => process.type_text(good_ac + good_bc)
    :end_of_input => process.close_input()
  }

  exit_code = process.wait_for_exit(1m)
  expect snapshot("journal") == before
  expect exit_code == if event is :signal { sigterm_exit_code } else { 4 }
  expect process.stdout().ends_with("next A C\ninterrupted\n")
  expect process.stderr().contains("replaced") or process.stderr().contains("overwrote")
}

table Part | in_journal: Path              | in_substitute: Path {
  whole    | "journal"                     | "substitute"
  records  | "journal/finished"            | "substitute/finished"
  logs     | "journal/open"                | "substitute/open"
  log      | "journal/open/H1.1"           | "substitute/open/H1.1"
  entries  | "journal/open/H1.1/log.0"     | "substitute/open/H1.1/log.0"
  spare    | "journal/open/H1.1/log.1"     | "substitute/open/H1.1/log.1"
  tally    | "journal/open/H1.1/confirmed" | "substitute/open/H1.1/confirmed"
}

test "whatever replaces any part of its journal, a session changes nothing and stays open"
    with scenarios {
  set_time_limit(120s)
  on_bench(() => {
    process = start_beside(each(Substitute.all))
    own_run = run_command("report H1 --all")
    part = each(Part.all)
    rename_on_bench(part.in_journal, "archive")
    rename_on_bench(part.in_substitute, part.in_journal)
    check_gives_way(process)

    rename_on_bench(part.in_journal, "substitute_again")
    rename_on_bench("archive", part.in_journal)
    expect run_command("report H1 --all") == own_run
    expect run_command("resume H1", input: good_ac + good_bc).exit_code == 0
  })
}

test "a session changes nothing in a log that was written over its own" with scenarios {
  on_bench(() => {
    process = start_beside(each(:older_copy, :newer_copy, :another_run))
    copy_on_bench("substitute", "journal")
    check_gives_way(process)
  })
}

test "a session whose journal or log was moved away puts nothing in its place" with scenarios {
  on_bench(() => {
    process = start_session()
    rename_on_bench(each(Part.whole, :logs, :log).in_journal, "archive")
    check_gives_way(process)
  })
}

test "a session whose log was deleted still saves its measurements when it's voided"
    with scenarios {
  on_bench(() => {
    process = start_session()
    main_host()
      .run_function(() => io.remove_tree("journal/open/H1.1") catch _ { panic("it's kept") })
    process.type_text("void pulled\n")
    expect process.wait_for_exit(1m) == 3 and listed("") == ["H1 1 1/3 void"]
  })
}
