// What `list`, `report` and `resume` with no serial show, even if some runs can't be read.
import io
import time
import server/scenarios {
  CommandResult, main_host, move_clock, read_file_bytes, run_command, write_file,
}
import ./bench { good_ab, good_harness, listed, on_bench, start_session }

test "runs are listed by serial or by date" with scenarios {
  on_bench(() => {
    expect run_command("list").stderr == "harness: there's no journal at journal\n"
    _ = run_command("start W/2 map", input: "measure A B 0\n" + good_harness)
    _ = run_command("start H1 map", input: good_ab + "void pulled\n")
    move_clock(48h)
    _ = run_command("start W/2 map", input: good_harness)
    _ = run_command("start H1 map")
    expect listed("") == ["W/2 1 3/3 fail", "H1 1 1/3 void", "W/2 2 3/3 pass", "H1 2 0/3 open"]
    expect listed("--serial W/2") == ["W/2 1 3/3 fail", "W/2 2 3/3 pass"]
    expect listed("--serial W").is_empty()

    opened = run_command("list").stdout.lines()[1].words().get(2) else panic("it has a time")
    first_day = time.date(time.parse(opened) else panic("it's a time"))
    expect listed("--date {first_day}") == ["W/2 1 3/3 fail", "H1 1 1/3 void"]
    expect listed("--date {first_day} --serial H1") == ["H1 1 1/3 void"]
    expect listed("--date 9999-12-31").is_empty()
  })
}

test "a report is of the latest run, unless another is named" with scenarios {
  on_bench(() => {
    _ = run_command("start H1 map", input: "measure A C 0.75\n" + good_harness)
    first = run_command("report H1")
    expect first.exit_code == 0 and first.stdout.contains("fail: 0.25 ohms over the limit")
    _ = run_command("start H1 map", input: good_harness)
    expect run_command("report H1").stdout.starts_with("H1 run 2: PASS\n")
    expect run_command("report H1 --all").stdout.count("  pass\n") == 3
    expect run_command("report H1 --run 1") == first
    expect run_command("report H1 --run 3").exit_code == 2
    expect run_command("report H2").exit_code == 2
  })
}

test "each open run is offered for resumption" with scenarios {
  on_bench(() => {
    start_session().signal(:kill)
    offer = "H1 run 1 is open: resume it at A C, or void it\n"
    expect run_command("start H2 map").stderr == "harness: {offer}"
    expect run_command("resume").stdout == "{offer}H2 run 1 is open: resume it at A B, or void it\n"
    expect run_command("resume H2", input: good_harness).stderr == "harness: {offer}"
    _ = run_command("void H1 pulled")
    expect run_command("resume") == CommandResult {}
  })
}

test "a folder of other files doesn't look like a journal with no runs" with scenarios {
  on_bench(() => {
    write_file("docs/readme.txt", "not a journal\n")
    expect run_command("list --journal docs")
      == CommandResult { exit_code: 2, stderr: "harness: there's no journal at docs\n" }
  })
}

table FolderItem  | name: Str  | is_folder: Bool | is_own: Bool {
  logs            | "open"     | true            | true
  records         | "finished" | true            | true
  file_named_open | "open"     | false           | false
  hidden_file     | ".keep"    | false           | false
  other_folder    | "journal"  | true            | false
}

test "a folder is read as a journal exactly when it's empty or has one of a journal's folders"
    with scenarios {
  on_bench(() => {
    items =
      each<List<FolderItem>>([], [each(FolderItem.all)], [:other_folder, each(FolderItem.all)])
    main_host().edit_disk(disk => {
      disk.folders["docs"] = true
      for item in items {
        path = "docs/{item.name}"
        if item.is_folder { disk.folders[path] = true } else { disk.write_file(path, "") }
      }
    })

    is_journal = items.is_empty() or items.any(item => item.is_own)
    for command in ["list", "list --serial H1", "resume", "report H1", "faults"] {
      result = run_command("{command} --journal docs")
      if not is_journal {
        expect result
          == CommandResult { exit_code: 2, stderr: "harness: there's no journal at docs\n" }
      } else if command == "report H1" {
        expect result.stderr.ends_with("has no such run\n")
      } else {
        expect result.exit_code == 0 and result.stderr == ""
      }
    }
  })
}

test "a damaged record is reported, and doesn't hide the others" with scenarios {
  on_bench(() => {
    for serial in ["H1", "H2"] { _ = run_command("start {serial} map", input: good_harness) }
    var record = read_file_bytes("journal/finished/H1/1") else panic("it was saved")
    record[50] ^= 1
    write_file("journal/finished/H1/1", record)
    result = run_command("list")
    expect result.exit_code == 2 and result.stderr.contains("is damaged")
    expect result.stdout.contains("H2") and not result.stdout.contains("H1")
  })
}

test "a record that's cut short isn't listed as a pass" with scenarios {
  on_bench(() => {
    _ = run_command("start H1 map", input: good_harness)
    record = read_file_bytes("journal/finished/H1/1") else panic("it was saved")
    write_file("journal/finished/H1/1", record[..150])
    result = run_command("list")
    expect result.exit_code == 2 and result.stderr.contains("is damaged")
    expect not result.stdout.contains("pass")
  })
}

test "a stray file among the serials' folders doesn't hide every run" with scenarios {
  on_bench(() => {
    _ = run_command("start H1 map", input: good_harness)
    intact = run_command("list").stdout
    write_file("journal/finished/README", "Don't edit these.")
    expect run_command("list") == CommandResult {
      exit_code: 2,
      stdout: intact,
      stderr: "harness: \"journal/finished/README\": it isn't a folder\n",
    }
  })
}

test "whichever of a serial's files or folders can't be read, the other serials are listed"
    with scenarios {
  on_bench(() => {
    for serial in ["H1", "H2", "H3"] {
      _ = run_command("start {serial} map", input: good_harness)
      _ = run_command("start {serial} map", input: good_ab)
    }

    others = run_command("list").stdout
      .lines()
      .filter(row => not row.starts_with("H2"))
      .map(row => Text(row))
    paths = main_host().run_function(() => {
      io.walk("journal", _ => true).map(entry => "journal/{entry.name}") catch _ { [] }
    })

    own_paths = paths.filter(path => path.contains("H2"))
    expect own_paths.size == 6
    path = own_paths[each(0..6)]
    main_host().edit_disk(disk => disk.denied.push(path))

    result = run_command("list")
    expect result.stdout.lines().filter(row => not row.starts_with("H2")).map(row => Text(row))
      == others
    expect result.exit_code == 2 and result.stderr.contains("H2")
  })
}
