// Which serials the commands accept.
import server/scenarios { CommandResult, run_command, write_file }
import ./bench { good_harness, on_bench }

test "a retest can't be saved under a serial that only looks like the harness's" with scenarios {
  on_bench(() => {
    (serial, character) = each<(Str, Str)>(("\u{FEFF}B1", "U+FEFF"), ("B\u{AD}1\u{200B}", "U+00AD"))
    refused = run_command("start {serial} map", input: good_harness)
    expect refused.exit_code == 2 and refused.stdout == "" and refused.stderr.contains(character)
    expect run_command("list").stderr.contains("no journal")
  })
}

test "start names a serial's first invisible character, whatever else is wrong with the serial"
    with scenarios {
  on_bench(() => {
    // These include a direction mark, which is a control character too.
    (invisible, written) = each<(Str, Str)>(
      ("\u{AD}", "U+00AD"),
      ("\u{34F}", "U+034F"),
      ("\u{200B}", "U+200B"),
      ("\u{202E}", "U+202E"),
      ("\u{3164}", "U+3164"),
      ("\u{FE0F}", "U+FE0F"),
      ("\u{E0FFF}", "U+E0FFF"),
    )

    serial = "{each("", "B", "B 1")}{invisible}{each("", "1", "\u{2060}")}"
    expect run_command("start '{serial}' map", input: good_harness) == CommandResult {
      exit_code: 2,
      stderr: "harness: SERIAL: has the invisible character {written}\n",
    }

    expect run_command("list").stderr.contains("no journal")
  })
}

test "start refuses any other bad serial as the other commands do" with scenarios {
  on_bench(() => {
    serial = each("", "H 1", "H\u{1B}")
    refused = run_command("start '{serial}' map")
    expect refused.exit_code == 2 and refused == run_command("report '{serial}'")
  })
}

test "a serial needn't be ASCII" with scenarios {
  on_bench(() => {
    result = run_command("start Ü-線1 map", input: good_harness)
    expect result.exit_code == 0 and result.stdout.starts_with("opened Ü-線1 run 1\n")
  })
}

test "a damaged run whose serial has an invisible character can be voided" with scenarios {
  on_bench(() => {
    write_file("journal/open/%EF%BB%BFB1.1/confirmed", [0, 0])
    expect run_command("void \u{FEFF}B1 'log lost'") == CommandResult { stdout: "voided\n" }
  })
}
