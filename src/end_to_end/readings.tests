// How a tester's readings are taken: a meter's own spellings, their range, and a byte-order mark.
import server/scenarios { CommandResult, run_command, write_file }
import ./bench { byte_order_mark, good_ab, good_ac, lines, listed, on_bench, passing_transcript }

test "a meter's own lines are accepted" with scenarios {
  on_bench(() => {
    input = lines([
      "measure A B +9.90000000E+37",
      "measure A C +1.23456789E-01",
      "measure B C +2.34567891E+09",
    ])
    expect run_command("start M map", input: input)
      == CommandResult { stdout: passing_transcript("M") }

    rows = run_command("report M --all").stdout.lines().last_items(3).map(row => Text(row))
    expect rows.map(row => Text(row.words().list()[3])) == ["open", "0.123457", "2,345,678,910"]
  })
}

test "faults show a meter's readings to six decimal places" with scenarios {
  on_bench(() => {
    write_file("map", "continuity 0.5\nisolation 1e6\npins A B C D\nconnect A B\nconnect C D\n")
    input = lines([
      "measure A B +8.234565E-01",
      "measure A C 9.9e37",
      "measure A D 99E+36",
      "measure B C 220000.1234564",
      "measure B D 2e9",
      "measure C D 9.9E+37",
    ])
    expect run_command("start F map", input: input) == CommandResult {
      exit_code: 1,
      stdout: lines([
        "opened F run 1",
        "next A B", "saved A B fail",
        "next A C", "saved A C pass",
        "next A D", "saved A D pass",
        "next B C", "saved B C fail",
        "next B D", "saved B D pass",
        "next C D", "saved C D fail",
        "sealed fail",
      ]),
    }

    expect run_command("faults F") == CommandResult {
      stdout: lines([
        "F run 1: FAIL, 6 of 6 pairs measured, 3 faults",
        "high A B: 1 pair, found A / B, worst A B 0.823457 ohms",
        "leak A B / C D: 1 pair, worst B C 220,000.123456 ohms",
        "open C D: 1 pair, found C / D",
      ]),
    }
  })
}

test "a meter's offset counts as 0" with scenarios {
  on_bench(() => {
    expect run_command("start Z map", input: "measure A B -2.0E-03\nmeasure A C -0.01\n")
      == CommandResult {
        exit_code: 4,
        stdout: lines([
          "opened Z run 1",
          "next A B", "saved A B fail",
          "next A C", "saved A C pass",
          "next B C", "interrupted",
        ]),
      }

    expect run_command("resume Z", input: "measure B C 0.0{"3".repeat(45)}\n") == CommandResult {
      exit_code: 1,
      stdout: lines(["resumed Z run 1", "next B C", "saved B C fail", "sealed fail"]),
    }

    expect run_command("faults Z") == CommandResult {
      stdout: lines([
        "Z run 1: FAIL, 3 of 3 pairs measured, 1 fault",
        "short A C / B: 2 pairs, worst A B 0 ohms",
      ]),
    }
  })
}

test "a reading that's out of range is refused, and leaves its pair untested" with scenarios {
  on_bench(() => {
    input = lines([
      "measure A B +9.91000000E+37",
      "measure A B -9.9E+37",
      "measure A B 1e13",
      "measure A C -0.011",
      "measure A C 1e-7",
    ])
    refusal = "next A B\nrefused a reading is open, 9.9E+37, or ohms from -0.01 to 9e12\n"
    expect run_command("start R map", input: input) == CommandResult {
      exit_code: 4,
      stdout: "opened R run 1\n{refusal.repeat(4)}next A B\nsaved A C pass\nnext A B\ninterrupted\n",
    }

    expect listed("") == ["R 1 1/3 open"]
  })
}

test "a byte-order mark doesn't get a tester's first line refused" with scenarios {
  on_bench(() => {
    input = "{byte_order_mark}measure A B open\nmeasure A C 0.1\nmeasure B C 2e9\n"
    expect run_command("start B map", input: input)
      == CommandResult { stdout: passing_transcript("B") }
  })
}

test "a mark, a CR LF and a last line that's cut short can come in one input" with scenarios {
  on_bench(() => {
    input = "{byte_order_mark}measure A B open\r\nmeasure A C 0.1\nmeasure B C 10"
    expect run_command("start T map", input: input) == CommandResult {
      exit_code: 4,
      stdout: lines([
        "opened T run 1",
        "next A B", "saved A B pass",
        "next A C", "saved A C pass",
        "next B C", "interrupted",
      ]),
    }
  })
}

test "any input is answered alike with one mark at its very start, and no other mark is skipped"
    with scenarios {
  on_bench(() => {
    first = each("", "\n", "measure A B 10", good_ab, "measure A B 1\r\n", "void pulled\n")
    input = first + each("", good_ac, byte_order_mark + good_ac)
    plain = run_command("start H1 map --journal plain", input: input)
    marked = run_command("start H1 map --journal marked", input: byte_order_mark + input)
    if not input.starts_with(byte_order_mark) { expect marked == plain }
    if input.contains(byte_order_mark) { expect not marked.stdout.contains("saved A C") }
  })
}
