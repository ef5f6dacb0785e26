// Which map files `start` accepts.
import server/scenarios { CommandResult, run_command, write_file }
import ./bench { good_ab, lines, map_text, on_bench }

test "a bad map or serial opens no run" with scenarios {
  on_bench(() => {
    write_file("bad", "pins A A")
    expect run_command("start H1 bad")
      == CommandResult { exit_code: 2, stderr: "harness: \"bad\": line 1: pin A is listed twice\n" }
    expect run_command("start H1 missing").exit_code == 2
    expect run_command("start 'H 1' map").exit_code == 2
    expect run_command("resume H1").exit_code == 2
  })
}

test "a map's limit can't be written as only a meter would" with scenarios {
  on_bench(() => {
    limit = each("0.1234567", "-0.002", "9.9E+37")
    write_file("map", map_text.replace(each("0.5", "1e6"), limit))
    refused = run_command("start L map", input: good_ab)
    expect refused.exit_code == 2 and refused.stdout == ""
    expect refused.stderr.contains("{limit} isn't a resistance")
  })
}

test "a harness doesn't pass with the pins #1 and #2 untested" with scenarios {
  on_bench(() => {
    write_file("map", "continuity 0.5\nisolation 1e6\npins A B #1 #2\nconnect A B\n")
    refused = run_command("start H map", input: "measure A B 0.1\n")
    expect refused.exit_code == 2 and refused.stdout == ""
    expect refused.stderr.contains("line 3: #1 ")
    expect run_command("list").stderr.contains("no journal")
  })
}

test "comments on other lines, after a lone #, and names such as RST# are accepted" with scenarios {
  on_bench(() => {
    write_file("map", lines([
      "#door loom",
      "continuity 0.5 #ohms",
      "isolation 1e6",
      "pins A RST# # not #3",
      "#pins C D",
      "connect A RST# #",
    ]))
    expect run_command("start H map", input: "measure A RST# 0.1\n")
      == CommandResult { stdout: "opened H run 1\nnext A RST#\nsaved A RST# pass\nsealed pass\n" }
  })
}

const limits = "continuity 0.5\nisolation 1e6\n"

test "a harness doesn't pass with pins that only look as if they're on a line of their own"
    with scenarios {
  on_bench(() => {
    (pins, line, character) = each<(Str, Str, Str)>(
      ("pins A B # J1\rpins C D # J2\n", "line 3", "U+000D"),
      ("pins A B\n# J2\u{2028}pins C D\n", "line 4", "U+2028"),
    )

    write_file("map", limits + pins)
    refused = run_command("start H map", input: good_ab)
    expect refused.exit_code == 2 and refused.stdout == ""
    expect refused.stderr.contains("{line}: {character} ")
    expect run_command("list").stderr.contains("no journal")
  })
}

test "carriage returns at the ends of a map's lines are accepted" with scenarios {
  on_bench(() => {
    write_file("map", "continuity 0.5\r\nisolation 1e6\r\r\npins A B # J1\r\npins C D # J2\r")
    expect run_command("start H map", input: good_ab) == CommandResult {
      exit_code: 4,
      stdout: "opened H run 1\nnext A B\nsaved A B pass\nnext A C\ninterrupted\n",
    }
  })
}
