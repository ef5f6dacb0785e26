import rules/connector_map { Ohms, parse_ohms }
import rules/run { Opening, Reading, RunId }
import ./map_file

fn at(seconds: Int) -> Moment { Moment.from_seconds(1_800_000_000 + seconds) }

// Takes the readings a second apart.
fn run_with(readings: [(Str, Str, Reading)]) -> Run {
  map = map_file.parse("continuity 0.5\nisolation 1e6\npins A B C D\nconnect A C\nconnect B D")
  var run = Run(Opening { id: RunId { serial: "H1", number: 2 }, at: at(0), map })
  for index, (a, b, reading) in readings {
    pair = map.find_pair(a, b) else panic("they're pins of the map")
    run.measure(Measurement { pair, reading, at: at(index + 1) })
  }

  run
}

test "a report shows which pairs failed and by how much, in map order" {
  var run = run_with([
    ("C", "D", :ohms(ExactOhms(1_000_000))),
    ("A", "B", :ohms(ExactOhms(1200.5))),
    ("A", "C", :ohms(ExactOhms(0.82))),
    ("A", "D", :open),
    ("B", "C", :ohms(ExactOhms(5_000_000))),
    ("B", "D", :open),
  ])
  run.seal(at(7))
  expect render(run, false) == """
    H1 run 2: FAIL
    Opened    2027-01-15T08:00:00.000Z
    Sealed    2027-01-15T08:00:07.000Z
    Limits    continuity below 0.5 ohms, isolation above 1,000,000 ohms
    Measured  6 of 6 pairs, 4 failed

    PAIR  EXPECTED        OHMS  TIME                      RESULT
    A B   isolated     1,200.5  2027-01-15T08:00:02.000Z  fail: 998,799.5 ohms under the limit
    A C   connected       0.82  2027-01-15T08:00:03.000Z  fail: 0.32 ohms over the limit
    B D   connected       open  2027-01-15T08:00:06.000Z  fail: open circuit
    C D   isolated   1,000,000  2027-01-15T08:00:01.000Z  fail: exactly at the limit

    """
  expect render(run, true).contains("B C   isolated   5,000,000  2027-01-15T08:00:05.000Z  pass\n")
}

test "a reading is judged on all its digits, and shown rounded" {
  run = run_with([
    ("A", "B", :ohms(ExactOhms { floor: 999_999.999999, rest: [5] })),
    ("A", "C", :ohms(ExactOhms { floor: 0.499999, rest: [9] })),
    ("A", "D", :ohms(ExactOhms { floor: 1_000_000, rest: [0, 1] })),
    ("B", "D", :ohms(ExactOhms { floor: 0.5, rest: [1] })),
  ])
  expect render(run, true).ends_with("""
    A B   isolated   1,000,000  2027-01-15T08:00:01.000Z  fail: 0.000001 ohms under the limit
    A C   connected        0.5  2027-01-15T08:00:02.000Z  pass
    A D   isolated   1,000,000  2027-01-15T08:00:03.000Z  pass
    B D   connected        0.5  2027-01-15T08:00:04.000Z  fail: 0 ohms over the limit

    """)
}

test "a report says where an open run resumes, and why a run was voided" {
  var run = run_with([("A", "B", :open)])
  expect render(run, false).contains("Open      resume it at A C, or void it\n")
  run.void("pulled\nSealed", at(2))
  expect render(run, false) == """
    H1 run 2: VOID
    Opened    2027-01-15T08:00:00.000Z
    Voided    2027-01-15T08:00:02.000Z
    Reason    pulled Sealed
    Limits    continuity below 0.5 ohms, isolation above 1,000,000 ohms
    Measured  1 of 6 pairs, 0 failed

    """
}

test "a damaged run's report says where its log is, and if its opening time is a stand-in" {
  id = RunId { serial: "H1", number: 2 }
  run = DamagedRun { id, opened: at(0), reason: "log\nlost", voided: at(2) }
  expect render_damaged(run, "j/open/H1.2") == """
    H1 run 2: VOID
    Opened    2027-01-15T08:00:00.000Z
    Voided    2027-01-15T08:00:02.000Z
    Reason    log lost
    Log       damaged, and kept in j/open/H1.2

    """
  expect render_damaged(DamagedRun { ..run, opened: none }, "j/open/H1.2") == """
    H1 run 2: VOID
    Opened    2027-01-15T08:00:02.000Z
    Voided    2027-01-15T08:00:02.000Z
    Reason    log lost
    Log       damaged, and kept in j/open/H1.2
    Note      the opening time couldn't be read, so the void's time stands in

    """
}

// Reads back a number that a report has printed.
fn printed_ohms(word: Str) -> Ohms? { parse_ohms(word.replace(",", "")) }

test "a reading, and how far it is from its limit, are printed exactly" (
  drawn: Ohms,
  is_wire: Bool,
) {
  value: Ohms = each(drawn, 0.5, 1_000_000)
  run = run_with([("A", if is_wire { "C" } else { "B" }, :ohms(ExactOhms(value)))])
  last_row = Text(render(run, true).lines().last() else panic("it has a row"))
  words = last_row.words().list()
  expect printed_ohms(words[3]) == value
  match words[5..] {
    ["pass"] => expect if is_wire { value < 0.5 } else { value > 1_000_000 }
    ["fail:", "exactly", ..] => expect value == if is_wire { 0.5 } else { 1_000_000 }
    ["fail:", by, "ohms", "over", ..] => expect is_wire and printed_ohms(by) == Ohms.of(value - 0.5)
    ["fail:", by, "ohms", "under", ..] =>
      expect not is_wire and printed_ohms(by) == Ohms.of(1_000_000 - value)
    else => panic("that isn't an outcome")
  }
}
