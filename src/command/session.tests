import system { FakeDisk, FakeStdin, FakeStdout }
import rules/run { Serial }
import rules/three_pins { map }
import storage/open_run

with Fs, Disk, FileInfo, FileControl = FakeDisk.new()
with Stdin = FakeStdin.new([]), Stdout = FakeStdout {}

table Line    | text: Str               | pair: Int? {
  good_ab     | "measure A B open\n"    | 0
  short_ab    | "measure B A 0.01\r\n"  | 0
  good_ac     | "measure A C 0.1\n"     | 1
  cut_ac      | "measure A C 9.9E+37\n" | 1
  good_bc     | "measure B C 2e9\n"     | 2
  bad_reading | "measure B C -1\n"      | none
  blank       | "\n"                    | none
  pull        | "void pulled\n"         | none
}

data Harness { has_mark: Bool, lines: List<Line> }
type Harnesses = List<Harness> where it.size <= 4

// Returns all that a tester sends for this harness, up to the line that ends its run.
fn complete_input(harness: Harness) -> Text {
  var text: Text = if harness.has_mark { "\u{FEFF}" } else { "" }
  var measured = Set<Int>()
  for line in harness.lines + [:good_ab, :good_ac, :good_bc] {
    text.add(line.text)
    if line.pair is some(pair) { measured.add(pair) }
    if line is :pull or measured.size == 3 { break }
  }

  text
}

// Returns what a session made of its input, without the times.
fn outcome(root: Path, serial: Serial) -> (Text, List<Text>) {
  ended = serve(open_run.start(root, serial, map))
  state: Text = match ended.state {
    :open => panic("its input was complete")
    :sealed(verdict, _) => verdict.name
    :voided(reason, _) => reason
  }

  (state, ended.measurements.values().map(taken => "{taken.pair} {taken.reading}"))
}

test "sessions that share a stream each take just their own lines, and make the same runs" (
  harnesses: Harnesses,
  rest: List<u8>,
) {
  inputs = harnesses.map(complete_input)
  var alone = List<(Text, List<Text>)>()
  for input in inputs {
    Stdin.input = copy input.bytes
    alone.push(outcome("alone", "H"))
  }

  Stdin.input = concat([inputs.join(""), rest])
  for at in 0..inputs.size {
    expect outcome("shared", "H") == alone[at]
    expect Stdin.input == concat([inputs[at + 1..].join(""), rest])
  }
}
