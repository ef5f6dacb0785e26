// A plain model of the whole journal, and of what each command should print. It's written from
// SPEC.md and README.md, and calls nothing of the program's. Its times are whole minutes, and its
// tables have one space between cells.
import time

// Some serials begin like others, differ only in case, or look like a log's name.
pub table Label | serial: Str {
  h1            | "H1"
  h10           | "H10"
  lower_case    | "h1"
  dotted        | "H1.1"
}

// The same goes for pins, and map order isn't alphabetical.
pub const pin_names: List<Text> = ["J10", "J1", "j1", "B", "A", "2", "J#3"]

// Each pin of a harness is spare, or is on the wire or splice of its color.
pub type Color = spare | red | blue | green
pub type Colors = List<Color> where 2 <= it.size <= 7

pub fn map_text(colors: Colors) -> Text {
  var text = "continuity 0.5\nisolation 1e6\npins {pin_names[..colors.size].join(" ")}\n"
  for color in [Color.blue, :red, :green] {
    var names = List<Text>()
    for pin in reverse 0..colors.size {
      if colors[pin] == color { names.push(pin_names[pin]) }
    }

    if names.size >= 2 { text.add("connect {names.join(" ")}\n") }
  }

  text
}

// What a report says of each reading, for a pair that should be connected and for one that
// shouldn't. They're in rising order, but `offset` counts as `zero`.
pub table Sample | text: Str         | shown: Str  | as_wire: Str                            | as_gap: Str {
  offset         | "-2.0E-03"        | "0"         | "pass"                                  | "fail: 1,000,000 ohms under the limit"
  zero           | "0"               | "0"         | "pass"                                  | "fail: 1,000,000 ohms under the limit"
  low            | "0.25"            | "0.25"      | "pass"                                  | "fail: 999,999.75 ohms under the limit"
  just_low       | "+4.9999995E-01"  | "0.5"       | "pass"                                  | "fail: 999,999.5 ohms under the limit"
  at_continuity  | "0.5"             | "0.5"       | "fail: exactly at the limit"            | "fail: 999,999.5 ohms under the limit"
  just_not_low   | "0.50000001"      | "0.5"       | "fail: 0 ohms over the limit"           | "fail: 999,999.5 ohms under the limit"
  just_not_high  | "999999.9999995"  | "1,000,000" | "fail: 999,999.5 ohms over the limit"   | "fail: 0.000001 ohms under the limit"
  at_isolation   | "1e6"             | "1,000,000" | "fail: 999,999.5 ohms over the limit"   | "fail: exactly at the limit"
  just_high      | "1000000.0000001" | "1,000,000" | "fail: 999,999.5 ohms over the limit"   | "pass"
  high           | "2e6"             | "2,000,000" | "fail: 1,999,999.5 ohms over the limit" | "pass"
  over_range     | "+9.90000000E+37" | "open"      | "fail: open circuit"                    | "pass"
  open           | "open"            | "open"      | "fail: open circuit"                    | "pass"
}

pub data Pins { first: Int, second: Int }

pub fn Pins.name(self) -> Text { "{pin_names[@first]} {pin_names[@second]}" }

pub fn Pins.reversed(self) -> Pins { Pins { first: @second, second: @first } }

pub type Ending = sealed(at: Moment) | voided(reason: Text, at: Moment)

// Where a damaged log is kept, and whether it lost the opening time.
pub data Damage { folder: Text, lost_opening: Bool }

pub data ModelRun {
  label: Label,
  number: Int,
  colors: Colors,
  opened: Moment,
  readings: Map<Pins, (Sample, Moment)> = Map(),
  ending: Ending? = none,
  damage: Damage? = none,
}

pub fn ModelRun.title(self) -> Text { "{@label.serial} run {@number}" }

// In map order.
pub fn ModelRun.pairs(self) -> List<Pins> {
  var pairs = List<Pins>()
  for first in 0..@colors.size {
    for second in first + 1..@colors.size { pairs.push(Pins { first, second }) }
  }

  pairs
}

pub fn ModelRun.untested(self) -> List<Pins> { @pairs().filter(pins => not @readings.has(pins)) }

pub fn ModelRun.is_wire(self, pins: Pins) -> Bool {
  @colors[pins.first] != :spare and @colors[pins.first] == @colors[pins.second]
}

pub fn ModelRun.outcome(self, pins: Pins) -> Text {
  (sample, _) = @readings[pins]
  if @is_wire(pins) { sample.as_wire } else { sample.as_gap }
}

fn ModelRun.failed_count(self) -> Int { @readings.count((pins, _) => @outcome(pins) != "pass") }

pub fn ModelRun.status(self) -> Text {
  match @ending {
    none => "open"
    some(:voided(_, _)) => "void"
    some(:sealed(_)) => if @failed_count() == 0 { "pass" } else { "fail" }
  }
}

// What a tester is told when the run is ready for a reading, or has had its last.
pub fn ModelRun.prompt(self) -> Text {
  if @untested().first() is some(next) { "next {next.name()}\n" } else { "sealed {@status()}\n" }
}

// Returns what the tester is told.
pub fn ModelRun.measure(edit self, pins: Pins, sample: Sample, at: Moment) -> Text {
  if @readings.has(pins) { return "refused that pair is already measured\n{@prompt()}" }
  @readings[pins] = (sample, at)
  if @untested().is_empty() { @ending = :sealed(at) }
  "saved {pins.name()} {@outcome(pins).first_bytes(4)}\n{@prompt()}"
}

pub fn minute_of(at: Moment) -> Text { time.format_ms(at).first_bytes("2027-03-01T09:00".size) }

pub fn day_of(at: Moment) -> Text { time.format_ms(at).first_bytes("2027-03-01".size) }

fn ModelRun.resumption(self) -> Text { "resume it at {@untested()[0].name()}, or void it" }

pub fn ModelRun.offer(self) -> Text { "{@title()} is open: {@resumption()}" }

pub fn ModelRun.report(self, shows_all: Bool) -> List<Text> {
  var lines: List<Text> = ["{@title()}: {@status().upper_ascii()}", "Opened {minute_of(@opened)}"]
  match @ending {
    none => lines.push("Open {@resumption()}")
    some(:sealed(at)) => lines.push("Sealed {minute_of(at)}")
    some(:voided(reason, at)) => lines.extend(["Voided {minute_of(at)}", "Reason {reason}"])
  }

  if @damage is some(damage) {
    lines.push("Log damaged, and kept in {damage.folder}")
    if damage.lost_opening {
      lines.push("Note the opening time couldn't be read, so the void's time stands in")
    }

    return lines
  }

  lines.push("Limits continuity below 0.5 ohms, isolation above 1,000,000 ohms")
  pairs = @pairs().size.with_noun("pair", "pairs")
  lines.push("Measured {@readings.size} of {pairs}, {@failed_count()} failed")

  shown = @pairs().filter(pins => @readings.has(pins) and (shows_all or @outcome(pins) != "pass"))
  if not shown.is_empty() { lines.extend(["", "PAIR EXPECTED OHMS TIME RESULT"]) }
  for pins in shown {
    (sample, at) = @readings[pins]
    expected = if @is_wire(pins) { "connected" } else { "isolated" }
    lines.push("{pins.name()} {expected} {sample.shown} {minute_of(at)} {@outcome(pins)}")
  }

  lines
}

pub fn listing(runs: [ModelRun]) -> List<Text> {
  var lines: List<Text> = ["SERIAL RUN OPENED MEASURED STATUS"]
  for run in runs.sorted_by(run => run.opened) {
    measured = if run.damage is none { "{run.readings.size}/{run.pairs().size}" } else { "?" }
    lines.push("{run.label.serial} {run.number} {minute_of(run.opened)} {measured} {run.status()}")
  }

  lines
}
