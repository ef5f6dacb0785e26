import ./connector_map { Pin }
import ./run { Opening, Reading, RunId }

const joined: Reading = :ohms(ExactOhms(0.1))
const leaky: Reading = :ohms(ExactOhms(5000))

// Each word of `nets` is a net, with a letter for each pin, and map order is alphabetical. A
// reading names its two pins in that order. The other pairs aren't measured.
fn run_with(nets: Str, readings: [(Str, Reading)]) -> Run {
  var pins = List<Pin>()
  for net, letters in nets.words().list() {
    for letter in letters.chars { pins.push(Pin { name: "{letter}", net }) }
  }

  pins.sort_by(pin => pin.name[..])
  map = ConnectorMap { continuity_limit: 0.5, isolation_limit: 1_000_000, pins }
  var run = Run(Opening { id: RunId { serial: "H1", number: 1 }, at: Moment.epoch(), map })
  for (letters, reading) in readings {
    pair = map.find_pair(letters[..1], letters[1..]) else panic("they're pins of the map")
    run.measure(Measurement { pair, reading, at: Moment.epoch() })
  }

  run
}

fn letters(run: Run, groups: [Pins]) -> Text {
  groups.map(pins => pins.map(pin => run.map.pins[pin].name).join("")).join(" ")
}

// Returns each fault as its kind, its nets and its failed pairs.
fn named(nets: Str, readings: [(Str, Reading)]) -> List<Text> {
  run = run_with(nets, readings)
  faults_of(run).map(fault => {
    pairs: List<Pins> = fault.failures.map(failure => [failure.pair.first, failure.pair.second])
    "{fault.kind.name} {letters(run, fault.nets)}: {letters(run, pairs)}"
  })
}

test "pairs that pass, or aren't measured, make no fault" {
  expect named("AB CD E", []).is_empty()
  expect named("AB CD E", [("AB", joined), ("AC", :open), ("DE", :ohms(ExactOhms(2_000_000)))])
    .is_empty()
}

test "a net is open only above the isolation limit, and then takes its high pairs too" {
  expect named("AB", [("AB", each(:ohms(ExactOhms(0.5)), :ohms(ExactOhms(1_000_000))))])
    == ["high AB: AB"]
  expect named("AB", [("AB", each(:open, :ohms(ExactOhms(1_000_000.000001))))]) == ["open AB: AB"]
  expect named("ABC", [("BC", :open), ("AB", leaky)]) == ["open ABC: AB BC"]
}

test "pins are shorted only below the continuity limit" {
  expect named("A B", [("AB", each(:ohms(ExactOhms(0)), :ohms(ExactOhms(0.499999))))])
    == ["short A B: AB"]
  expect named("A B", [("AB", each(:ohms(ExactOhms(0.5)), :ohms(ExactOhms(1_000_000))))])
    == ["leak A B: AB"]
}

test "a miswire needs every net of several pins to be broken, and takes all their failures" {
  swapped: List<(Str, Reading)> = [("AB", :open), ("AD", joined), ("BC", joined), ("BD", leaky)]
  expect named("AB CD", swapped + [("CD", :open)]) == ["miswire AB CD: AB AD BC BD CD"]
  expect named("AB CD", swapped) == ["open AB: AB", "short AB CD: AD BC BD"]
  expect named("AB CD", swapped + [("CD", leaky)])
    == ["open AB: AB", "short AB CD: AD BC BD", "high CD: CD"]
  expect named("AB C", [("AB", :open), ("AC", joined)]) == ["miswire AB C: AB AC"]
}

test "nets are linked through other nets, even by different pins of them" {
  expect named("A BC D E F", [("EF", joined), ("CD", joined), ("AB", joined), ("AD", leaky)])
    == ["short A BC D: AB AD CD", "short E F: EF"]
  expect named("A BC D E F", [("EF", leaky), ("CD", leaky), ("AB", leaky)])
    == ["leak A BC D: AB CD", "leak E F: EF"]
}

test "a short between two leaks doesn't make them one, and keeps its pair inside a leak" {
  expect named("A B C D", [("AB", leaky), ("BC", joined), ("CD", leaky)])
    == ["leak A B: AB", "short B C: BC", "leak C D: CD"]
  expect named("A B C", [("AB", joined), ("AC", leaky), ("BC", leaky)])
    == ["short A B: AB", "leak A B C: AC BC"]
}

test "nets go by their first pins, and faults by their first failed pairs" {
  expect named("BC AD", [("CD", leaky), ("BC", :open), ("AD", leaky)])
    == ["high AD: AD", "open BC: BC", "leak AD BC: CD"]
}

// Returns what's found of the first fault.
fn found(nets: Str, readings: [(Str, Reading)]) -> Text? {
  run = run_with(nets, readings)
  letters(run, try faults_of(run)[0].found(run))
}

test "pins are found together if a chain of joined pairs links them" {
  expect found("ABCD", [("AB", :open), ("AD", joined), ("CD", joined)]) == "ACD B"
  expect found("ABC", [("AB", joined), ("AC", leaky), ("BC", joined)]) == "ABC"
  expect found("AD BC", [("AB", joined), ("AD", :open), ("BC", :open), ("CD", joined)]) == "AB CD"
  expect found("A B", [("AB", each(joined, leaky))]) is none
}

test "a pin outside the fault neither links two groups nor keeps a pin in one" {
  expect found("ABC DE", [("AB", :open), ("AD", joined), ("BD", joined), ("CD", :open)]) == "A B"
}

fn worst(nets: Str, readings: [(Str, Reading)]) -> Text? {
  run = run_with(nets, readings)
  run.map.pair_name((try faults_of(run)[0].worst()).pair)
}

test "the worst is a high's highest reading and a short's or leak's lowest, and first if tied" {
  expect worst("ABC", [
    ("BC", :ohms(ExactOhms(9))),
    ("AC", :ohms(ExactOhms(9))),
    ("AB", :ohms(ExactOhms(1))),
  ]) == "A C"
  expect worst("A B C", [
    ("BC", :ohms(ExactOhms(1))),
    ("AC", :ohms(ExactOhms(1))),
    ("AB", :ohms(ExactOhms(9))),
  ]) == "A C"
  expect worst("A B C", [("BC", :ohms(ExactOhms(0))), ("AC", :ohms(ExactOhms(0))), ("AB", joined)])
    == "A C"
  expect worst("ABC", [("AB", :open), ("AC", leaky)]) is none
  expect worst("AB C", [("AB", :open), ("AC", joined)]) is none
}

test "digits past the sixth place count for a fault's kind, and for its worst" {
  expect named("A B", [("AB", :ohms(ExactOhms { floor: 0.499999, rest: [9] }))])
    == ["short A B: AB"]
  expect named("AB", [("AB", :ohms(ExactOhms { floor: 1_000_000, rest: [1] }))]) == ["open AB: AB"]

  lower: Reading = :ohms(ExactOhms { floor: 9, rest: [1, 9] })
  higher: Reading = :ohms(ExactOhms { floor: 9, rest: [2] })
  expect worst("ABC", [("AB", lower), ("AC", higher)]) == "A C"
  expect worst("A B C", [("AB", higher), ("AC", lower)]) == "A C"
}
