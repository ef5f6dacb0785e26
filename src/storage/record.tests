import rules/connector_map { ConnectorMap, Pair, Pin }
import rules/exact_ohms { ExactOhms }
import rules/run { Reading }

const opening = Opening {
  id: RunId { serial: "H1", number: 1 },
  at: Moment.epoch(),
  map: ConnectorMap {
    continuity_limit: 0.5,
    isolation_limit: 1_000_000,
    pins: [Pin { name: "A", net: 0 }, Pin { name: "B", net: 0 }],
  },
}

// With no reading, the run is voided.
fn finished_run(reading: Reading?, at: Moment) -> Run {
  var run = Run(opening)
  if reading is some(taken) {
    run.measure(Measurement { pair: Pair { first: 0, second: 1 }, reading: taken, at })
    run.seal(at)
  } else {
    run.void("pulled", at)
  }

  run
}

// `taken` may be in any order, and repeat a pair or leave one out. With `fills`, every pair that it
// leaves out gets its last reading.
test "a run of any map reads back the same, with its measurements in order" (
  drawn: Opening,
  taken: List<(u8, Reading, Moment)>,
  fills: Bool,
  reason: Text,
  ended: Moment,
) {
  var pairs = List<Pair>()
  for second in 1..drawn.map.pins.size {
    for first in 0..second { pairs.push(Pair { first, second }) }
  }

  var run = Run(drawn)
  for (position, reading, at) in taken {
    pair = pairs[Int(position) % pairs.size]
    if not run.measurements.has(pair) { run.measure(Measurement { pair, reading, at }) }
  }

  while fills and run.next is some(pair) {
    run.measure(Measurement { pair, reading: taken.last()?.1 else :open, at: ended })
  }

  if run.next is none { run.seal(ended) } else { run.void(reason, ended) }
  file = encode(run)
  expect decode(file) == :whole(run)
  expect decode(file) is some(:whole(loaded))
    and loaded.measurements.values() == run.measurements.values()
  expect decode_summary(file, file.size) == Summary {
    id: drawn.id,
    opened: drawn.at,
    state: run.state,
    measured: run.measurements.size,
    pairs: pairs.size,
  }
}

test "a finished run reads back the same" (reading: Reading?, at: Moment) {
  run = finished_run(reading, at)
  expect decode(encode(run)) == :whole(run)
  expect decode_summary(encode(run), encode(run).size) == Summary(run)
}

test "a damaged run reads back the same, and not under the summary of a pass" (run: DamagedRun) {
  expect decode(encode_damaged(run)) == :damaged(run)
  forged = Summary { ..Summary.of_damaged(run), state: :sealed(:pass, run.voided) }
  expect decode(section(bytes.encode(forged)) + section(bytes.encode(run))) is none
}

test "any changed, missing or added byte is noticed" {
  damaged = DamagedRun { id: opening.id, opened: none, reason: "lost", voided: Moment.epoch() }
  file = each(encode(finished_run(:ohms(ExactOhms(0.1)), Moment.epoch())), encode_damaged(damaged))
  for at in 0..file.size {
    var changed = copy file
    changed[at] ^= 1
    expect decode(changed) is none
    expect decode(file[..at]) is none
  }

  expect decode(file + [0]) is none
}

test "a pass that the measurements don't support is refused" {
  run = finished_run(:open, Moment.epoch())
  state: State = :sealed(:pass, Moment.epoch())
  forged = Contents { opening, measurements: run.measurements.values(), state }
  summary = Summary { ..Summary(run), state }
  expect decode(section(bytes.encode(summary)) + section(bytes.encode(forged))) is none
  expect decode(
    section(bytes.encode(summary)) + section(bytes.encode(Contents { ..forged, state: run.state }))
  ) is none
}
