import ./three_pins { ab, ac, bc, map }

const opening = Opening { id: RunId { serial: "H1", number: 1 }, at: Moment.epoch(), map }

fn Run.read(edit self, pair: Pair, reading: Reading) {
  @measure(Measurement { pair, reading, at: Moment.epoch() })
}

fn passes(wire: Reading, gap: Reading) -> Bool {
  var run = Run(opening)
  run.read(ab, :open)
  run.read(ac, wire)
  run.read(bc, gap)
  run.seal(Moment.epoch())
  run.state is :sealed(:pass, _)
}

test "a reading has to be strictly inside its limit" {
  expect passes(:ohms(ExactOhms(0.499999)), :ohms(ExactOhms(1_000_000.000001)))
  expect passes(:ohms(ExactOhms(0)), :open)
  expect not passes(:ohms(ExactOhms(0.5)), :open)
  expect not passes(:open, :open)
  expect not passes(:ohms(ExactOhms(0)), :ohms(ExactOhms(1_000_000)))
  expect not passes(:ohms(ExactOhms(0)), :ohms(ExactOhms(0)))
}

test "the next pair is the first gap, whatever order they come in" {
  var run = Run(opening)
  run.read(ac, :ohms(ExactOhms(0.1)))
  expect run.next == ab
  run.read(ab, :open)
  expect run.next == bc
  run.read(bc, :open)
  expect run.next is none
}

test "a bad reading can't be measured away" {
  var run = Run(opening)
  run.read(ac, :open)
  expect run.read(ac, :ohms(ExactOhms(0.1))) fails :already_measured
  expect run.read(Pair { first: 0, second: 3 }, :open) fails :unknown_pair
  expect run.failures().map(failure => failure.pair) == [ac]
}

test "an incomplete run can only be voided, and then it's final" {
  var run = Run(opening)
  expect run.seal(Moment.epoch()) fails :incomplete
  run.void("pulled", Moment.epoch())
  expect run.read(ab, :open) fails :finished
  expect run.void("again", Moment.epoch()) fails :finished
}

test "a complete run can only be sealed, and then it's final" {
  var run = Run(opening)
  for pair in [ab, ac, bc] { run.read(pair, :open) }
  expect run.void("it failed", Moment.epoch()) fails :complete
  run.seal(Moment.epoch())
  expect run.seal(Moment.epoch()) fails :finished
  expect run.void("it failed", Moment.epoch()) fails :finished
}
