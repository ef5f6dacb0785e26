// Compares the program's faults with the model's, on more runs than a scenario has time for.
import random
import command/faults
import command/map_file
import command/reading { parse_reading }
import rules/connector_map { Pair }
import rules/run { Measurement, Opening, Run, RunId }
import ./fault_model
import ./journal_model { Color, Colors, ModelRun, Sample }

// Gives the program and the model the same readings, last pair first, and compares their faults.
// `read` is told a pair's position in map order, and whether it should be connected.
fn compare(colors: Colors, read: fn(Int, Bool) -> Sample?) {
  at = Moment.epoch()
  map = map_file.parse(journal_model.map_text(colors)) catch _ { panic("it's a map") }
  var run = Run(Opening { id: RunId { serial: "H1", number: 1 }, at, map })
  var modeled = ModelRun { label: :h1, number: 1, colors, opened: at }
  for position, pins in reverse modeled.pairs() {
    sample = read(position, modeled.is_wire(pins)) else continue
    reading = parse_reading(sample.text) else panic("it's a reading")
    run.measure(Measurement { pair: Pair { first: pins.first, second: pins.second }, reading, at })
    _ = modeled.measure(pins, sample, at)
  }

  if run.next is none { run.seal(at) }
  expect faults.render(run) == fault_model.of_run(modeled).join("\n") + "\n"
}

fn good(is_wire: Bool) -> Sample {
  if is_wire { :low } else { :open }
}

test "any readings of three pins are named as the model names them" {
  colors: Colors = [each(:spare, :red), each(:spare, :red), each(:spare, :red)]
  choices: List<Sample?> = Sample.all.map(sample => some(sample)) + [none]
  for ab in choices {
    for ac in choices {
      for bc in choices { compare(colors, (position, _) => [ab, ac, bc][position]) }
    }
  }
}

test "a good harness with some readings changed or left out is named as the model names it" (
  colors: Colors,
  changes: List<(u8, Sample?)>,
) {
  pair_count = colors.size * (colors.size - 1) / 2
  compare(colors, (position, is_wire) => {
    change = changes.first_where(((at, _)) => Int(at) % pair_count == position)
    if change is some((_, sample)) { sample } else { good(is_wire) }
  })
}

// Drawn inputs are mostly too small to have several faults that touch each other.
test "harnesses of seven pins, with few odd readings or many, are named as the model names them" {
  odds = each(1, 2, 4, 8)
  var rng = random.new(u64(odds))
  for _ in 0..250 {
    colors: Colors = List.filled_by(7, _ => Color.all[rng.below(Color.all.size)])
    compare(colors, (_, is_wire) => {
      if rng.below(if is_wire { 2 } else { odds }) > 0 { return good(is_wire) }
      Sample.all.get(rng.below(Sample.all.size + 1))
    })
  }
}
