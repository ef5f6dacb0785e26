// A slow, plain model of what `faults` should print. It's written from the rules in NOTES.md, and
// calls nothing of the program's.
import ./journal_model { ModelRun, Pins, Sample, pin_names }

// Some pins, in map order.
type Group = List<Int>

data ModelFault { kind: Text, pins: Group, pairs: List<Pins> }

fn sample(run: ModelRun, pair: Pins) -> Sample { run.readings[pair].0 }

fn rank(of: Sample) -> Int {
  Int(if of is :offset { Sample.zero } else { of })
}

fn is_among(pair: Pins, pins: Group) -> Bool { pins.has(pair.first) and pins.has(pair.second) }

// Returns the groups that the links make of these pins, in order of their first pins.
fn linked(pins: Group, links: [Pins]) -> List<Group> {
  var groups = List<Group>()
  for start in pins {
    if groups.any(group => group.has(start)) { continue }
    var reached = Set.of([start])
    for _ in pins {
      for link in links {
        if is_among(link, pins) and (reached.has(link.first) or reached.has(link.second)) {
          reached.extend([link.first, link.second])
        }
      }
    }

    groups.push(reached.keys().sorted())
  }

  groups
}

fn measured(run: ModelRun) -> List<Pins> { run.pairs().filter(pair => run.readings.has(pair)) }

fn joined(run: ModelRun) -> List<Pins> {
  measured(run).filter(pair => sample(run, pair) is :offset | :zero | :low | :just_low)
}

fn wires(run: ModelRun) -> List<Pins> { run.pairs().filter(pair => run.is_wire(pair)) }

fn is_broken(run: ModelRun, net: Group) -> Bool {
  measured(run).any(
    pair => is_among(pair, net) and sample(run, pair) is :just_high | :high | :over_range | :open
  )
}

// Adds the fault if it has any pairs, and takes them from those that are left.
fn add_fault(edit faults: List<ModelFault>, edit left: List<Pins>, take fault: ModelFault) {
  left.retain(pair => not fault.pairs.has(pair))
  if not fault.pairs.is_empty() { faults.push(fault) }
}

fn faults_in(run: ModelRun) -> List<ModelFault> {
  all_pins: Group = List.filled_by(run.colors.size, pin => pin)
  var faults = List<ModelFault>(), left = measured(run).filter(pair => run.outcome(pair) != "pass")
  for pins in linked(all_pins, wires(run) + joined(run)) {
    nets = linked(pins, wires(run))
    if nets.size < 2 { continue }
    is_miswire =
      nets.any(net => net.size > 1) and nets.all(net => net.size == 1 or is_broken(run, net))
    pairs = left.filter(pair => is_among(pair, pins) and (is_miswire or not run.is_wire(pair)))
    kind = if is_miswire { "miswire" } else { "short" }
    add_fault(edit faults, edit left, ModelFault { kind, pins, pairs })
  }

  for pins in linked(all_pins, wires(run)) {
    pairs = left.filter(pair => is_among(pair, pins))
    kind = if is_broken(run, pins) { "open" } else { "high" }
    add_fault(edit faults, edit left, ModelFault { kind, pins, pairs })
  }

  for pins in linked(all_pins, wires(run) + left) {
    pairs = left.filter(pair => is_among(pair, pins))
    add_fault(edit faults, edit left, ModelFault { kind: "leak", pins, pairs })
  }

  faults.sorted_by(fault => (fault.pairs[0].first, fault.pairs[0].second))
}

fn written(groups: [Group]) -> Text {
  groups.map(group => group.map(pin => pin_names[pin]).join(" ")).join(" / ")
}

fn name(run: ModelRun, fault: ModelFault) -> Text {
  "{fault.kind} {written(linked(fault.pins, wires(run)))}"
}

fn line(run: ModelRun, fault: ModelFault) -> Text {
  var text = "{name(run, fault)}: {fault.pairs.size.with_noun("pair", "pairs")}"
  if fault.kind is "miswire" | "open" | "high" {
    inside = measured(run).filter(pair => is_among(pair, fault.pins))
    shown = fault.pins.filter(pin => inside.any(pair => pair.first == pin or pair.second == pin))
    text.add(", found {written(linked(shown, joined(run)))}")
  }

  if fault.kind is "high" | "short" | "leak" {
    var worst = fault.pairs[0]
    for pair in fault.pairs {
      rise = rank(sample(run, pair)) - rank(sample(run, worst))
      if (fault.kind == "high" and rise > 0) or (fault.kind != "high" and rise < 0) { worst = pair }
    }

    text.add(", worst {worst.name()} {sample(run, worst).shown} ohms")
  }

  text
}

pub fn of_run(run: ModelRun) -> List<Text> {
  if run.damage is not none { return ["{run.title()}: VOID, log damaged, faults unknown"] }
  faults = faults_in(run)
  progress = "{run.readings.size} of {run.pairs().size.with_noun("pair", "pairs")} measured"
  count = faults.size.with_noun("fault", "faults")
  var lines: List<Text> = ["{run.title()}: {run.status().upper_ascii()}, {progress}, {count}"]
  for fault in faults { lines.push(line(run, fault)) }
  if not run.untested().is_empty() {
    lines.push("Some pairs weren't measured, so this may be incomplete.")
  }

  lines
}

pub fn summary(runs: [ModelRun]) -> List<Text> {
  var seen = Set<(Text, Text)>()
  for run in runs.filter(run => run.damage is none) {
    for fault in faults_in(run) { seen.add((name(run, fault), run.label.serial)) }
  }

  names = Set.of(seen.keys().map(entry => entry.0)).keys().sorted()
  var lines = List<Text>()
  for count in reverse 1..=runs.size {
    for fault in names {
      serials = seen.keys().filter(entry => entry.0 == fault).map(entry => entry.1).sorted()
      if serials.size == count { lines.push("{count} {fault}: {serials.join(" ")}") }
    }
  }

  lines
}
