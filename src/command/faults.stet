// Names the faults of one run, for whoever repairs its harness.
pub module

import rules/connector_map { ConnectorMap }
import rules/fault { Fault, Pins, faults_of }
import rules/run { Run }
import storage/stored { DamagedRun }
import ./report

pub fn render(run: Run) -> Text {
  faults = faults_of(run)
  count = faults.size.with_noun("fault", "faults")
  var text = "{report.heading(run)}, {report.progress(run)} measured, {count}\n"
  for fault in faults { text.add("{name(run.map, fault)}: {details(run, fault)}\n") }
  if run.next is not none {
    text.add("Some pairs weren't measured, so this may be incomplete.\n")
  }

  text
}

pub fn render_damaged(run: DamagedRun) -> Text {
  "{run.id.title()}: VOID, log damaged, faults unknown\n"
}

fn name(map: ConnectorMap, fault: Fault) -> Text { "{fault.kind.name} {groups(map, fault.nets)}" }

fn details(run: Run, fault: Fault) -> Text {
  var text = fault.failures.size.with_noun("pair", "pairs")
  if fault.found(run) is some(found) { text.add(", found {groups(run.map, found)}") }
  if fault.worst() is some(worst) {
    text.add(", worst {run.map.pair_name(worst.pair)} {report.ohms(worst.ohms)} ohms")
  }

  text
}

fn groups(map: ConnectorMap, each_group: [Pins]) -> Text {
  each_group.map(pins => pins.map(pin => map.pins[pin].name).join(" ")).join(" / ")
}
