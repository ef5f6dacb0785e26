// Names the faults of one run, for repair, or those of many, to show which recur.
pub module

import io
import time
import rules/connector_map { ConnectorMap }
import rules/fault { Fault, Pins, faults_of }
import rules/run { Run, Serial }
import storage/stored { DamagedRun }
import ./survey { Printout, Survey }
import ./wording { heading, ohms, progress }

pub fn render(run: Run) -> Text {
  faults = faults_of(run)
  count = faults.size.with_noun("fault", "faults")
  var text = "{heading(run)}, {progress(run)} measured, {count}\n"
  for fault in faults { text.add("{name(run.map, fault)}: {details(run, fault)}\n") }
  if run.next is not none {
    text.add("Some pairs weren't measured, so this may be incomplete.\n")
  }

  text
}

pub fn render_damaged(run: DamagedRun) -> Text {
  "{run.id.title()}: VOID, log damaged, faults unknown\n"
}

// Counts and names the harnesses that had each fault, in the runs that a listing would show.
pub fn summarize(root: Path, date: time.Date?) -> Printout fails io.Error {
  var survey = Survey(root), harnesses = Map<Text, Set<Serial>>()
  for summary in survey.pick(none, date) {
    run = survey.load_whole(summary.id) else continue
    for fault in faults_of(run) {
      harnesses.get_or_insert(name(run.map, fault), Set()).add(run.id.serial)
    }
  }

  survey.printout(render_summary(harnesses))
}

// `harnesses` has the serials for each fault's name.
fn render_summary(harnesses: Map<Text, Set<Serial>>) -> Text {
  var text = ""
  for entry in harnesses.entry_list().sorted_by(entry => (-entry.value.size, entry.key[..])) {
    serials = entry.value.keys().sorted()
    text.add("{serials.size.with_commas()} {entry.key}: {serials.join(" ")}\n")
  }

  text
}

fn name(map: ConnectorMap, fault: Fault) -> Text { "{fault.kind.name} {groups(map, fault.nets)}" }

fn details(run: Run, fault: Fault) -> Text {
  var text = fault.failures.size.with_noun("pair", "pairs")
  if fault.found(run) is some(found) { text.add(", found {groups(run.map, found)}") }
  if fault.worst() is some(worst) {
    text.add(", worst {run.map.pair_name(worst.pair)} {ohms(worst.ohms.rounded())} ohms")
  }

  text
}

fn groups(map: ConnectorMap, each_group: [Pins]) -> Text {
  each_group.map(pins => pins.map(pin => map.pins[pin].name).join(" ")).join(" / ")
}
