// A run's report: how it ended, which pairs failed, and by how much.
pub module

import printf
import time
import unicode
import rules/connector_map { ConnectorMap }
import rules/exact_ohms { ExactOhms }
import rules/run { Measurement, Run, is_within_limit }
import storage/stored { DamagedRun }
import ./wording { heading, ohms, progress, resumption }

// Shows the pairs that failed, or every measured pair, in map order.
pub fn render(run: Run, shows_all: Bool) -> Text {
  failures = run.failures()
  continuity = ohms(run.map.continuity_limit)
  isolation = ohms(run.map.isolation_limit)
  var text = """
    {heading(run)}
    Opened    {time.format_ms(run.opened)}
    {ending(run)}
    Limits    continuity below {continuity} ohms, isolation above {isolation} ohms
    Measured  {progress(run)}, {failures.size.with_commas()} failed

    """

  var shown = if shows_all { run.measurements.values() } else { failures }
  if shown.is_empty() { return text }
  shown.sort_by(measurement => (measurement.pair.first, measurement.pair.second))
  var rows: List<List<Text>> = [["PAIR", "EXPECTED", "OHMS", "TIME", "RESULT"]]
  for measurement in shown { rows.push(row(run.map, measurement)) }
  text + "\n" + unicode.format_table(rows, [:left, :left, :right])
}

// `log` is where what's left of the run's log is kept.
pub fn render_damaged(run: DamagedRun, log: Path) -> Text {
  var text = """
    {run.id.title()}: VOID
    Opened    {time.format_ms(run.opened_or_voided())}
    {voiding(run.reason, run.voided)}
    Log       damaged, and kept in {log}

    """

  if run.opened is none {
    text.add("Note      the opening time couldn't be read, so the void's time stands in\n")
  }

  text
}

fn ending(run: Run) -> Text {
  match run.state {
    :open => "Open      {resumption(run)}"
    :sealed(_, at) => "Sealed    {time.format_ms(at)}"
    :voided(reason, at) => voiding(reason, at)
  }
}

fn voiding(reason: Str, at: Moment) -> Text {
  "Voided    {time.format_ms(at)}\nReason    {one_line(reason)}"
}

// A reason mustn't be able to forge lines of the report.
fn one_line(reason: Str) -> Text {
  printf.replace_control_chars(reason.words().list().join(" "))
}

fn row(map: ConnectorMap, measurement: Measurement) -> List<Text> {
  [
    map.pair_name(measurement.pair),
    if map.should_connect(measurement.pair) { "connected" } else { "isolated" },
    if measurement.reading is :ohms(value) { ohms(value.rounded()) } else { "open" },
    time.format_ms(measurement.at),
    outcome(map, measurement),
  ]
}

fn outcome(map: ConnectorMap, measurement: Measurement) -> Text {
  if is_within_limit(map, measurement) { return "pass" }
  :ohms(value) = measurement.reading else return "fail: open circuit"
  should_connect = map.should_connect(measurement.pair)
  limit = if should_connect { map.continuity_limit } else { map.isolation_limit }
  if value == ExactOhms(limit) { return "fail: exactly at the limit" }
  side = if should_connect { "over" } else { "under" }
  "fail: {ohms(value.distance_to(limit))} ohms {side} the limit"
}
