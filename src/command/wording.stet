// The words and numbers that more than one command prints.
import rules/connector_map { Ohms }
import rules/run { Run, State }

internal table status(state: State) -> Str {
  :open               => "open"
  :sealed(:pass, _)   => "pass"
  :sealed(:failed, _) => "fail"
  :voided(_, _)       => "void"
}

internal fn heading(run: Run) -> Text { "{run.id.title()}: {status(run.state).upper_ascii()}" }

internal fn progress(run: Run) -> Text {
  "{run.measurements.size.with_commas()} of {run.map.pair_count().with_noun("pair", "pairs")}"
}

// What staff can do with an open run.
internal fn resumption(run: Run) -> Text {
  next = run.next else return "resume it to seal it"
  "resume it at {run.map.pair_name(next)}, or void it"
}

internal fn ohms(value: Ohms) -> Text { value.text().without_trailing_zeros().with_commas() }
