// What a listing shows of a run.
pub module

import bytes { Bytes }
import rules/run { Run, RunId, State }

pub data Summary { id: RunId, opened: Moment, state: State, measured: Int, pairs: Int }
pub Summary is Bytes { is_saved = true }

pub fn Summary.new(run: Run) -> Summary {
  Summary {
    id: run.id,
    opened: run.opened,
    state: run.state,
    measured: run.measurements.size,
    pairs: run.map.pair_count(),
  }
}
