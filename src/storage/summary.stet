// What a listing shows of a run.
pub module

import bytes { Bytes }
import rules/run { Run, RunId, State }
import ./stored { DamagedRun }

// Both counts are none for a run whose log was damaged.
pub data Summary { id: RunId, opened: Moment, state: State, measured: Int?, pairs: Int? }
pub Summary is Bytes { is_saved = true }

pub fn Summary.new(run: Run) -> Summary {
  Summary {
    id: run.id,
    opened: run.opened,
    state: run.state,
    measured: run.measurements.size,
    pairs: run.map.pair_count(),
  }
}

pub fn Summary.of_damaged(run: DamagedRun) -> Summary {
  Summary {
    id: run.id,
    opened: run.opened_or_voided(),
    state: :voided(run.reason, run.voided),
    measured: none,
    pairs: none,
  }
}
