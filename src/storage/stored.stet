// A run as the journal holds it.
pub module

import bytes { Bytes }
import rules/run { Run, RunId }

// A run that was voided because its log was damaged. It has no map, measurements or verdict, and
// `opened` is none if that couldn't be read either.
pub data DamagedRun { id: RunId, opened: Moment?, reason: Text, voided: Moment }
pub DamagedRun is Bytes { is_saved = true }

pub fn DamagedRun.opened_or_voided(self) -> Moment { @opened else @voided }

pub type StoredRun = whole(Run) | damaged(DamagedRun)

pub fn StoredRun.id(self) -> RunId {
  match self {
    :whole(run) => run.id
    :damaged(run) => run.id
  }
}
