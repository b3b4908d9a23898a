// How far a submission has got, and what a reviewer decided about it.
import json { Json }
import ./file_sets { FilePath }
import ./rulings { Ruling }

pub type Status = draft | waiting | accepted | rejected | withdrawn
pub Status is Json

pub type SubmittedStatus = Status
  where it is not :draft, "must be accepted, rejected, waiting or withdrawn"

// A status that a reviewer may give.
pub type DecisionStatus = Status
  where it is :accepted | :rejected | :waiting, "must be accepted, rejected or waiting"

// A reviewer's decision on an app. `signed` has the paths that they listed, and is Frozen so that
// reading a status doesn't copy them.
pub data Decision { status: DecisionStatus, ruling: Ruling, signed: Frozen<Set<FilePath>> }

// `state.SavedSubmission` says why there's a stand-in.
pub data SavedDecision { status: DecisionStatus, ruling: Ruling, signed: Set<FilePath> }

pub Decision is StandIn {
  fn stand_in(self) -> SavedDecision {
    Decision { status, ruling, signed } = self
    SavedDecision { status, ruling, signed: signed.value }
  }

  fn from_stand_in(take saved: SavedDecision) -> Decision? {
    saved.signed.shrink_to_fit()
    SavedDecision { status, ruling, signed } = take saved
    Decision { status, ruling, signed: Frozen.of(signed) }
  }
}
