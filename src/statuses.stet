// How far a submission has got, and what a reviewer decided about it.
import json { Json }
import ./components { Ruling }
import ./file_sets { FilePath }

pub type Status = draft | waiting | accepted | rejected | withdrawn
pub Status is Json

pub type SubmittedStatus = Status
  where it is not :draft, "must be accepted, rejected, waiting or withdrawn"

// A status that a reviewer may give.
pub type ReviewStatus = Status
  where it is :accepted | :rejected | :waiting, "must be accepted, rejected or waiting"

// `signed` has the paths that the reviewer listed. It's Frozen so that reading a status doesn't
// copy them.
pub data Review { status: ReviewStatus, ruling: Ruling, signed: Frozen<Set<FilePath>> }

// `state.SavedSubmission` says why there's a stand-in.
pub data SavedReview { status: ReviewStatus, ruling: Ruling, signed: Set<FilePath> }

pub Review is StandIn {
  fn stand_in(self) -> SavedReview {
    Review { status, ruling, signed } = self
    SavedReview { status, ruling, signed: signed.value }
  }

  fn from_stand_in(take saved: SavedReview) -> Review? {
    saved.signed.shrink_to_fit()
    SavedReview { status, ruling, signed } = take saved
    Review { status, ruling, signed: Frozen.of(signed) }
  }
}
