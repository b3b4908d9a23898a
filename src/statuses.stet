// How far a submission has got, and what a reviewer decided about it.
import json { Json }
import ./components { Ruling }
import ./file_sets { FilePath }

pub type Status = draft | waiting | accepted | rejected
pub Status is Json

pub type SubmittedStatus = Status where it is not :draft, "must be accepted, rejected or waiting"

// `signed` has the paths that the reviewer listed. It's Frozen so that reading a status doesn't
// copy them.
pub data Review { status: SubmittedStatus, ruling: Ruling, signed: Frozen<Set<FilePath>> }
