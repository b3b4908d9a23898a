// How far a submission has got, and what a reviewer decided about it.
import json { Json }
import ./components { Ruling }

pub type Status = draft | waiting | rejected
pub Status is Json

pub type SubmittedStatus = Status where it is not :draft, "must be waiting or rejected"

pub data Review { status: SubmittedStatus, ruling: Ruling }
