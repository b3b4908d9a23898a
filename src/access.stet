// Who may do what. Handlers find submissions through these functions, and don't test the caller
// themselves.
import error
import ./state { State, Submission }

// Someone else's submission gets 404, as if it didn't exist.
pub fn own_submission(state: State, developer: Str, id: Str) -> Submission {
  claim if succeeds { result.developer == developer }

  submission = error.found(state.submissions.get(id))
  if submission.developer != developer { fail error.not_found() }
  submission
}

pub fn own_draft(state: State, developer: Str, id: Str) -> Submission {
  claim if succeeds {
    result.developer == developer and result.submitted_at is none
  }

  submission = own_submission(state, developer, id)
  if submission.submitted_at is not none {
    fail error.conflict("This app has already been submitted.", code: "submitted")
  }

  submission
}
