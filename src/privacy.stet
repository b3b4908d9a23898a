// Proves that what a developer is told doesn't depend on other developers' submissions and uploads,
// on the catalog, or on who decided on an app and what they signed. Nothing calls this code.
import error
import server/attachments
import server/http { Response }
import ./access
import ./components { GivenVerdict, StoredComponent }
import ./pages { Page, Wanted }
import ./state { State, Submission }
import ./statuses { Decision }
import ./submissions { Summary }

// Each of a developer's routes that reads the state. Add a case for each new one.
pub type Call =
  | create
  | list(Wanted)
  | show(id: Text)
  | upload(id: Text, path: Text)
  | submit(id: Text)
  | discard(id: Text)
  | withdraw(id: Text)

// What the route reads, and makes its reply from.
type Outcome =
  | is_under_cap(Bool)
  | page(Page<Summary>)
  | response(Response)
  | digest(Text)
  | draft(Submission)
  | app(Submission)
  | refused(error.Error)

fn read_for(state: State, developer: Str, call: Call) -> Outcome {
  match call {
    :create => :is_under_cap(submissions.is_under_cap(state, developer))
    :list(wanted) => :page(submissions.own_page(state, developer, wanted))
    :show(id) => :response(submissions.progress(state, developer, id))
    :upload(id, path) => :digest(submissions.listed_digest(state, developer, id, path))
    :submit(id) => :draft(submissions.complete_draft(state, developer, id))
    :discard(id) => :draft(access.own_draft(state, developer, id))
    :withdraw(id) => :app(submissions.app_to_withdraw(state, developer, id))
  }
}

fn outcome_of(state: State, developer: Str, call: Call) -> Outcome {
  read_for(state, developer, call) catch refusal { :refused(refusal) }
}

pub fn catalog_is_hidden(
  edit state: State,
  developer: Str,
  call: Call,
  id: Str,
  component: StoredComponent,
  verdict: GivenVerdict?,
) -> ProofOnly<Bool> fails nothing {
  claim result

  before = outcome_of(state, developer, call)
  state.components.put(id, component)
  if verdict is some(given) { state.verdicts.put(id, given) }
  after = outcome_of(state, developer, call)
  proof_only(identical(before, after))
}

pub fn others_uploads_are_hidden(
  edit state: State,
  developer: Str,
  call: Call,
  owner: Str,
  digest: Str,
  file: attachments.File?,
) -> ProofOnly<Bool> fails nothing {
  claim result

  if owner == developer { return proof_only(true) }
  before = outcome_of(state, developer, call)
  if file is some(added) {
    state.contents.put((owner, digest), added)
  } else {
    state.contents.remove((owner, digest))
  }

  after = outcome_of(state, developer, call)
  proof_only(identical(before, after))
}

// The rest leave out the list. A proof can't tell which rows are on a page, so `own_page` only
// claims that all are the caller's.

// Of a decision, a developer is told only the status and the reason.
pub fn reviewer_and_signatures_are_hidden(
  edit state: State,
  developer: Str,
  call: Call,
  id: Str,
  decision: Decision,
) -> ProofOnly<Bool> fails nothing {
  claim result

  if call is :list(_) { return proof_only(true) }
  was = state.app_decisions.get(id) else return proof_only(true)
  if decision.status != was.status or decision.ruling.reason != was.ruling.reason {
    return proof_only(true)
  }

  before = outcome_of(state, developer, call)
  state.app_decisions.put(id, decision)
  after = outcome_of(state, developer, call)
  proof_only(identical(before, after))
}

pub fn others_decisions_are_hidden(
  edit state: State,
  developer: Str,
  call: Call,
  id: Str,
  decision: Decision,
) -> ProofOnly<Bool> fails nothing {
  claim result

  if call is :list(_) { return proof_only(true) }
  if state.submissions.get(id) is some(it) and it.developer == developer { return proof_only(true) }
  before = outcome_of(state, developer, call)
  state.app_decisions.put(id, decision)
  after = outcome_of(state, developer, call)
  proof_only(identical(before, after))
}

pub fn others_withdrawals_are_hidden(
  edit state: State,
  developer: Str,
  call: Call,
  id: Str,
  moment: Moment,
) -> ProofOnly<Bool> fails nothing {
  claim result

  if call is :list(_) { return proof_only(true) }
  if state.submissions.get(id) is some(it) and it.developer == developer { return proof_only(true) }
  before = outcome_of(state, developer, call)
  state.withdrawals.put(id, moment)
  after = outcome_of(state, developer, call)
  proof_only(identical(before, after))
}

pub fn others_submissions_are_hidden(
  edit state: State,
  developer: Str,
  call: Call,
  id: Str,
  submission: Submission?,
) -> ProofOnly<Bool> fails nothing {
  claim result

  if call is :list(_) { return proof_only(true) }
  for row in [state.submissions.get(id), submission] {
    if row is some(it) and it.developer == developer { return proof_only(true) }
  }

  before = outcome_of(state, developer, call)
  if submission is some(saved) {
    state.submissions.put(id, saved)
  } else {
    state.submissions.remove(id)
  }

  after = outcome_of(state, developer, call)
  proof_only(identical(before, after))
}
