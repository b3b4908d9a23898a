// Who may do what. Handlers find submissions through these functions, and don't test the caller
// themselves.
import error
import server/http
import server/members
import server/verbs
import ./roles { Role }
import ./state { State, Submission }

// A reviewer, or anyone above one.
pub type Reviewer = http.Staff<Text>

// A senior reviewer, or an admin.
pub type Senior = verbs.HasRole<Text, 2>
expect Role.senior.rank == 2

// Each change to the catalog calls this, since a proof can't see which callers its route lets in.
pub fn check_senior(rank: Int) {
  claim succeeds == (rank >= Role.senior.rank)

  if rank < Role.senior.rank { fail error.forbidden() }
}

// The account that ADMIN_NAME named at this start, if it was an admin then.
pub type NamedAdmin { id: Text? }

pub fn NamedAdmin.new(all: members.Members, name: Str) -> NamedAdmin {
  // Even if a stranger signed up with this address, it takes an admin to give them the role.
  if all.any_by_name(name) is some(named) and named.role >= Role.admin.rank {
    return NamedAdmin { id: named.id }
  }

  NamedAdmin { id: none }
}

// `as_staff` refuses to change an admin's role, with 403 `outranked`, and `allowed_by_app` doesn't.
pub fn permission_to_set_role(
  caller: Reviewer,
  named: NamedAdmin,
  id: Str,
  role: Role,
) -> members.Permission {
  claim succeeds == (caller.role >= Role.admin.rank)
  claim before members.allowed_by_app() { named.id == caller.id and id != caller.id }

  if caller.role < Role.admin.rank { fail error.forbidden() }
  if named.id == caller.id and id != caller.id and role is not :admin {
    return members.allowed_by_app()
  }

  members.as_staff(caller)
}

// A draft gets 404, since it's still its developer's own business.
pub fn submitted_app(state: State, rank: Int, id: Str) -> Submission {
  claim if succeeds {
    rank >= Role.reviewer.rank and result.submitted_at is not none
  }

  claim if rank >= Role.reviewer.rank
      and state.submissions.row(id) is some(app)
      and app.submitted_at is not none {
    succeeds and identical(result, app)
  }

  if rank < Role.reviewer.rank { fail error.forbidden() }
  submission = error.found(state.submissions.get(id))
  if submission.submitted_at is none { fail error.not_found() }
  submission
}

pub fn app_to_decide(state: State, user: Str, rank: Int, id: Str) -> Submission {
  claim succeeds
    == (rank >= Role.reviewer.rank
      and state.submissions.row(id) is some(app)
      and app.submitted_at is not none
      and app.developer != user)

  claim if succeeds { identical(state.submissions.row(id), some(result)) }

  submission = submitted_app(state, rank, id)
  if submission.developer == user {
    fail error.new(403, "You can't decide on your own app.", code: "own_app")
  }

  submission
}

// Someone else's submission gets 404, as if it didn't exist.
pub fn own_submission(state: State, developer: Str, id: Str) -> Submission {
  claim if succeeds { result.developer == developer }
  claim if state.submissions.row(id) is some(own) and own.developer == developer {
    succeeds and identical(result, own)
  }

  submission = error.found(state.submissions.get(id))
  if submission.developer != developer { fail error.not_found() }
  submission
}

pub fn own_draft(state: State, developer: Str, id: Str) -> Submission {
  claim if succeeds {
    result.developer == developer and result.submitted_at is none
  }

  claim if state.submissions.row(id) is some(own)
      and own.developer == developer
      and own.submitted_at is none {
    succeeds and identical(result, own)
  }

  submission = own_submission(state, developer, id)
  if submission.submitted_at is not none {
    fail error.conflict("This app has already been submitted.", code: "submitted")
  }

  submission
}
