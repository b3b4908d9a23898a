// The routes by which a developer submits or withdraws an app. Each gets its reply or its refusal
// from a function that privacy.stet covers, so put any new logic in those.
import error
import json { Json }
import server/attachments
import server/http { Created, Reply, Request, Response, SignedIn }
import server/rules
import server/verbs { Verbs }
import ./access
import ./file_sets { FileSet, Label }
import ./pages { Page, Wanted }
import ./room { room_for }
import ./route_options
import ./state { database, State, Submission }
import ./statuses { Status }

const max_file_bytes = 2 << 30
const max_submissions = 10_000  // for each developer, counting drafts and submitted apps together

pub fn add_routes(edit router: http.Router<Text>) {
  router.read("GET /submissions", list)
  router.write("POST /submissions/:id/withdraw", withdraw)
  router.with(route_options.long_read, group => group.read("GET /submissions/:id", show))
  router.with(route_options.long_write, group => {
    group.write("POST /submissions/:id/submit", submit)
    group.write("DELETE /submissions/:id", discard)
    group.with(route_options.large_body, large => large.write("POST /submissions", create))
  })

  router.with(
    http.Options { max_body: max_file_bytes, stream_body: true, time_limit: 2h },
    group => { group.write_stream("PUT /submissions/:id/files/*", upload) },
  )
}

data Manifest is Json { app: Label, version: Label, files: FileSet }

pub data Summary {
  id: Text,
  developer: Text,
  app: Text,
  version: Text,
  file_count: Int,
  submitted_at: Moment?,
  status: Status,
}

pub Summary is Json { writes_null = true }

pub fn summary_of(state: State, id: Str, submission: Submission) -> Summary {
  Submission { developer, app, version, files, submitted_at } = submission
  status = state.status_of(id, submission)
  Summary { id, developer, app, version, file_count: files.size, submitted_at, status }
}

fn create(caller: SignedIn<Text>, request: Request, manifest: Manifest) -> Response {
  Manifest { app, version, files } = manifest
  request.compute(() => file_sets.check_usable(files))
  room = room_for(:manifest)
  frozen = room.freeze(files)
  database.write(request, caller, (state, tx) => {
    if not is_under_cap(state, tx.user_id) {
      fail error.conflict("You can hold at most 10,000 submissions.", code: "too_many_submissions")
    }

    listed = frozen else fail room.refusal()
    id = tx.new_id()
    submission = Submission { developer: tx.user_id, app, version, files: listed }
    state.submissions.insert(id, submission)
    Created(summary_of(state, id, submission)).respond()
  })
}

pub fn is_under_cap(state: State, developer: Str) -> Bool {
  claim result == (state.submissions.rows_with(it => it.developer, developer).size() < 10_000)

  state.submissions.count_by(it => it.developer, developer) < max_submissions
}

fn list(caller: SignedIn<Text>, request: Request, wanted: Wanted) -> Page<Summary> {
  database.read(request, state => own_page(state, caller.id, wanted))
}

pub fn own_page(state: State, developer: Str, wanted: Wanted) -> Page<Summary> {
  claim every item in result.items { item.developer == developer }

  own = state.submissions.all_with_key(it => it.developer, developer)
  pages.of(own.page(wanted.from, wanted.limit, (id, row) => summary_of(state, id, row)))
}

data Progress is Json { submission: Summary, reason: Text, files: FileSet, missing: List<Text> }

fn show(caller: SignedIn<Text>, request: Request, id: Str) -> Response {
  database.read(request, state => progress(state, caller.id, id))
}

pub fn progress(state: State, developer: Str, id: Str) -> Response {
  submission = access.own_submission(state, developer, id)
  http.json_of(200, Progress {
    submission: summary_of(state, id, submission),
    reason: state.app_decisions.get(id)?.ruling.reason else "",
    files: submission.files,
    missing: state.missing_paths(submission),
  })
}

fn upload(
  caller: SignedIn<Text>,
  edit out: http.Stream,
  request: Request,
  id: Str,
  path: http.Rest,
) {
  room = room_for(:developer)
  attachments.receive(
    request,
    rules.caller(caller),
    database.upload_folder(),
    max_file_bytes,
    edit out,
    database,
    (state, tx) => {
      _ = listed_digest(state, tx.user_id, id, path.text)
      room.check()
      tx.user_id
    },
    (state, tx, file) => {
      if file.sha256 != listed_digest(state, tx.user_id, id, path.text) {
        fail error.new(
          422,
          "The file's SHA-256 isn't the one in the manifest.",
          code: "wrong_digest",
        )
      }

      // This replaces any earlier copy, which the disk may have lost or damaged.
      state.contents.put((tx.user_id, file.sha256), file)
      http.empty(204)
    },
  )
}

pub fn listed_digest(state: State, developer: Str, id: Str, path: Str) -> Text {
  draft = access.own_draft(state, developer, id)
  error.found(draft.files.get(path))
}

fn submit(caller: SignedIn<Text>, request: Request, id: Str) -> Response {
  room = room_for(:developer)
  database.write(request, caller, (state, tx) => {
    submitted = Submission { ..complete_draft(state, tx.user_id, id), submitted_at: tx.now }
    room.check()
    state.submissions.put(id, submitted)
    http.json_of(200, summary_of(state, id, submitted))
  })
}

pub fn complete_draft(state: State, developer: Str, id: Str) -> Submission {
  claim if state.submissions.row(id) is some(own)
      and own.developer == developer
      and own.submitted_at is none {
    succeeds == every _, digest in own.files { state.contents.row((developer, digest)) is not none }
  }

  claim if succeeds {
    state.submissions.row(id) is some(own) and identical(result, own)
  }

  draft = access.own_draft(state, developer, id)
  if not state.missing_paths(draft).is_empty() {
    fail error.conflict("Some files haven't been uploaded.", code: "files_missing")
  }

  draft
}

fn discard(caller: SignedIn<Text>, request: Request, id: Str) -> Response {
  database.write(request, caller, (state, tx) => {
    draft = access.own_draft(state, tx.user_id, id)
    state.submissions.remove(id)
    digests = Set.of(draft.files.map((_, digest) => Text(digest)))
    state.remove_unlisted(tx.user_id, digests)
    http.empty(204)
  })
}

fn withdraw(caller: SignedIn<Text>, request: Request, id: Str) -> Response {
  room = room_for(:developer)
  database.write(request, caller, (state, tx) => {
    app = app_to_withdraw(state, tx.user_id, id)
    room.check()
    if not state.withdrawals.has(id) { state.withdrawals.insert(id, tx.now) }
    http.json_of(200, summary_of(state, id, app))
  })
}

// An accepted or rejected app is refused, since only a reviewer changes a decision.
pub fn app_to_withdraw(state: State, developer: Str, id: Str) -> Submission {
  claim succeeds
    == (state.submissions.row(id) is some(own)
      and own.developer == developer
      and state.status_of(id, own) is :waiting | :withdrawn)

  claim if succeeds { identical(state.submissions.row(id), some(result)) }

  app = access.own_submission(state, developer, id)
  if state.status_of(id, app) is not :waiting | :withdrawn {
    fail error.conflict("Only an app that's waiting can be withdrawn.", code: "cannot_withdraw")
  }

  app
}
