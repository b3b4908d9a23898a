// The routes by which reviewers look at submitted apps, and decide on them.
import error
import format { Flat }
import json { Json }
import server/attachments
import server/http { Request, Response }
import server/verbs { Verbs }
import ./acceptance
import ./access { Reviewer }
import ./bundles { Bundle }
import ./file_sets { FilePath, FileSet, Folder }
import ./locating { Placement }
import ./pages { Page, Wanted }
import ./reports { Report }
import ./room { room_for, staff_need }
import ./route_options
import ./rulings { Reason, Ruling }
import ./signatures { signatures_for }
import ./state { database, State, Submission }
import ./statuses { Decision, DecisionStatus, Status, SubmittedStatus }
import ./submissions { Summary, summary_of }

pub fn add_routes(edit router: http.Router<Text>) {
  claim before http.Router.adds(_, route, _) { route.entry is :staff }

  router.stream("GET /reviews/:id/files/*", download_file)
  router.with(route_options.long_read, group => {
    group.read("GET /reviews", list)  // A page may pass over every other app.
    group.read("GET /reviews/:id", show)
    group.read("GET /reviews/:id/components/:component_id", compare)
    group.read("GET /reviews/:id/remaining", list_remaining)
    group.with(route_options.large_body, large => large.write("PUT /reviews/:id/decision", decide))
  })
}

data Filter { status: SubmittedStatus? }
Filter is http.Query { null_is_none = false }

fn Filter.lists(self, status: Status) -> Bool {
  if @status is some(wanted) { status == wanted } else { status is not :withdrawn }
}

// The latest submission comes first. Every status walks the same index, which no decision or
// withdrawal changes, so a `next` keeps its place.
fn list(_: Reviewer, request: Request, wanted: Wanted, filter: Filter) -> Page<Summary> {
  database.read(request, state => {
    submitted = state.submissions.all_by(it => it.submitted_at).reversed()
    pages.of(submitted.page(wanted.from, wanted.limit, (id, app) => {
      if not filter.lists(state.status_of(id, app)) { return none }
      some(summary_of(state, id, app))
    }))
  })
}

fn report_for(state: State, app: Submission) -> Report {
  claim every path, digest in app.files {
    reports.is_shown(result, path) != acceptance.is_cleared(state, app, path, digest)
  }

  reports.report_on(app.files, state.catalog(), signatures_for(state, app))
}

data Standing { status: Status, ruling: Ruling?, report: Flat<Report> }
Standing is Json { writes_null = true }

fn show(caller: Reviewer, request: Request, id: Str) -> Response {
  database.read(request, state => {
    app = access.submitted_app(state, caller.role, id)
    http.json_of(200, Standing {
      status: state.status_of(id, app),
      ruling: state.app_decisions.get(id)?.ruling,
      report: Flat(report_for(state, app)),
    })
  })
}

// This isn't a DecisionStatus, whose refusal in a body would list every case of Status.
table NewStatus | value: DecisionStatus {
  accepted      | :accepted
  rejected      | :rejected
  waiting       | :waiting
}

data NewDecision is Json { status: NewStatus, reason: Reason = "", reviewed: List<FilePath> = [] }

data Decided is Json { submission: Summary, ruling: Ruling }

fn decide(caller: Reviewer, request: Request, id: Str, body: http.Later<NewDecision>) -> Response {
  // A 404 or a 403 comes before a 400.
  files =
    database.read(request, state => access.app_to_decide(state, caller.id, caller.role, id).files)
  new = body.read()
  paths = request.compute(() => paths_to_sign(new, files))

  // The search can take many seconds, so it's kept out of the change, which a ban would wait for.
  placements = database.read(request, state => placements_to_check(state, id, files, new.status))

  room = room_for(staff_need(paths.size))
  frozen = room.freeze(paths)
  database.write(request, caller, (state, tx) => {
    app = access.app_to_decide(state, tx.user_id, tx.role, id)
    if state.withdrawals.has(id) {
      fail error.conflict("This app has been withdrawn.", code: "withdrawn")
    }

    signed = frozen else fail room.refusal()
    ruling = Ruling { by: tx.user_id, at: tx.now, reason: new.reason }

    // This comes before the check, so that the signatures that it replaces don't count.
    state.app_decisions.put(id, Decision { status: new.status.value, ruling, signed })
    if new.status is :accepted { acceptance.check_all_cleared(state, app, placements) }
    http.json_of(200, Decided { submission: summary_of(state, id, app), ruling })
  })
}

// Only an acceptance is checked against the components in the app.
fn placements_to_check(
  state: State,
  id: Str,
  files: FileSet,
  status: NewStatus,
) -> List<Placement> {
  if status is not :accepted { return [] }

  // This only spares the search. Refusing is left to the change, since the app may be withdrawn in
  // between, and a repeat of an earlier decision has to get its first reply.
  if state.withdrawals.has(id) { return [] }
  locating.locate(Bundle(files), state.catalog())
}

fn paths_to_sign(new: NewDecision, files: FileSet) -> Set<FilePath> {
  if new.status is not :accepted and not new.reviewed.is_empty() {
    fail error.with_field(error.bad_request("Only an acceptance signs files."), "reviewed")
  }

  if new.reviewed.find_where(path => not files.has(path)) is some(at) {
    fail error.with_field(error.bad_request("The app has no such file."), "reviewed[{at}]")
  }

  Set.of(new.reviewed)
}

data InFolder is http.Query { folder: Folder = "" }

fn compare(
  caller: Reviewer,
  request: Request,
  id: Str,
  component_id: Str,
  place: InFolder,
) -> Response {
  database.read(request, state => {
    app = access.submitted_app(state, caller.role, id)
    component = error.found(state.component(component_id))
    http.json_of(200, locating.compare(Bundle(app.files), place.folder, component.files))
  })
}

fn download_file(
  caller: Reviewer,
  edit out: http.Stream,
  request: Request,
  id: Str,
  path: http.Rest,
) {
  (before_slash, after_slash) = path.text.cut_last('/')
  name = after_slash else before_slash
  loop {
    file = stored_file(caller, request, id, path.text)
    folder = database.upload_folder()
    attachments.send(request, folder, file, "application/octet-stream", name, edit out) catch e {
      // A new upload deletes the copy that it replaces. That only matters until the copy is open.
      if out.status() == 0 and stored_file(caller, request, id, path.text) != file { continue }
      fail e
    }

    return
  }
}

fn stored_file(caller: Reviewer, request: Request, id: Str, path: Str) -> attachments.File {
  database.read(request, state => {
    app = access.submitted_app(state, caller.role, id)
    state.upload_of(app, error.found(app.files.get(path)))
  })
}

data Download is Json { path: Text, size: Int, sha256: Text, url: Text }
data Remaining is Json { files: List<Download> }

// Says where to download each file that needs review.
fn list_remaining(caller: Reviewer, request: Request, id: Str) -> Response {
  database.read(request, state => {
    app = access.submitted_app(state, caller.role, id)
    files = report_for(state, app).needs_review.map(path => {
      file = state.upload_of(app, app.files[path])
      Download { path, size: file.blob.size, sha256: file.sha256, url: file_url(id, path) }
    })

    http.json_of(200, Remaining { files })
  })
}

fn file_url(id: Str, path: Str) -> Text {
  escaped = path.split('/').map(part => part.percent_encode()).join("/")
  "/reviews/{id}/files/{escaped}"
}
