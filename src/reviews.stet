// The routes by which reviewers look at submitted apps.
import error
import server/attachments
import server/http { Request }
import server/verbs { Verbs }
import ./access { Reviewer }
import ./pages { Page, Wanted }
import ./state { database }
import ./submissions { Summary, summary_of }

pub fn add_routes(edit router: http.Router<Text>) {
  router.read("GET /reviews", list)
  router.stream("GET /reviews/:id/files/*", download_file)
}

// The latest submission comes first.
fn list(_: Reviewer, request: Request, wanted: Wanted) -> Page<Summary> {
  database.read(request, state => {
    submitted = state.submissions.all_by(it => it.submitted_at).reversed()
    pages.of(submitted.page(wanted.from, wanted.limit, (id, app) => summary_of(id, app)))
  })
}

fn download_file(
  caller: Reviewer,
  edit out: http.Stream,
  request: Request,
  id: Str,
  path: http.Rest,
) {
  file = database.read(request, state => {
    app = access.submitted_app(state, caller.role, id)
    state.upload_of(app, error.found(app.files.get(path.text)))
  })

  (before_slash, after_slash) = path.text.cut_last('/')
  name = after_slash else before_slash
  attachments.send(
    request,
    database.upload_folder(),
    file,
    "application/octet-stream",
    name,
    edit out,
  )
}
