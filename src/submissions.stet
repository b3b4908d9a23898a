// The routes by which a developer submits an app.
import json { Json }
import server/http { Created, Reply, Request, Response, SignedIn }
import server/verbs { Verbs }
import ./file_sets { FileSet }
import ./state { database, Label, Submission }

pub fn add_routes(edit router: http.Router<Text>) {
  router.with(http.Options { max_body: 32 << 20, cpu: 2s }, group => {
    group.write("POST /submissions", create)
  })
}

data Manifest is Json { app: Label, version: Label, files: FileSet }

data Summary is Json { id: Text, developer: Text, app: Text, version: Text, file_count: Int }

fn summary_of(id: Str, submission: Submission) -> Summary {
  Submission { developer, app, version, files } = submission
  Summary { id, developer, app, version, file_count: files.size }
}

fn create(caller: SignedIn<Text>, request: Request, manifest: Manifest) -> Response {
  Manifest { app, version, files } = manifest
  request.compute(() => file_sets.check_usable(files))
  listed = Frozen.of(files)
  database.write(request, caller, (state, tx) => {
    id = tx.new_id()
    submission = Submission { developer: tx.user_id, app, version, files: listed }
    state.submissions.insert(id, submission)
    Created(summary_of(id, submission)).respond()
  })
}
