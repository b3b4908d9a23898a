// These tests break each rule in `State.rules` on purpose. The routes never do, so nothing else
// would notice if a rule were weakened or removed.
import ./samples { digest_of, files_of }

fn submission_by(developer: Str) -> Submission {
  Submission { developer, app: "maps", version: "1", files: Frozen.of(files_of("a.js=a")) }
}

// Returns whether the rules let `user_id` make this edit, starting from a State in which Ann has
// one draft.
fn is_allowed(user_id: Str, make_edit: fn(edit State)) -> Bool {
  var before = State {}
  before.submissions.put("draft", submission_by("ann"))
  var after = copy before, tx = saved_state.fake_tx(user_id, Moment.epoch())
  make_edit(edit after)
  saved_state.run_rules(before, after, edit tx)
  tx.broken_rule is none
}

test "only its developer changes a submission" {
  expect is_allowed("ann", state => state.submissions.remove("draft"))
  expect not is_allowed("bo", state => state.submissions.remove("draft"))
  expect is_allowed("bo", state => state.submissions.put("new", submission_by("bo")))
  expect not is_allowed("bo", state => state.submissions.put("new", submission_by("ann")))
}

fn add_upload(edit state: State, developer: Str, contents: Str) {
  state.contents.put((developer, digest_of(contents)), attachments.fake_file(contents))
}

test "only its developer adds or removes an upload" {
  expect is_allowed("ann", state => add_upload(edit state, "ann", "a"))
  expect not is_allowed("bo", state => add_upload(edit state, "ann", "a"))
}

test "an upload is kept under its own digest" {
  other = attachments.fake_file("b")
  expect not is_allowed("ann", state => state.contents.put(("ann", digest_of("a")), other))
}
