// These tests break each rule in `State.rules` on purpose. The routes never do, so nothing else
// would notice if a rule were weakened or removed.
import ../components { Verdict }
import ../rulings { Ruling }
import ../samples { digest_of, files_of, stored_component_of }
import ../statuses { DecisionStatus }

fn submission_by(developer: Str) -> Submission {
  Submission { developer, app: "maps", version: "1", files: Frozen.of(files_of("a.js=a")) }
}

fn submitted(listing: Str) -> Submission {
  files = Frozen.of(files_of(listing))
  Submission { ..submission_by("ann"), files, submitted_at: Moment.epoch() }
}

fn decision_by(reviewer: Str, status: DecisionStatus) -> Decision {
  ruling = Ruling { by: reviewer, at: Moment.epoch(), reason: "" }
  Decision { status, ruling, signed: Frozen.of(Set()) }
}

// Returns whether the rules let `user_id` make this edit, starting from a State in which Ann has
// a draft that lacks its file, and a submitted app of each status, Cy has a complete draft, and
// the catalog has one component.
fn is_allowed(user_id: Str, make_edit: fn(edit State), role: Role = :developer) -> Bool {
  var before = State {}
  before.submissions.put("draft", submission_by("ann"))
  for id in ["sent", "accepted", "rejected", "withdrawn"] {
    before.submissions.put(id, submitted("sent.js=sent"))
  }

  before.app_decisions.put("accepted", decision_by("rae", :accepted))
  before.app_decisions.put("rejected", decision_by("rae", :rejected))
  before.withdrawals.put("withdrawn", Moment.epoch())
  add_upload(edit before, "ann", "sent")
  before.submissions.put("uploaded", submission_by("cy"))
  add_upload(edit before, "cy", "a")
  before.components.put("sdk", stored_component_of("a=1"))
  var after = copy before, tx = saved_state.fake_tx(user_id, Moment.epoch(), role: role.rank)
  make_edit(edit after)
  saved_state.run_rules(before, after, edit tx)
  tx.broken_rule is none
}

test "only its developer changes a submission" {
  expect is_allowed("ann", state => state.submissions.remove("draft"))
  expect not is_allowed("bo", state => state.submissions.remove("draft"))
  expect is_allowed("bo", state => state.submissions.put("new", submission_by("bo")))
  expect not is_allowed("bo", state => state.submissions.put("new", submission_by("ann")))
  expect not is_allowed("bo", state => state.submissions.put("draft", submission_by("bo")))
  expect not is_allowed("ann", state => state.submissions.put("draft", submission_by("bo")))
}

fn add_upload(edit state: State, developer: Str, contents: Str) {
  state.contents.put((developer, digest_of(contents)), attachments.fake_file(contents))
}

test "only its developer adds or removes an upload" {
  expect is_allowed("ann", state => add_upload(edit state, "ann", "a"))
  expect not is_allowed("bo", state => add_upload(edit state, "ann", "a"))
  expect not is_allowed("bo", state => state.contents.remove(("ann", digest_of("sent"))))
}

test "an upload is kept under its own digest" {
  other = attachments.fake_file("b")
  expect not is_allowed("ann", state => state.contents.put(("ann", digest_of("a")), other))
}

test "a submitted app never changes or disappears" {
  expect not is_allowed("ann", state => state.submissions.remove("sent"))
  expect not is_allowed("ann", state => state.submissions.put("sent", submitted("moved.js=sent")))
}

test "an app is submitted with all of its files" {
  expect is_allowed("ann", state => state.submissions.put("new", submitted("a.js=sent")))
  expect not is_allowed("ann", state => state.submissions.put("draft", submitted("a.js=a")))
}

test "an upload stays while it's listed" {
  expect not is_allowed("ann", state => state.contents.remove(("ann", digest_of("sent"))))
  expect not is_allowed("cy", state => state.contents.remove(("cy", digest_of("a"))))

  // Ann's draft lists the same contents, but doesn't use Cy's upload.
  expect is_allowed("cy", state => {
    state.submissions.remove("uploaded")
    state.contents.remove(("cy", digest_of("a")))
  })
}

fn add_drafts_of_a_thousand(edit state: State, count: Int) {
  var files = FileSet()
  for number in 0..1_000 { files["{number}"] = digest_of("a") }
  draft = Submission { ..submission_by("bo"), files: Frozen.of(files) }
  for number in 0..count { state.submissions.put("{number}", draft) }
}

test "a developer lists at most 1,000,000 files" {
  expect is_allowed("bo", state => add_drafts_of_a_thousand(edit state, 1_000))
  expect not is_allowed("bo", state => {
    add_drafts_of_a_thousand(edit state, 1_000)
    state.submissions.put("one more", submission_by("bo"))
  })
}

test "only a senior reviewer changes the catalog" {
  (id, role) = (each("sdk", "new"), each(Role.all))
  approved = stored_component_of("a=1", :approved)
  expect is_allowed("sam", state => state.components.put(id, approved), role)
    == (role is :senior | :admin)

  ban = GivenVerdict {
    verdict: :banned,
    ruling: Ruling { by: "sam", at: Moment.epoch(), reason: "" },
  }

  expect is_allowed("sam", state => state.verdicts.put("sdk", ban), role)
    == (role is :senior | :admin)
}

test "only a reviewer decides, on someone else's submitted app" {
  (user, role) = (each("ann", "rae"), each(Role.all))
  id = each("sent", "draft", "unknown")
  expect is_allowed(user, state => state.app_decisions.put(id, decision_by(user, :rejected)), role)
    == (user == "rae" and role is not :developer and id == "sent")
}

test "only its developer withdraws an app, while it's waiting" {
  (user, role) = (each("ann", "bo"), each(Role.all))
  id = each("sent", "draft", "accepted", "rejected", "unknown")
  expect is_allowed(user, state => state.withdrawals.put(id, Moment.epoch()), role)
    == (user == "ann" and id == "sent")
}

test "a withdrawn app stays withdrawn" {
  (user, role) = (each("ann", "bo"), each(Role.all))
  later = Moment.epoch() + 1h
  expect not is_allowed(user, state => state.withdrawals.remove("withdrawn"), role)
  expect not is_allowed(user, state => state.withdrawals.put("withdrawn", later), role)
}

test "nobody decides on a withdrawn app" {
  decision = decision_by("rae", each(:accepted, :rejected, :waiting))
  expect not is_allowed("rae", state => state.app_decisions.put("withdrawn", decision), :admin)
}

test "a component keeps its files for good" {
  expect not is_allowed(
    "sam",
    state => state.components.put("sdk", stored_component_of("a=2")),
    :senior,
  )
  expect not is_allowed("sam", state => state.components.remove("sdk"), :senior)
}
