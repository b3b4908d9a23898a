import ./rulings { Ruling }
import ./samples { files_of }
import ./statuses { Decision, DecisionStatus }

fn version_of(listing: Str) -> Submission {
  files = Frozen.of(files_of(listing))
  Submission { developer: "ann", app: "maps", version: "1", files, submitted_at: Moment.epoch() }
}

fn add_signed(edit state: State, id: Str, version: Submission, status: DecisionStatus = :accepted) {
  ruling = Ruling { by: "rae", at: Moment.epoch(), reason: "" }
  signed = Frozen.of(Set.of(version.files.keys()))
  state.submissions.put(id, version)
  state.app_decisions.put(id, Decision { status, ruling, signed })
}

test "a signature carries to the same path and contents, even of an empty file" {
  var state = State {}
  add_signed(edit state, "1", version_of("same=1 empty= changed=2 moved=3 gone=4"))
  expect signatures_for(state, version_of("same=1 empty= changed=3 lib/moved=3 new="))
    == Map.of_pairs([("same", "1"), ("empty", "1")])
}

test "only an accepted version of the same developer's same app signs" {
  app = version_of("a=1")
  var state = State {}
  add_signed(edit state, "1", Submission { ..app, developer: "bo" })
  add_signed(edit state, "2", Submission { ..app, app: "Maps" })
  add_signed(edit state, "3", Submission { ..app, app: "maps " })
  add_signed(edit state, "4", app, :rejected)
  add_signed(edit state, "5", app, :waiting)
  state.submissions.put("6", app)
  expect signatures_for(state, app).is_empty()
}

test "of several versions that sign a file, the one that was started first is named" {
  var state = State {}
  add_signed(edit state, "3", version_of("a=1 b=2 c=3"))
  add_signed(edit state, "1", version_of("a=other"))
  add_signed(edit state, "2", Submission {
    ..version_of("a=1 b=2"),
    submitted_at: Moment.epoch() + 1h,
  })

  expect signatures_for(state, version_of("a=1 b=2 c=3"))
    == Map.of_pairs([("a", "2"), ("b", "2"), ("c", "3")])
}
