// What holds of all the rows after any change. `State.rules` has these proved, and they never run.
part of state

pub proof fn new_state_is_valid() {
  claim State {}.has_every_submitted_file()
  claim State {}.has_true_digests()
  claim State {}.has_no_duplicate_component()
  claim State {}.has_no_hidden_decision()
}

// This would fail if `uploads_removed_since` missed an upload that a route had wrongly removed.
spec fn State.keeps_listed_uploads(self, before: State) -> Bool {
  every owner: Text {
    every digest: Text {
      if before.contents.row((owner, digest)) is not none
          and @contents.row((owner, digest)) is none {
        not @lists(owner, digest)
      }
    }
  }
}

// What `upload_of` relies on: a reviewer can download each file, and gets the bytes that the
// manifest names.
spec fn State.has_every_submitted_file(self) -> Bool {
  every id: Text {
    if @submissions.row(id) is some(app) and app.submitted_at is not none {
      every _, digest in app.files { @contents.row((app.developer, digest)) is not none }
    }
  }
}

spec fn State.has_true_digests(self) -> Bool {
  every owner: Text {
    every digest: Text {
      if @contents.row((owner, digest)) is some(file) { file.sha256 == digest }
    }
  }
}

// A second entry could keep a component's files approved after its approval was withdrawn.
spec fn State.has_no_duplicate_component(self) -> Bool {
  every first: Text {
    every second: Text {
      if first != second
          and @components.row(first) is some(one)
          and @components.row(second) is some(other) {
        one.files != other.files
      }
    }
  }
}

// This goes by the status that people are shown, however that's stored.
spec fn State.keeps_apps_withdrawn(self, before: State) -> Bool {
  every id: Text {
    if before.submissions.row(id) is some(was) and before.status_of(id, was) is :withdrawn {
      @submissions.row(id) is some(app)
        and @status_of(id, app) is :withdrawn
        and identical(@app_decisions.row(id), before.app_decisions.row(id))
    }
  }
}

// A withdrawal mustn't hide a rejection, or an acceptance whose signatures still clear files.
spec fn State.has_no_hidden_decision(self) -> Bool {
  every id: Text {
    if @app_decisions.row(id) is some(decision) and decision.status is not :waiting {
      @submissions.row(id) is some(app) and @status_of(id, app) == decision.status
    }
  }
}
