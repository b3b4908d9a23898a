// Finds the files of an app that a reviewer has signed for, in that version or in another.
import ./state { State, Submission }

// The id of the submission in which each path is signed.
pub type Signatures = Map<Text, Text>

// Whether submission `id` is an accepted version of this app, in which this file is signed.
pub spec fn signs(state: State, id: Str, app: Submission, path: Str) -> Bool {
  state.app_decisions.row(id) is some(decision)
    and decision.status is :accepted
    and decision.signed.has(path)
    and state.submissions.row(id) is some(version)
    and version.developer == app.developer
    and version.app == app.app
    and app.files.get(path) is some(digest)
    and version.files.get(path) == digest
}

// If several versions sign a file, this names the one whose draft was started first. It visits each
// signature once, so the quota on a developer's listed files bounds its time.
pub fn signatures_for(state: State, app: Submission) -> Signatures {
  claim every path, id in result { signs(state, id, app, path) }
  claim every path: Text {
    every id: Text {
      if signs(state, id, app, path) { result.get(path) is some(first) and first <= id }
    }
  }

  var found = Signatures()
  for row in state.submissions.all_with_key(it => it.developer, app.developer) {
    invariant every id, left in _rest.rows_left() {
      state.submissions.row(id) is some(stored)
        and identical(stored, left)
        and left.developer == app.developer
    }

    invariant every path, id in found { signs(state, id, app, path) }
    invariant every _, first in found {
      every id, _ in _rest.rows_left() { first < id }
    }

    invariant every path: Text {
      every id: Text {
        if signs(state, id, app, path) and not _rest.rows_left().has(id) {
          found.get(path) is some(first) and first <= id
        }
      }
    }

    id = row.key()
    decision = state.app_decisions.get(id) else continue
    if decision.status is not :accepted { continue }
    version = row.value()
    if version.app != app.app { continue }
    spec earlier = found
    for path in decision.signed {
      invariant every known, first in earlier { found.get(known) == first }
      invariant every known, first in found {
        earlier.get(known) == first or (first == id and signs(state, id, app, known))
      }

      invariant every done: Text {
        if signs(state, id, app, done) and not _rest.has(done) { found.has(done) }
      }

      if not found.has(path)
          and app.files.get(path) is some(digest)
          and version.files.get(path) == digest {
        found[path] = id
      }
    }
  }

  found
}
