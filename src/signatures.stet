// Finds the files of an app that a reviewer has signed for, in that version or in another.
import ./state { State, Submission }

// The id of the submission in which each path is signed.
pub type Signatures = Map<Text, Text>

// Whether submission `id` is an accepted version of this app, in which this file is signed.
pub spec fn signs(state: State, id: Str, app: Submission, path: Str) -> Bool {
  state.reviews.row(id) is some(review)
    and review.status is :accepted
    and review.signed.has(path)
    and state.submissions.row(id) is some(version)
    and version.developer == app.developer
    and version.app == app.app
    and app.files.get(path) is some(digest)
    and version.files.get(path) == digest
}

// If several versions sign a file, this names the one whose draft was started first. It visits each
// signature once, so the quota on a developer's listed files bounds its time.
pub fn signatures_for(state: State, app: Submission) -> Signatures {
  claim every path, id in result { signs(state, id, app, path) }
  claim every path: Text {
    every id: Text {
      if signs(state, id, app, path) { result.has(path) }
    }
  }

  var found = Signatures()
  for row in state.submissions.all_with_key(it => it.developer, app.developer) {
    id = row.key()
    review = state.reviews.get(id) else continue
    if review.status is not :accepted { continue }
    version = row.value()
    if version.app != app.app { continue }
    for path in review.signed {
      if not found.has(path)
          and app.files.get(path) is some(digest)
          and version.files.get(path) == digest {
        found[path] = id
      }
    }
  }

  found
}
