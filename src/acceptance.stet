// What an app has to meet before it's accepted.
import error
import ./bundles { Bundle }
import ./file_sets { empty_digest, has_contents, is_exact_copy }
import ./locating { Placement }
import ./signatures { signatures_for, signs }
import ./state { State, Submission }
import ./triage

spec fn is_banned(state: State, digest: Str) -> Bool {
  digest != empty_digest and any id: Text {
    state.components.row(id) is some(stored)
      and stored.current(state.verdicts.row(id)).verdict is :banned
      and has_contents(stored.files, digest)
  }
}

spec fn is_in_approved_copy(state: State, app: Submission, path: Str) -> Bool {
  any id: Text {
    state.components.row(id) is some(stored)
      and stored.current(state.verdicts.row(id)).verdict is :approved
      and any folder: Text {
        path.starts_with(folder) and is_exact_copy(app.files, folder, stored.files)
      }
  }
}

// The first rule in NOTES.md, in terms of the stored rows.
pub spec fn is_cleared(state: State, app: Submission, path: Str, digest: Str) -> Bool {
  not is_banned(state, digest)
    and (is_in_approved_copy(state, app, path) or any id: Text { signs(state, id, app, path) })
}

pub spec fn is_all_cleared(state: State, app: Submission) -> Bool {
  every path, digest in app.files { is_cleared(state, app, path, digest) }
}

// Refuses an app that has a banned file, or one left to review. The placements may be from an
// earlier state, since each is checked against this one before it clears anything.
pub fn check_all_cleared(state: State, app: Submission, placements: [Placement]) {
  claim if succeeds { is_all_cleared(state, app) }

  signatures = signatures_for(state, app)
  sorted = triage.sort_files(Bundle(app.files), state.catalog(), placements, signatures)
  if sorted.banned.first() is some(path) {
    banned = error.conflict("This file is banned.", code: "has_banned_files")
    fail error.with_field(banned, "files.{path}")
  }

  if sorted.needs_review.first() is some(path) {
    unreviewed = error.conflict("This file still needs review.", code: "files_unreviewed")
    fail error.with_field(unreviewed, "files.{path}")
  }
}
