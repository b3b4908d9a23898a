// What an app has to meet before it's accepted.
import error
import ./bundles { Bundle }
import ./locating { Placement }
import ./signatures { signatures_for }
import ./state { State, Submission }
import ./triage

// Refuses an app that has a banned file, or one left to review. The placements may be from an
// earlier state, since each is checked against this one before it clears anything.
pub fn check_all_cleared(state: State, app: Submission, placements: [Placement]) {
  signatures = signatures_for(state, app)
  sorted = triage.sort_files(Bundle(app.files), state.catalog(), placements, signatures)
  if sorted.banned.first() is some(path) {
    banned = error.conflict("This file is banned.", code: "has_banned_files")
    fail error.with_field(banned, "files.{path}")
  }

  if sorted.needs_review.first() is some(path) {
    unreviewed = error.conflict("This file still needs review.", code: "files_unreviewed")
    fail error.with_field(unreviewed, "files.{path}")
  }
}
