// Finds the apps that contain a component.
import ./file_sets { FileSet, empty_digest, has_contents }
import ./state { State, Submission }

// `matching_files` counts the app's files that have the contents of one of the component's, and
// aren't empty.
pub data Usage { submission_id: Text, matching_files: Size }

spec fn is_match(component: FileSet, digest: Str) -> Bool {
  digest != empty_digest and has_contents(component, digest)
}

spec fn contains(app: Submission, component: FileSet) -> Bool {
  app.submitted_at is not none and any _, digest in app.files { is_match(component, digest) }
}

// Returns each submitted app that has one of the component's files that isn't empty, under any
// name. A ban of the component affects exactly these.
pub fn apps_containing(state: State, component: FileSet) -> List<Usage> {
  claim every id: Text {
    result.any(usage => usage.submission_id == id)
      == (state.submissions.row(id) is some(app) and contains(app, component))
  }

  claim every usage in result {
    state.submissions.row(usage.submission_id) is some(app)
      and usage.matching_files == app.files.count((_, digest) => is_match(component, digest))
  }

  claim result.all_distinct(usage => usage.submission_id)

  digests = digests_to_match(component)
  var found = List<Usage>()
  for row in state.submissions.all() {
    invariant every id, left in _rest.rows_left() {
      state.submissions.row(id) is some(stored) and identical(stored, left)
    }

    invariant every usage in found {
      state.submissions.row(usage.submission_id) is some(listed) and contains(listed, component)
    }

    invariant every id: Text {
      if state.submissions.row(id) is some(done)
          and contains(done, component)
          and not _rest.rows_left().has(id) {
        found.any(usage => usage.submission_id == id)
      }
    }

    invariant found.all_distinct(usage => usage.submission_id)
    invariant every usage in found { not _rest.rows_left().has(usage.submission_id) }

    app = row.value()
    if app.submitted_at is none { continue }
    matching_files = count_matching(app.files, digests)
    if matching_files > 0 {
      found.push(Usage { submission_id: row.key(), matching_files })
    }
  }

  found
}

fn digests_to_match(component: FileSet) -> Set<Str> {
  claim every digest: Text { result.has(digest) == is_match(component, digest) }

  var digests = Set<Str>()
  for _, digest in component {
    if digest != empty_digest { digests.add(digest) }
  }

  digests
}

fn count_matching(files: FileSet, digests: Set<Str>) -> Size {
  claim (result > 0) == any _, digest in files { digests.has(digest) }

  files.count((_, digest) => digests.has(digest))
}
