// Finds the apps that contain a component.
import ./file_sets { FileSet }
import ./state { State }

// `matching_files` counts the app's files that have the contents of one of the component's.
pub data Usage { submission_id: Text, matching_files: Size }

// Returns each submitted app that has any of the component's files, under any name. A ban of the
// component affects exactly these.
pub fn apps_containing(state: State, component: FileSet) -> List<Usage> {
  var digests = Set<Str>()
  for _, digest in component { digests.add(digest) }

  var found = List<Usage>()
  for (submission_id, app) in state.submissions.all().to_list() {
    if app.submitted_at is none { continue }
    matching_files = app.files.count((_, digest) => digests.has(digest))
    if matching_files > 0 { found.push(Usage { submission_id, matching_files }) }
  }

  found
}
