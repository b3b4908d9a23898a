import tasks
import ./samples { files_of }

fn app_of(listing: Str, submitted_at: Moment?) -> Submission {
  (label, files) = ("😀".repeat(200), Frozen.of(files_of(listing)))
  Submission { developer: "ann", app: label, version: label, files, submitted_at }
}

// Anyone can join and add rows, so a search that kept them all could be made to fail for good.
test "the search takes no memory for the submissions that it doesn't list" {
  sent = Moment.epoch()
  unlisted = each(
    app_of("a=spy", none),
    app_of("a=other", none),
    app_of("a=other", sent),
    app_of("a=", sent),
  )
  var state = State {}
  for number in 0..20_000 { state.submissions.put("{number}", unlisted) }
  state.submissions.put("listed", app_of("a=spy", sent))

  component = files_of("spy.js=spy py.typed=")
  limits = tasks.Limits { memory: 512 << 10 }
  expect tasks.isolated(limits, () => apps_containing(state, component))
    == [Usage { submission_id: "listed", matching_files: 1 }]
}
