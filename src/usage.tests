import tasks
import ./samples { files_of }

fn app_of(listing: Str, submitted_at: Moment?) -> Submission {
  (label, files) = ("😀".repeat(200), Frozen.of(files_of(listing)))
  Submission { developer: "ann", app: label, version: label, files, submitted_at }
}

// Anyone can join and add rows, so a search that kept them all could be made to fail for good.
test "the search takes no memory for the submissions that it doesn't list" {
  sent = Moment.epoch()
  unlisted = each(
    app_of("a=spy", none),
    app_of("a=other", none),
    app_of("a=other", sent),
    app_of("a=", sent),
  )
  var state = State {}
  for number in 0..20_000 { state.submissions.put("{number}", unlisted) }
  state.submissions.put("listed", app_of("a=spy", sent))

  component = files_of("spy.js=spy py.typed=")
  limits = tasks.Limits { memory: 512 << 10 }
  expect tasks.isolated(limits, () => apps_containing(state, component, "", max_page_size)).apps
    == [Usage { submission_id: "listed", matching_files: 1 }]
}

test "a page takes no memory for the apps on other pages" {
  app = app_of("a=spy", Moment.epoch())
  var state = State {}
  for number in 10_000..30_000 { state.submissions.put("{number}", app) }

  (from, first) = each(("", 10_000), ("19999", 20_000), ("29998", 29_999))
  limits = tasks.Limits { memory: 512 << 10 }
  page = tasks.isolated(limits, () => apps_containing(state, files_of("spy.js=spy"), from, 1))
  expect page.apps == [Usage { submission_id: "{first}", matching_files: 1 }]
  expect page.total == 20_000
}
