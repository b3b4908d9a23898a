// What a scene reads back from the server.
import json
import server/scenarios { Reply, TestClient }
import ../locating { Tally }
import ../reports { Report }
import ../samples { digest_of }

// Any reply

// If a `field` is given, the refusal has to name it too.
pub fn is_refused(reply: Reply, status: Int, code: Str, field: Str? = none) -> Bool {
  reply.status() == status
    and reply.text_at("error") == code
    and (field is not some(named) or reply.text_at("field") == named)
}

// Pages

// Returns this field of each of the page's items.
pub fn column(page: Reply, field: Str) -> List<Text> {
  List.filled_by(page.int_at("items.size"), at => page.text_at("items.{at}.{field}"))
}

// Returns the id of each app on a ban's list, and how many of its files match.
pub fn apps_in(page: Reply) -> List<(Text, Int)> {
  List.filled_by(page.int_at("apps.size"), at => {
    (page.text_at("apps.{at}.submission.id"), page.int_at("apps.{at}.matching_files"))
  })
}

pub fn app_ids_in(page: Reply) -> List<Text> { apps_in(page).map(((id, _)) => id) }

pub fn is_last(page: Reply) -> Bool { page.json_at("next") == "null" }

// A developer's submission

pub fn missing(developer: TestClient, id: Str) -> Text {
  developer.get("/submissions/{id}").json_at("missing")
}

// An app's report

pub fn status_of(reviewer: TestClient, app: Str) -> Text {
  reviewer.get("/reviews/{app}").text_at("status")
}

fn report_on(reviewer: TestClient, app: Str) -> Report {
  json.decode<Report>(reviewer.get("/reviews/{app}").body)
}

// Returns how many files are cleared, banned and in need of review.
pub fn counts(reviewer: TestClient, app: Str) -> (Int, Int, Int) {
  report = reviewer.get("/reviews/{app}")
  (
    report.int_at("counts.cleared"),
    report.int_at("counts.banned"),
    report.int_at("counts.needs_review"),
  )
}

// Returns each component in the report, with its kind, its folder and how its files compare.
pub fn findings(reviewer: TestClient, app: Str) -> List<(Text, Text, Text, Tally)> {
  components = report_on(reviewer, app).components
  components.map(it => (it.component_id, Text(it.kind.name), it.folder, it.files))
}

pub const one_identical = Tally { identical: 1, changed: 0, missing: 0, extra: 0 }
pub const two_identical = Tally { ..one_identical, identical: 2 }

// Returns each signed file's path, and the submission in which it was signed.
pub fn signed(reviewer: TestClient, app: Str) -> List<(Text, Text)> {
  report_on(reviewer, app).signed.map(it => (it.path, it.submission_id))
}

// Downloads each file that needs review, and returns their listing.
pub fn remaining(reviewer: TestClient, app: Str) -> Text {
  listed = reviewer.get("/reviews/{app}/remaining")
  files = List.filled_by(listed.int_at("files.size"), at => {
    contents = reviewer.get(listed.text_at("files.{at}.url")).body
    expect listed.text_at("files.{at}.sha256") == digest_of(contents)
    expect listed.int_at("files.{at}.size") == contents.size
    "{listed.text_at("files.{at}.path")}={contents}"
  })

  files.join(" ")
}
