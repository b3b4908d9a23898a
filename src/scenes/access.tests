// Calls every route as every kind of caller, and in generated sequences.
import server/access_test { Customer }
import server/request_search
import server/scenarios
import ../main { with_server }
import ./steps {
  add_component, catalog_folder, decide, discard, download, hire, log_in, sign_up, start_draft,
  submit_app, upload_app, withdraw,
}

with scenarios

// One developer with an app at each stage, and the staff who review it.
fn set_up_developer(name: Str) -> Customer {
  (developer, spare) = (sign_up(name), log_in(name))
  (reviewer, senior) = (hire("{name}-reviewer", :reviewer), hire("{name}-senior", :senior))
  app = submit_app(developer, "main={name}-main sdk/a={name}-sdk")
  _ = upload_app(developer, "{name}.js={name}-draft")
  _ = add_component(senior, "spy={name}-main", "banned")
  expect catalog_folder(senior, app, "sdk/").status() == 201
  expect download(reviewer, app, "main").status() == 200
  expect decide(reviewer, app, "rejected", reason: "{name}-reason").status() == 200
  accepted = submit_app(developer, "main={name}-mended util={name}-util")
  expect decide(reviewer, accepted, "accepted", ["main", "util"]).status() == 200
  expect withdraw(developer, submit_app(developer, "main={name}-wrong")).status() == 200

  // These leave a folder to catalog, an app to withdraw and a file to upload, so that a replay can
  // save something.
  _ = submit_app(developer, "sdk/a={name}-newer-sdk")
  discarded = upload_app(developer, "sdk/a={name}-missing")
  expect discard(developer, discarded).status() == 204
  _ = start_draft(developer, "sdk/a={name}-missing")
  Customer {
    people: [developer],
    staff: [log_in("admin"), senior, reviewer],
    staff_only: ["/reviews/*", "/components/*", "/members/*"],
    refused: [
      (reviewer, "POST PUT /reviews/* /components/* /members/* except /reviews/:id/decision"),
      (senior, "PUT /members/*"),
    ],
    leavers: [(spare, spare.new_request("POST", "/logout", ""))],
  }
}

test "each route keeps developers apart, and to their role" {
  set_time_limit(5m)
  access_test.run(with_server, set_up_developer)
}

test "no sequence of requests breaks a rule" (seed: request_search.Seed) {
  set_time_limit(120s)
  request_search.run(with_server, seed, set_up_developer)
}
