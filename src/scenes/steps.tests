// What the people in a scene do. A `listing` is as in ../samples.tests.
import json
import tasks
import server/rules
import server/saved_state
import server/scenarios { Reply, TestClient, anonymous, as_user, main_host, send_sigterm, start }
import ../roles { Role }
import ../samples { contents_of, files_of }
import ../state { database, Submission }

// Accounts

fn post_credentials(route: Str, name: Str) -> Reply {
  anonymous().post(route, "name={name}&password={name}+password", :form)
}

// Returns the new developer, and their id.
pub fn join(name: Str) -> (TestClient, Text) {
  joined = post_credentials("/join", name)
  (as_user(name).with_login(joined), joined.text_at("id"))
}

pub fn sign_up(name: Str) -> TestClient { join(name).0 }

pub fn log_in(name: Str) -> TestClient {
  as_user(name).with_login(post_credentials("/login", name))
}

pub fn id_of(name: Str) -> Text { post_credentials("/login", name).text_at("id") }

pub fn set_role(by: TestClient, id: Str, role: Str) -> Reply {
  by.put("/members/{id}/role", json.object().put("role", role).finish())
}

pub fn hire(name: Str, role: Role) -> TestClient {
  (member, id) = join(name)
  expect set_role(log_in("admin"), id, role.name).status() == 204
  member
}

// Signs up a developer who has this many drafts from an earlier release, with the ids "0", "1" and
// so on. They're put straight in the store, since today's routes may refuse them.
pub fn sign_up_with_drafts(name: Str, count: Int, listing: Str) -> TestClient {
  (client, developer) = join(name)
  draft = Submission { developer, app: "maps", version: "1", files: Frozen.of(files_of(listing)) }
  send_sigterm()
  main_host().run_function(() => {
    with saved_state.Store = database.open() {
      database.change(rules.no_caller(), (state, tx) => {
        saved_state.act_as(edit tx, developer)
        for number in 0..count { state.submissions.insert("{number}", draft) }
      })
    }
  })

  start([])
  client
}

// A developer's steps

// `files_json` is sent as it is, so it may be malformed.
pub fn post_raw_manifest(
  by: TestClient,
  files_json: Str,
  app: Str = "maps",
  version: Str = "1",
) -> Reply {
  by.post("/submissions", "\{\"app\":\"{app}\",\"version\":\"{version}\",\"files\":{files_json}}")
}

pub fn post_manifest(by: TestClient, listing: Str, app: Str = "maps", version: Str = "1") -> Reply {
  post_raw_manifest(by, json.encode(files_of(listing)), app, version)
}

pub fn upload(by: TestClient, id: Str, path: Str, contents: [u8]) -> Reply {
  escaped = path.split('/').map(part => part.percent_encode()).join("/")
  by.call_with_bytes("PUT", "/submissions/{id}/files/{escaped}", contents)
}

pub fn submit(by: TestClient, id: Str) -> Reply { by.post("/submissions/{id}/submit", "") }

pub fn discard(by: TestClient, id: Str) -> Reply { by.delete("/submissions/{id}") }

pub fn withdraw(by: TestClient, id: Str) -> Reply { by.post("/submissions/{id}/withdraw", "") }

// Each of these three takes a new submission one step further, and returns its id.
pub fn start_draft(by: TestClient, listing: Str, app: Str = "maps", version: Str = "1") -> Text {
  post_manifest(by, listing, app, version).text_at("id")
}

pub fn upload_app(by: TestClient, listing: Str, app: Str = "maps", version: Str = "1") -> Text {
  id = start_draft(by, listing, app, version)
  for (path, contents) in contents_of(listing) {
    expect upload(by, id, path, contents).status() == 204
  }

  id
}

pub fn submit_app(by: TestClient, listing: Str, app: Str = "maps", version: Str = "1") -> Text {
  id = upload_app(by, listing, app, version)
  submitted = submit(by, id)
  expect submitted.status() == 200 and submitted.text_at("status") == "waiting"
  id
}

// A reviewer's steps

pub fn download(by: TestClient, app: Str, path: Str = "main.js") -> Reply {
  by.get("/reviews/{app}/files/{path}")
}

pub fn put_decision(by: TestClient, app: Str, body: Str) -> Reply {
  by.put("/reviews/{app}/decision", body)
}

pub fn decide(
  by: TestClient,
  app: Str,
  status: Str,
  reviewed: [Text] = [],
  reason: Str = "",
) -> Reply {
  var body = json.object().put("status", status)
  if not reviewed.is_empty() { body = body.put("reviewed", reviewed) }
  if not reason.is_empty() { body = body.put("reason", reason) }
  put_decision(by, app, body.finish())
}

// A senior's steps

pub fn post_raw_component(by: TestClient, files_json: Str) -> Reply {
  by.post("/components", `{"name":"sdk","version":"1","files":` + files_json + "}")
}

pub fn post_component(by: TestClient, listing: Str) -> Reply {
  post_raw_component(by, json.encode(files_of(listing)))
}

pub fn catalog_folder(by: TestClient, app: Str, folder: Str) -> Reply {
  body = json.object().put("name", "sdk").put("version", "1").put("folder", folder).finish()
  by.post("/reviews/{app}/components", body)
}

pub fn set_verdict(by: TestClient, id: Str, verdict: Str, reason: Str = "we read it") -> Reply {
  body = json.object().put("verdict", verdict).put("reason", reason).finish()
  by.put("/components/{id}/verdict", body)
}

// Catalogs a component with this verdict, and returns its id.
pub fn add_component(by: TestClient, listing: Str, verdict: Str) -> Text {
  id = post_component(by, listing).text_at("id")
  expect set_verdict(by, id, verdict).status() == 200
  id
}

// Races. A test that has one is run again with its calls in many orders, and with no faults.

pub fn at_once<T: Owned>(count: Int, call: concurrent fn(Int) -> T) -> List<T> {
  simulate(only: [], () => tasks.map_index(count, call))
}

pub fn race(first: concurrent fn() -> Reply, second: concurrent fn() -> Reply) -> (Reply, Reply) {
  replies = at_once(2, at => if at == 0 { first() } else { second() })
  (replies[0], replies[1])
}
