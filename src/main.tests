// These tests run the real server on a simulated network, disk and clock.
import json
import server/scenarios { Reply, TestClient, anonymous, as_user }
import ./samples { digest_of, files_of }

with scenarios

fn with_server(scene: fn()) { scenarios.run(main, scene) }

fn sign_up(name: Str) -> TestClient {
  as_user(name).with_login(anonymous().post("/join", "name={name}&password={name}+password", :form))
}

fn post_manifest(developer: TestClient, files_json: Str) -> Reply {
  developer.post("/submissions", `{"app":"maps","version":"1","files":` + files_json + "}")
}

test "a manifest starts a submission" {
  with_server(() => {
    files = json.encode(files_of("a.js=a lib/b.js=b"))
    reply = post_manifest(sign_up("ann"), files)
    expect reply.status() == 201 and reply.int_at("file_count") == 2
    expect post_manifest(anonymous(), files).status() == 401
  })
}

test "a manifest needs files, each with one plain path and a digest" {
  with_server(() => {
    ann = sign_up("ann")
    digest = json.quote(digest_of("a"))
    for files in ["", `"a":"12"`, `"../a":` + digest, "\"a\":{digest},\"a\":{digest}"] {
      expect post_manifest(ann, "\{{files}}").status() == 400
    }
  })
}

test "a manifest whose paths clash is refused, and one of them is named" {
  with_server(() => {
    reply = post_manifest(sign_up("ann"), json.encode(files_of("A.js=1 a.js=2")))
    expect reply.status() == 400 and reply.text_at("error") == "path_clash"
    expect reply.text_at("field") == "files.a.js"
  })
}
