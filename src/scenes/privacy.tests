// Runs the server with and without a secret, and compares what a developer is sent.
import server/scenarios { TestClient, anonymous }
import server/two_worlds
import ../main { with_server }
import ./readings { missing }
import ./steps {
  add_component, catalog_folder, decide, discard, hire, log_in, post_manifest, set_verdict, sign_up,
  start_draft, submit, submit_app, upload_app, withdraw,
}

with scenarios

// Bo has the bytes that each secret is about, and tries them on each of a developer's routes.
// two_worlds compares these replies, and then those of calls that it makes up.
fn probe(bo: TestClient, draft: Str, submitted: Str) {
  _ = bo.get("/submissions/{submitted}")
  _ = catalog_folder(bo, submitted, "")
  _ = decide(bo, submitted, "waiting")
  _ = missing(bo, draft)
  _ = submit(bo, draft)
  _ = discard(bo, draft)
  _ = bo.get("/submissions/{submit_app(bo, "sdk/a=1 sdk/b=2")}")
  _ = discard(bo, upload_app(bo, "c=3 d=4"))
  _ = missing(bo, start_draft(bo, "c=3 d=4"))
  _ = bo.get("/submissions?limit=1")
  _ = withdraw(bo, submitted)
}

test "a developer can't tell what another has drafted, uploaded, submitted, discarded or withdrawn" {
  set_time_limit(5m)
  two_worlds.run(with_server, worlds => {
    (ann, bo) = (sign_up("ann"), sign_up("bo"))
    (discarded, withdrawn) = (upload_app(ann, "d=4"), submit_app(ann, "e=5"))
    (draft, submitted) = (start_draft(bo, "a=1 c=3 d=4"), submit_app(bo, "b=2"))
    _ = worlds.secretly(owner: ann, outsiders: [bo, anonymous()], () => {
      _ = submit_app(ann, "sdk/a=1 sdk/b=2")
      _ = upload_app(ann, "c=3")
      expect discard(ann, discarded).status() == 204
      expect withdraw(ann, withdrawn).status() == 200
      post_manifest(ann, "e=5")
    })

    probe(bo, draft, submitted)
  })
}

test "a developer can't tell what's been catalogued, approved or banned" {
  set_time_limit(5m)
  verdict = each("approved", "banned")
  two_worlds.run(with_server, worlds => {
    (bo, sam) = (sign_up("bo"), hire("sam", :senior))
    (draft, submitted) = (start_draft(bo, "a=1 c=3 d=4"), submit_app(bo, "b=2"))
    _ = worlds.secretly(owner: sam, outsiders: [bo, anonymous()], () => {
      _ = add_component(sam, "a=1 b=2", verdict)
      set_verdict(sam, catalog_folder(sam, submitted, "").text_at("id"), verdict)
    })

    probe(bo, draft, submitted)
  })
}

// This leaves out `probe`, since two_worlds tries every three of a scene's words on one route.
test "a developer can't tell what's been decided on another's app" {
  set_time_limit(5m)
  two_worlds.run(with_server, worlds => {
    (bo, admin) = (sign_up("bo"), log_in("admin"))
    app = submit_app(sign_up("ann"), "b=2")
    _ = submit_app(bo, "b=2")
    _ = worlds.secretly(owner: admin, outsiders: [bo], () => decide(admin, app, "accepted", ["b"]))
    _ = discard(bo, app)
    _ = catalog_folder(bo, app, "")
  })
}

test "a developer can't tell who accepted their app, or which files were signed" {
  set_time_limit(5m)
  two_worlds.run(with_server, worlds => {
    (bo, rae, sam) = (sign_up("bo"), hire("rae", :reviewer), hire("sam", :senior))
    _ = add_component(sam, "b=2", "approved")
    app = submit_app(bo, "b=2")
    _ = worlds.secretly_either(
      owner: rae,
      outsiders: [bo, anonymous()],
      () => decide(rae, app, "accepted", ["b"]),
      () => decide(sam, app, "accepted"),
    )
  })
}
