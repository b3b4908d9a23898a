// What's kept through a crash or a power failure.
import server/scenarios { power_loss, start }
import ../main { with_server }
import ./readings { counts, missing, remaining }
import ./steps {
  add_component, download, hire, set_verdict, sign_up, start_draft, submit, submit_app, upload,
}

with scenarios

test "apps, uploads and verdicts outlast a power failure" {
  with_server(() => {
    sam = hire("sam", :senior)
    _ = add_component(sam, "a=1", "approved")
    _ = add_component(sam, "spy=3", "banned")
    app = submit_app(sign_up("ann"), "main=hello x/a=1 logo.png=3")
    power_loss()
    start([])
    expect counts(sam, app) == (1, 1, 1)
    expect remaining(sam, app) == "main=hello"
  })
}

// `simulate` runs this many times, with a crash, a power loss, a full disk or a failed sync at each
// write in turn. A call that was cut off has no status, so these match on how it ended.
test "whatever fails, what was acknowledged is kept, and a submitted app has all of its bytes" {
  with_server(() => {
    (ann, sam) = (sign_up("ann"), hire("sam", :senior))
    (app, component) = (start_draft(ann, "main=hello spy=3"), add_component(sam, "a=3", "pending"))
    expect upload(ann, app, "spy", "3").status() == 204
    (uploaded, submitted, banned) = simulate(
      () => (
        upload(ann, app, "main", "hello"),
        submit(ann, app),
        set_verdict(sam, component, "banned"),
      )
    )

    if uploaded.end is :status(204) { expect missing(ann, app) == "[]" }
    is_submitted = sam.get("/reviews/{app}").status() == 200
    if submitted.end is :status(200) { expect is_submitted }
    if not is_submitted {
      if missing(ann, app) != "[]" { expect upload(ann, app, "main", "hello").status() == 204 }
      expect submit(ann, app).status() == 200
    }

    expect download(sam, app, "main").body == "hello"
    if banned.end is :status(200) { expect counts(sam, app) == (0, 1, 1) }
  })
}
