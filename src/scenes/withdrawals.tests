// Withdrawing an app from review.
import server/scenarios { wait }
import ../main { with_server }
import ./readings { apps_in, column, counts, is_refused, remaining, signed, status_of }
import ./set_ups { own_files, set_up_maps, set_up_versions }
import ./steps {
  add_component, at_once, decide, discard, log_in, set_verdict, sign_up, submit, submit_app,
  upload_app, withdraw,
}

with scenarios

test "an app is withdrawn for good, and its developer may submit a new one like it" {
  with_server(() => {
    (ann, rae, ids) = set_up_versions()
    waiting = ann.get("/submissions/{ids[3]}").json_at("submission")
    for _ in 0..2 {
      reply = withdraw(ann, ids[3])
      expect reply.status() == 200 and reply.body == waiting.replace("waiting", "withdrawn")
      wait(1s)  // so that a second withdrawal would be a change
    }

    expect is_refused(submit(ann, ids[3]), 409, "submitted")
    expect is_refused(discard(ann, ids[3]), 409, "submitted")
    again = submit_app(ann, "main.js=main", version: "3")
    expect again != ids[3] and column(rae.get("/reviews"), "id")[0] == again
    expect column(ann.get("/submissions"), "status")
      == ["waiting", "waiting", "withdrawn", "waiting", "waiting", "waiting"]
  })
}

test "nobody withdraws someone else's app, an unknown one or a draft" {
  with_server(() => {
    (ann, rae, ids) = set_up_versions()
    draft = upload_app(ann, "main.js=main")
    expect withdraw(ann, ids[3]).status() == 200
    for other in [sign_up("bo"), rae, log_in("admin")] {
      for id in [ids[1], ids[3], draft] { expect withdraw(other, id).status() == 404 }
    }

    expect withdraw(ann, "unknown").status() == 404
    expect is_refused(withdraw(ann, draft), 409, "cannot_withdraw")
    expect decide(rae, ids[1], "withdrawn").status() == 400
    expect column(ann.get("/submissions"), "status")
      == ["waiting", "waiting", "withdrawn", "waiting", "waiting", "draft"]

    expect withdraw(rae, submit_app(rae, "main.js=main")).text_at("status") == "withdrawn"
  })
}

test "a decided app can't be withdrawn until a reviewer sets it back to waiting" {
  with_server(() => {
    (ann, rae, _, app) = set_up_maps()
    for (status, reviewed) in [("accepted", own_files), ("rejected", [])] {
      expect decide(rae, app, status, reviewed).status() == 200
      before = rae.get("/reviews/{app}").body
      expect is_refused(withdraw(ann, app), 409, "cannot_withdraw")
      expect rae.get("/reviews/{app}").body == before
    }

    reopened = decide(rae, app, "waiting", reason: "Wrong build")
    expect withdraw(ann, app).text_at("status") == "withdrawn"
    expect ann.get("/submissions/{app}").text_at("reason") == "Wrong build"
    expect rae.get("/reviews/{app}").json_at("ruling") == reopened.json_at("ruling")
  })
}

test "withdrawing an app hides it from no ban, and its report and files can still be read" {
  with_server(() => {
    (ann, rae, sdk, app) = set_up_maps()
    expect withdraw(ann, app).status() == 200
    ban = set_verdict(log_in("admin"), sdk, "banned")
    expect apps_in(ban) == [(app, 2)] and ban.text_at("apps.0.submission.status") == "withdrawn"
    expect status_of(rae, app) == "withdrawn" and counts(rae, app) == (0, 2, 2)
    expect remaining(rae, app) == "main.js=main util.js=util"
  })
}

test "a decision on a withdrawn app is refused, after any 403 or 400 and before any other 409" {
  with_server(() => {
    (ann, rae, ids) = set_up_versions()
    (app, raes) = (ids[3], submit_app(rae, "main.js=main"))
    expect withdraw(ann, app).status() == 200 and withdraw(rae, raes).status() == 200
    expect decide(ann, app, "waiting").status() == 403
    expect is_refused(decide(rae, raes, "waiting"), 403, "own_app")
    expect decide(rae, app, "accepted", ["nope.js"]).status() == 400
    expect decide(rae, app, "withdrawn").status() == 400

    expect is_refused(decide(rae, app, "accepted", ["main.js"]), 409, "withdrawn")
    for status in ["accepted", "rejected", "waiting"] {
      expect is_refused(decide(rae, app, status), 409, "withdrawn")
    }

    _ = add_component(log_in("admin"), "spy=main", "banned")
    expect is_refused(decide(rae, app, "accepted"), 409, "withdrawn")
    report = rae.get("/reviews/{app}")
    expect report.text_at("status") == "withdrawn" and report.json_at("ruling") == "null"
  })
}

test "when an app is withdrawn and decided at once, just one of those happens" {
  (status, reviewed): (Text, List<Text>) = each(("accepted", own_files), ("rejected", []))
  with_server(() => {
    (ann, rae, _, app) = set_up_maps()
    replies = at_once(3, at => {
      if at == 0 { decide(rae, app, status, reviewed) } else { withdraw(ann, app) }
    })

    if replies[0].status() == 200 {
      expect replies[1..].all(reply => is_refused(reply, 409, "cannot_withdraw"))
      expect status_of(rae, app) == status
    } else {
      expect is_refused(replies[0], 409, "withdrawn")
      expect replies[1..].all(reply => reply.status() == 200)
      expect status_of(rae, app) == "withdrawn" and signed(rae, app) == []
      expect rae.get("/reviews/{app}").json_at("ruling") == "null"
    }
  })
}

test "whatever fails, a withdrawal that was acknowledged is kept, and no decision follows it" {
  with_server(() => {
    (ann, rae, _, app) = set_up_maps()
    (withdrawn, rejected) = simulate(() => (withdraw(ann, app), decide(rae, app, "rejected")))
    report = rae.get("/reviews/{app}")
    status = report.text_at("status")
    if withdrawn.end is :status(200) { expect status == "withdrawn" }
    if rejected.end is :status(200) { expect status == "rejected" }
    expect (report.json_at("ruling") != "null") == (status == "rejected")
  })
}
