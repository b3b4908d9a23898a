// Accepting an app, and the signatures that carry over to its other versions.
import server/scenarios { wait }
import ../locating { Tally }
import ../main { with_server }
import ./readings {
  app_ids_in, column, counts, findings, is_refused, remaining, signed, status_of, two_identical,
}
import ./set_ups { own_files, set_up_maps, version_1 }
import ./steps { at_once, decide, log_in, post_component, race, set_verdict, sign_up, submit_app }

with scenarios

const version_2 = "main.js=newer util.js=util sdk/a.js=a sdk/b.js=b"

test "an app is accepted once every file that needs review is signed" {
  with_server(() => {
    (ann, rae, _, app) = set_up_maps()
    refused = decide(rae, app, "accepted", ["main.js"])
    expect is_refused(refused, 409, "files_unreviewed", field: "files.util.js")
    expect status_of(rae, app) == "waiting" and counts(rae, app) == (2, 0, 2)
    expect rae.get("/reviews/{app}").json_at("ruling") == "null"

    expect decide(rae, app, "accepted", own_files).text_at("submission.status") == "accepted"
    expect counts(rae, app) == (4, 0, 0) and remaining(rae, app) == ""
    expect signed(rae, app) == [("main.js", app), ("util.js", app)]
    expect column(rae.get("/reviews?status=accepted"), "id") == [app]
    expect column(rae.get("/reviews"), "id") == [app]
      and column(rae.get("/reviews?status=waiting"), "id") == []
    expect ann.get("/submissions/{app}").text_at("submission.status") == "accepted"
  })
}

test "the next version shows only what's new, if it's the same developer's same app" {
  with_server(() => {
    (ann, rae, _, first) = set_up_maps()
    expect decide(rae, first, "accepted", own_files).status() == 200
    second = submit_app(ann, version_2)
    expect status_of(rae, second) == "waiting" and counts(rae, second) == (3, 0, 1)
    expect remaining(rae, second) == "main.js=newer" and signed(rae, second) == [("util.js", first)]

    for other in [
      submit_app(sign_up("bo"), version_2),
      submit_app(ann, version_2, app: "Maps"),
      submit_app(ann, version_2.replace("util.js", "lib/util.js")),
    ] {
      expect counts(rae, other) == (2, 0, 2)
    }
  })
}

test "accepting an app doesn't sign what a component had cleared" {
  with_server(() => {
    (ann, rae, sdk, first) = set_up_maps()
    expect decide(rae, first, "accepted", own_files).status() == 200
    app = submit_app(ann, "{version_1} sdk/extra.js=extra")
    expect findings(rae, app) == [(sdk, "altered", "sdk/", Tally { ..two_identical, extra: 1 })]
    expect counts(rae, app) == (2, 0, 3)
    expect remaining(rae, app) == "sdk/a.js=a sdk/b.js=b sdk/extra.js=extra"
  })
}

test "a cleared file may be signed too, and a repeat counts once" {
  with_server(() => {
    (_, rae, sdk, app) = set_up_maps()
    expect decide(rae, app, "accepted", own_files + own_files + ["sdk/a.js"]).status() == 200
    expect counts(rae, app) == (4, 0, 0)
      and signed(rae, app) == [("main.js", app), ("util.js", app)]
    expect set_verdict(log_in("admin"), sdk, "pending").status() == 200
    expect remaining(rae, app) == "sdk/b.js=b" and signed(rae, app).has(("sdk/a.js", app))
  })
}

test "a signature lasts only as long as the decision that listed it" {
  with_server(() => {
    (ann, rae, _, first) = set_up_maps()
    expect decide(rae, first, "accepted", own_files).status() == 200
    second = submit_app(ann, version_2)
    expect decide(rae, second, "accepted", ["main.js"]).status() == 200
    third = submit_app(ann, version_2)
    expect status_of(rae, third) == "waiting" and counts(rae, third) == (4, 0, 0)
    expect decide(rae, third, "accepted").status() == 200

    expect decide(rae, first, "rejected").status() == 200 and counts(rae, first) == (2, 0, 2)
    for app in [second, third] {
      expect status_of(rae, app) == "accepted" and counts(rae, app) == (3, 0, 1)
      expect remaining(rae, app) == "util.js=util"
    }

    refused = decide(rae, second, "accepted", ["util.js"])
    expect is_refused(refused, 409, "files_unreviewed", field: "files.main.js")
    expect decide(rae, second, "accepted", own_files).status() == 200
    expect counts(rae, third) == (4, 0, 0) and counts(rae, first) == (3, 0, 1)
  })
}

test "an accepted app's report follows the catalog, and a ban keeps it from being accepted again" {
  with_server(() => {
    (_, rae, sdk, app) = set_up_maps()
    admin = log_in("admin")
    expect decide(rae, app, "accepted", own_files).status() == 200
    expect set_verdict(admin, sdk, "pending").status() == 200
    expect status_of(rae, app) == "accepted" and counts(rae, app) == (2, 0, 2)
    expect remaining(rae, app) == "sdk/a.js=a sdk/b.js=b"

    ban = set_verdict(admin, post_component(admin, "spy.js=util").text_at("id"), "banned")
    expect app_ids_in(ban) == [app] and ban.text_at("apps.0.submission.status") == "accepted"
    expect counts(rae, app) == (1, 1, 2) and signed(rae, app) == [("main.js", app)]

    before = rae.get("/reviews/{app}").body
    wait(1s)  // so that a new ruling would show
    expect is_refused(decide(rae, app, "accepted"), 409, "has_banned_files")
    every_path = own_files + ["sdk/a.js", "sdk/b.js"]
    expect is_refused(decide(rae, app, "accepted", every_path), 409, "has_banned_files")
    expect rae.get("/reviews/{app}").body == before
  })
}

test "an acceptance during a ban is saved before it, or is refused" {
  with_server(() => {
    (_, rae, sdk, app) = set_up_maps()
    admin = log_in("admin")
    (acceptance, ban) =
      race(() => decide(rae, app, "accepted", own_files), () => set_verdict(admin, sdk, "banned"))

    // The ban's list is read after the ban is saved.
    expect status_of(rae, app) == ban.text_at("apps.0.submission.status")
    if status_of(rae, app) == "accepted" {
      expect acceptance.status() == 200
      expect acceptance.text_at("ruling.at") <= ban.text_at("component.ruling.at")
    } else {
      expect is_refused(acceptance, 409, "has_banned_files")
    }
  })
}

test "two versions can't both give up their signatures by relying on each other's" {
  with_server(() => {
    (ann, rae, _, first) = set_up_maps()
    apps = [first, submit_app(ann, version_1)]
    for app in apps {
      expect decide(rae, app, "accepted", own_files).status() == 200
    }

    statuses = at_once(2, at => decide(rae, apps[at], "accepted").status())
    expect statuses.sorted() == [200, 409]
    for app in apps { expect counts(rae, app) == (4, 0, 0) }
  })
}

test "an acceptance that's repeated after a ban gets its first reply, and isn't done again" {
  with_server(() => {
    (_, rae, sdk, app) = set_up_maps()
    retrying = rae.with_header("idempotency-key", "accept")
    first = decide(retrying, app, "accepted", own_files)
    expect first.status() == 200 and set_verdict(log_in("admin"), sdk, "banned").status() == 200
    expect decide(rae, app, "rejected").status() == 200
    expect decide(retrying, app, "accepted", own_files).body == first.body
    expect status_of(rae, app) == "rejected"
  })
}

test "whatever fails, an acceptance is kept with its signatures, or not at all" {
  with_server(() => {
    (_, rae, _, app) = set_up_maps()
    reply = simulate(() => decide(rae, app, "accepted", own_files))
    outcome = (status_of(rae, app), counts(rae, app))
    expect outcome == ("accepted", (4, 0, 0))
      or (outcome == ("waiting", (2, 0, 2)) and reply.end is not :status(200))
  })
}
