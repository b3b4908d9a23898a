// The tests here and in scenes/ run the real server on a simulated network, disk and clock. scenes/
// has a file for each subject, and their helpers are in steps, readings and set_ups.
import file_details
import io
import json
import server/access_test { Customer }
import server/request_search
import server/scenarios {
  Reply, TestClient, anonymous, main_host, power_loss, send_sigterm, start, wait,
}
import server/two_worlds
import ./components { Verdict }
import ./locating { Tally }
import ./reports { Report }
import ./statuses { Status }
import ./scenes/readings {
  app_ids_in, apps_in, column, counts, findings, is_last, is_refused, missing, remaining, signed,
  status_of, two_identical,
}
import ./scenes/set_ups { own_files, set_up_maps, set_up_versions, version_1 }
import ./scenes/steps {
  add_component, at_once, catalog_folder, decide, discard, download, hire, id_of, join, log_in,
  post_component, post_manifest, put_decision, race, set_role, set_verdict, sign_up, start_draft,
  submit, submit_app, upload_app, withdraw,
}

with scenarios

pub fn with_server(scene: fn()) {
  scenarios.run(main, settings: ["ADMIN_NAME=admin", "ADMIN_PASSWORD=admin password"], scene)
}

fn serve_with_small_quotas() -> u8 {
  files = attachments.Options { ..storage.files, max_bytes_per_owner: 10, max_files_per_owner: 3 }
  serve(saved_state.Options { ..storage, files }) catch _ { return 1 }
  0
}

// Each developer may store 10 bytes in 3 files.
pub fn with_small_quotas(scene: fn()) { scenarios.run(serve_with_small_quotas, scene) }

const version_2 = "main.js=newer util.js=util sdk/a.js=a sdk/b.js=b"

test "a developer is told the latest decision and its reason, but not who made it" {
  with_server(() => {
    (ann, rae, _, app) = set_up_maps()
    rae_id = id_of("rae")
    decided = decide(rae, app, "rejected", reason: "Crashes at start")
    expect decided.status() == 200 and decided.text_at("ruling.by") == rae_id
    expect decided.text_at("ruling.reason") == "Crashes at start"
    expect rae.get("/reviews/{app}").json_at("ruling") == decided.json_at("ruling")

    (own, list) = (ann.get("/submissions/{app}"), ann.get("/submissions"))
    expect own.text_at("submission.status") == "rejected"
    expect own.text_at("reason") == "Crashes at start"
    for summary in [own.json_at("submission"), list.json_at("items.0")] {
      expect summary == decided.json_at("submission")
    }

    expect not own.contains(rae_id) and not list.contains(rae_id)

    expect decide(rae, app, "waiting").text_at("submission.status") == "waiting"
    expect ann.get("/submissions/{app}").text_at("reason") == ""
    expect rae.get("/reviews/{app}").text_at("ruling.by") == rae_id
  })
}

test "nobody decides on a draft, an unknown app or their own, whatever they send" {
  with_server(() => {
    (ann, rae, _, app) = set_up_maps()
    admin = log_in("admin")
    (draft, admins, raes) =
      (upload_app(ann, "a=1"), submit_app(admin, "a=1"), submit_app(rae, "a=1"))
    for status in ["accepted", "rejected", "waiting", "draft"] {
      expect decide(ann, app, status).status() == 403
      expect decide(ann, raes, status).status() == 403
      expect is_refused(decide(admin, admins, status), 403, "own_app")
      expect is_refused(decide(rae, raes, status), 403, "own_app")
      for id in [draft[..], "unknown"] { expect decide(rae, id, status).status() == 404 }
    }

    for id in [app, admins, raes] { expect rae.get("/reviews/{id}").json_at("ruling") == "null" }
  })
}

test "a decision needs a known status, and its reason has at most 2,000 characters" {
  with_server(() => {
    (_, rae, _, app) = set_up_maps()
    for status in ["draft", "approved", ""] { expect decide(rae, app, status).status() == 400 }
    expect put_decision(rae, app, "\{}").status() == 400
    for (length, status, then) in [(2_001, 400, "waiting"), (2_000, 200, "rejected")] {
      reply = decide(rae, app, "rejected", reason: "é".repeat(length))
      expect reply.status() == status and status_of(rae, app) == then
    }
  })
}

test "a decision with another status is told just the three that it may have" {
  with_server(() => {
    (_, rae, _, app) = set_up_maps()
    for status in [`"approved"`, `"draft"`, `"withdrawn"`, "3"] {
      refused = put_decision(rae, app, `{"status":` + status + "}")
      expect refused.status() == 400 and refused.text_at("field") == "status"
      expect status_of(rae, app) == "waiting"
      message = refused.text_at("message")
      expect not message.contains("draft") and not message.contains("withdrawn")
      if status != "3" {
        expect ["accepted", "rejected", "waiting"].all(word => message.contains(word))
      }
    }
  })
}

test "the queue of one status has full pages, and keeps its place as apps are decided" {
  with_server(() => {
    (ann, rae, _, first) = set_up_maps()
    [second, third, fourth, fifth] = List.filled_by(4, _ => submit_app(ann, version_1)) else {
      panic("there are four")
    }

    expect decide(rae, third, "rejected").status() == 200
    page = rae.get("/reviews?status=waiting&limit=2")
    expect column(page, "id") == [fifth, fourth]
    for app in column(page, "id") { expect decide(rae, app, "rejected").status() == 200 }
    next = rae.get("/reviews?status=waiting&limit=2&from={page.text_at("next")}")
    expect column(next, "id") == [second, first] and is_last(next)

    expect decide(rae, third, "waiting").status() == 200
    expect column(rae.get("/reviews?status=waiting"), "id") == [third, second, first]
    rejected = rae.get("/reviews?status=rejected&limit=2")
    expect column(rejected, "id") == [fifth, fourth] and is_last(rejected)
    expect column(rae.get("/reviews"), "id") == [fifth, fourth, third, second, first]
  })
}

test "the queue refuses any other status" {
  with_server(() => {
    rae = hire("rae", :reviewer)
    for status in ["draft", "", "Waiting", "approved", "waiting,rejected"] {
      expect rae.get("/reviews?status={status}").status() == 400
    }
  })
}

test "each input of a few words is refused with a message that names just those that it takes" {
  words =
    Status.all.map(it => it.name) + Verdict.all.map(it => it.name) + Role.all.map(it => it.name)
  input = each("decision", "queue", "verdict", "role")
  with_server(() => {
    (_, rae, sdk, app) = set_up_maps()
    admin = log_in("admin")
    (_, member) = join("bo")
    replies = Map.of(
      words + ["nonsense"],
      word => (
        word,
        match input {
          "decision" => decide(rae, app, word)
          "queue" => rae.get("/reviews?status={word}")
          "verdict" => set_verdict(admin, sdk, word)
          else => set_role(admin, member, word)
        },
      ),
    )

    taken = words.filter(word => replies[word].status() != 400)
    for _, reply in replies {
      if reply.status() != 400 { continue }
      named = words.filter(word => reply.text_at("message").contains(word))
      expect named == taken or (input == "queue" and named.is_empty())  // A query may name none.
    }
  })
}

test "an app is accepted once every file that needs review is signed" {
  with_server(() => {
    (ann, rae, _, app) = set_up_maps()
    refused = decide(rae, app, "accepted", ["main.js"])
    expect is_refused(refused, 409, "files_unreviewed", field: "files.util.js")
    expect status_of(rae, app) == "waiting" and counts(rae, app) == (2, 0, 2)
    expect rae.get("/reviews/{app}").json_at("ruling") == "null"

    expect decide(rae, app, "accepted", own_files).text_at("submission.status") == "accepted"
    expect counts(rae, app) == (4, 0, 0) and remaining(rae, app) == ""
    expect signed(rae, app) == [("main.js", app), ("util.js", app)]
    expect column(rae.get("/reviews?status=accepted"), "id") == [app]
    expect column(rae.get("/reviews"), "id") == [app]
      and column(rae.get("/reviews?status=waiting"), "id") == []
    expect ann.get("/submissions/{app}").text_at("submission.status") == "accepted"
  })
}

test "the next version shows only what's new, if it's the same developer's same app" {
  with_server(() => {
    (ann, rae, _, first) = set_up_maps()
    expect decide(rae, first, "accepted", own_files).status() == 200
    second = submit_app(ann, version_2)
    expect status_of(rae, second) == "waiting" and counts(rae, second) == (3, 0, 1)
    expect remaining(rae, second) == "main.js=newer" and signed(rae, second) == [("util.js", first)]

    for other in [
      submit_app(sign_up("bo"), version_2),
      submit_app(ann, version_2, app: "Maps"),
      submit_app(ann, version_2.replace("util.js", "lib/util.js")),
    ] {
      expect counts(rae, other) == (2, 0, 2)
    }
  })
}

test "accepting an app doesn't sign what a component had cleared" {
  with_server(() => {
    (ann, rae, sdk, first) = set_up_maps()
    expect decide(rae, first, "accepted", own_files).status() == 200
    app = submit_app(ann, "{version_1} sdk/extra.js=extra")
    expect findings(rae, app) == [(sdk, "altered", "sdk/", Tally { ..two_identical, extra: 1 })]
    expect counts(rae, app) == (2, 0, 3)
    expect remaining(rae, app) == "sdk/a.js=a sdk/b.js=b sdk/extra.js=extra"
  })
}

test "a cleared file may be signed too, and a repeat counts once" {
  with_server(() => {
    (_, rae, sdk, app) = set_up_maps()
    expect decide(rae, app, "accepted", own_files + own_files + ["sdk/a.js"]).status() == 200
    expect counts(rae, app) == (4, 0, 0)
      and signed(rae, app) == [("main.js", app), ("util.js", app)]
    expect set_verdict(log_in("admin"), sdk, "pending").status() == 200
    expect remaining(rae, app) == "sdk/b.js=b" and signed(rae, app).has(("sdk/a.js", app))
  })
}

test "a signature lasts only as long as the decision that listed it" {
  with_server(() => {
    (ann, rae, _, first) = set_up_maps()
    expect decide(rae, first, "accepted", own_files).status() == 200
    second = submit_app(ann, version_2)
    expect decide(rae, second, "accepted", ["main.js"]).status() == 200
    third = submit_app(ann, version_2)
    expect status_of(rae, third) == "waiting" and counts(rae, third) == (4, 0, 0)
    expect decide(rae, third, "accepted").status() == 200

    expect decide(rae, first, "rejected").status() == 200 and counts(rae, first) == (2, 0, 2)
    for app in [second, third] {
      expect status_of(rae, app) == "accepted" and counts(rae, app) == (3, 0, 1)
      expect remaining(rae, app) == "util.js=util"
    }

    refused = decide(rae, second, "accepted", ["util.js"])
    expect is_refused(refused, 409, "files_unreviewed", field: "files.main.js")
    expect decide(rae, second, "accepted", own_files).status() == 200
    expect counts(rae, third) == (4, 0, 0) and counts(rae, first) == (3, 0, 1)
  })
}

test "an accepted app's report follows the catalog, and a ban keeps it from being accepted again" {
  with_server(() => {
    (_, rae, sdk, app) = set_up_maps()
    admin = log_in("admin")
    expect decide(rae, app, "accepted", own_files).status() == 200
    expect set_verdict(admin, sdk, "pending").status() == 200
    expect status_of(rae, app) == "accepted" and counts(rae, app) == (2, 0, 2)
    expect remaining(rae, app) == "sdk/a.js=a sdk/b.js=b"

    ban = set_verdict(admin, post_component(admin, "spy.js=util").text_at("id"), "banned")
    expect app_ids_in(ban) == [app] and ban.text_at("apps.0.submission.status") == "accepted"
    expect counts(rae, app) == (1, 1, 2) and signed(rae, app) == [("main.js", app)]

    before = rae.get("/reviews/{app}").body
    wait(1s)  // so that a new ruling would show
    expect is_refused(decide(rae, app, "accepted"), 409, "has_banned_files")
    every_path = own_files + ["sdk/a.js", "sdk/b.js"]
    expect is_refused(decide(rae, app, "accepted", every_path), 409, "has_banned_files")
    expect rae.get("/reviews/{app}").body == before
  })
}

test "a decision lists only the app's own paths, and only if it accepts" {
  with_server(() => {
    (_, rae, _, app) = set_up_maps()
    for path in ["nope.js", "Main.js", "sdk/", "../main.js", ""] {
      refused = decide(rae, app, "accepted", own_files + [path])
      expect refused.status() == 400 and refused.text_at("field") == "reviewed[2]"
    }

    for status in ["rejected", "waiting"] {
      expect decide(rae, app, status, ["main.js"]).status() == 400
    }

    expect rae.get("/reviews/{app}").json_at("ruling") == "null"
    expect put_decision(rae, app, `{"status":"rejected","reviewed":[]}`).status() == 200
  })
}

type Version = Int where 0 <= it <= 2

type Step =
  | accept(Version, [Bool; 3])
  | reject(Version)
  | reopen(Version)
  | withdraw(Version)
  | give_verdict(Verdict)

const model_paths: List<Text> = ["a", "b", "sdk/c"]

// The rules on clearing, deciding and withdrawing, for one app whose versions each have
// `model_paths`. A file's contents are its path, with a ! if it's changed. The catalog has only the
// unchanged sdk/.
type Model {
  is_changed: [[Bool; 3]; 3],
  verdict: Verdict = :pending,
  statuses: [Status; 3] = [:waiting, :waiting, :waiting],
  listed: [[Bool; 3]; 3] = [[false; 3]; 3],
}

fn Model.listing(self, version: Int) -> Text {
  List
    .filled_by(3, at => {
      "{model_paths[at]}={model_paths[at]}{if @is_changed[version][at] { "!" } else { "" }}"
    })
    .join(" ")
}

type Fate = banned | approved | signed_in(Int) | unreviewed

fn Model.fate(self, version: Int, file: Int) -> Fate {
  if model_paths[file] == "sdk/c" and not @is_changed[version][file] {
    if @verdict is :banned { return :banned }
    if @verdict is :approved { return :approved }
  }

  for other in 0..3 {
    if @statuses[other] is :accepted
        and @listed[other][file]
        and @is_changed[other][file] == @is_changed[version][file] {
      return :signed_in(other)
    }
  }

  :unreviewed
}

fn Model.fates(self, version: Int) -> List<Fate> { List.filled_by(3, file => @fate(version, file)) }

// Returns the error's code if the decision is refused.
fn Model.decide(edit self, version: Int, status: Status, listed: [Bool; 3]) -> Text? {
  if @statuses[version] is :withdrawn { return "withdrawn" }
  var after = copy self
  after.statuses[version] = status
  after.listed[version] = listed
  if status is :accepted and after.fates(version).has(:banned) { return "has_banned_files" }
  if status is :accepted and after.fates(version).has(:unreviewed) { return "files_unreviewed" }
  self = after
  none
}

// Returns the error's code if the withdrawal is refused.
fn Model.withdraw(edit self, version: Int) -> Text? {
  if @statuses[version] is :accepted | :rejected { return "cannot_withdraw" }
  @statuses[version] = :withdrawn
  none
}

fn check_outcome(reply: Reply, refusal: Text?) {
  match refusal {
    some(code) => expect is_refused(reply, 409, code)
    none => expect reply.status() == 200
  }
}

fn Model.check_report(self, reviewer: TestClient, apps: [Text], version: Int) {
  reply = reviewer.get("/reviews/{apps[version]}")
  report = json.decode<Report>(reply.body)
  expect reply.text_at("status") == @statuses[version].name
  expect report.counts.cleared == @fates(version).count(fate => fate is :approved | :signed_in(_))
  for file, path in model_paths {
    fate = @fate(version, file)
    expect report.banned.any(it => it.path == path) == (fate is :banned)
    expect report.needs_review.has(path) == (fate is :unreviewed)
    expect report.signed.filter(it => it.path == path).map(it => it.submission_id)
      == if fate is :signed_in(other) { [apps[other]] } else { [] }
  }
}

test "decisions, withdrawals and reports agree with a plain model" (
  is_changed: [[Bool; 3]; 3],
  steps: [Step; 15],
) {
  set_time_limit(120s)
  with_server(() => {
    (ann, admin) = (sign_up("ann"), log_in("admin"))
    var model = Model { is_changed }
    sdk = post_component(admin, "c=sdk/c").text_at("id")
    apps = List.filled_by(3, version => submit_app(ann, model.listing(version)))
    for step in steps {
      (version, status, listed) = match step {
        :accept(at, is_listed) => (at, Status.accepted, is_listed)
        :reject(at) => (at, Status.rejected, [false; 3])
        :reopen(at) => (at, Status.waiting, [false; 3])
        :withdraw(which) => {
          check_outcome(withdraw(ann, apps[which]), model.withdraw(which))
          for at in 0..3 { model.check_report(admin, apps, at) }
          continue
        }
        :give_verdict(verdict) => {
          expect set_verdict(admin, sdk, verdict.name).status() == 200
          model.verdict = verdict
          for at in 0..3 { model.check_report(admin, apps, at) }
          continue
        }
      }

      reviewed = List.filled_by(3, at => at).filter(at => listed[at]).map(at => model_paths[at])
      reply = decide(admin, apps[version], status.name, reviewed)
      check_outcome(reply, model.decide(version, status, listed))
      for at in 0..3 { model.check_report(admin, apps, at) }
    }
  })
}

test "an acceptance during a ban is saved before it, or is refused" {
  with_server(() => {
    (_, rae, sdk, app) = set_up_maps()
    admin = log_in("admin")
    (acceptance, ban) =
      race(() => decide(rae, app, "accepted", own_files), () => set_verdict(admin, sdk, "banned"))

    // The ban's list is read after the ban is saved.
    expect status_of(rae, app) == ban.text_at("apps.0.submission.status")
    if status_of(rae, app) == "accepted" {
      expect acceptance.status() == 200
      expect acceptance.text_at("ruling.at") <= ban.text_at("component.ruling.at")
    } else {
      expect is_refused(acceptance, 409, "has_banned_files")
    }
  })
}

test "two versions can't both give up their signatures by relying on each other's" {
  with_server(() => {
    (ann, rae, _, first) = set_up_maps()
    apps = [first, submit_app(ann, version_1)]
    for app in apps {
      expect decide(rae, app, "accepted", own_files).status() == 200
    }

    statuses = at_once(2, at => decide(rae, apps[at], "accepted").status())
    expect statuses.sorted() == [200, 409]
    for app in apps { expect counts(rae, app) == (4, 0, 0) }
  })
}

test "an acceptance that's repeated after a ban gets its first reply, and isn't done again" {
  with_server(() => {
    (_, rae, sdk, app) = set_up_maps()
    retrying = rae.with_header("idempotency-key", "accept")
    first = decide(retrying, app, "accepted", own_files)
    expect first.status() == 200 and set_verdict(log_in("admin"), sdk, "banned").status() == 200
    expect decide(rae, app, "rejected").status() == 200
    expect decide(retrying, app, "accepted", own_files).body == first.body
    expect status_of(rae, app) == "rejected"
  })
}

test "whatever fails, an acceptance is kept with its signatures, or not at all" {
  with_server(() => {
    (_, rae, _, app) = set_up_maps()
    reply = simulate(() => decide(rae, app, "accepted", own_files))
    outcome = (status_of(rae, app), counts(rae, app))
    expect outcome == ("accepted", (4, 0, 0))
      or (outcome == ("waiting", (2, 0, 2)) and reply.end is not :status(200))
  })
}

test "an app is withdrawn for good, and its developer may submit a new one like it" {
  with_server(() => {
    (ann, rae, ids) = set_up_versions()
    waiting = ann.get("/submissions/{ids[3]}").json_at("submission")
    for _ in 0..2 {
      reply = withdraw(ann, ids[3])
      expect reply.status() == 200 and reply.body == waiting.replace("waiting", "withdrawn")
      wait(1s)  // so that a second withdrawal would be a change
    }

    expect is_refused(submit(ann, ids[3]), 409, "submitted")
    expect is_refused(discard(ann, ids[3]), 409, "submitted")
    again = submit_app(ann, "main.js=main", version: "3")
    expect again != ids[3] and column(rae.get("/reviews"), "id")[0] == again
    expect column(ann.get("/submissions"), "status")
      == ["waiting", "waiting", "withdrawn", "waiting", "waiting", "waiting"]
  })
}

test "nobody withdraws someone else's app, an unknown one or a draft" {
  with_server(() => {
    (ann, rae, ids) = set_up_versions()
    draft = upload_app(ann, "main.js=main")
    expect withdraw(ann, ids[3]).status() == 200
    for other in [sign_up("bo"), rae, log_in("admin")] {
      for id in [ids[1], ids[3], draft] { expect withdraw(other, id).status() == 404 }
    }

    expect withdraw(ann, "unknown").status() == 404
    expect is_refused(withdraw(ann, draft), 409, "cannot_withdraw")
    expect decide(rae, ids[1], "withdrawn").status() == 400
    expect column(ann.get("/submissions"), "status")
      == ["waiting", "waiting", "withdrawn", "waiting", "waiting", "draft"]

    expect withdraw(rae, submit_app(rae, "main.js=main")).text_at("status") == "withdrawn"
  })
}

test "a decided app can't be withdrawn until a reviewer sets it back to waiting" {
  with_server(() => {
    (ann, rae, _, app) = set_up_maps()
    for (status, reviewed) in [("accepted", own_files), ("rejected", [])] {
      expect decide(rae, app, status, reviewed).status() == 200
      before = rae.get("/reviews/{app}").body
      expect is_refused(withdraw(ann, app), 409, "cannot_withdraw")
      expect rae.get("/reviews/{app}").body == before
    }

    reopened = decide(rae, app, "waiting", reason: "Wrong build")
    expect withdraw(ann, app).text_at("status") == "withdrawn"
    expect ann.get("/submissions/{app}").text_at("reason") == "Wrong build"
    expect rae.get("/reviews/{app}").json_at("ruling") == reopened.json_at("ruling")
  })
}

test "withdrawing an app hides it from no ban, and its report and files can still be read" {
  with_server(() => {
    (ann, rae, sdk, app) = set_up_maps()
    expect withdraw(ann, app).status() == 200
    ban = set_verdict(log_in("admin"), sdk, "banned")
    expect apps_in(ban) == [(app, 2)] and ban.text_at("apps.0.submission.status") == "withdrawn"
    expect status_of(rae, app) == "withdrawn" and counts(rae, app) == (0, 2, 2)
    expect remaining(rae, app) == "main.js=main util.js=util"
  })
}

test "a decision on a withdrawn app is refused, after any 403 or 400 and before any other 409" {
  with_server(() => {
    (ann, rae, ids) = set_up_versions()
    (app, raes) = (ids[3], submit_app(rae, "main.js=main"))
    expect withdraw(ann, app).status() == 200 and withdraw(rae, raes).status() == 200
    expect decide(ann, app, "waiting").status() == 403
    expect is_refused(decide(rae, raes, "waiting"), 403, "own_app")
    expect decide(rae, app, "accepted", ["nope.js"]).status() == 400
    expect decide(rae, app, "withdrawn").status() == 400

    expect is_refused(decide(rae, app, "accepted", ["main.js"]), 409, "withdrawn")
    for status in ["accepted", "rejected", "waiting"] {
      expect is_refused(decide(rae, app, status), 409, "withdrawn")
    }

    _ = add_component(log_in("admin"), "spy=main", "banned")
    expect is_refused(decide(rae, app, "accepted"), 409, "withdrawn")
    report = rae.get("/reviews/{app}")
    expect report.text_at("status") == "withdrawn" and report.json_at("ruling") == "null"
  })
}

test "when an app is withdrawn and decided at once, just one of those happens" {
  (status, reviewed): (Text, List<Text>) = each(("accepted", own_files), ("rejected", []))
  with_server(() => {
    (ann, rae, _, app) = set_up_maps()
    replies = at_once(3, at => {
      if at == 0 { decide(rae, app, status, reviewed) } else { withdraw(ann, app) }
    })

    if replies[0].status() == 200 {
      expect replies[1..].all(reply => is_refused(reply, 409, "cannot_withdraw"))
      expect status_of(rae, app) == status
    } else {
      expect is_refused(replies[0], 409, "withdrawn")
      expect replies[1..].all(reply => reply.status() == 200)
      expect status_of(rae, app) == "withdrawn" and signed(rae, app) == []
      expect rae.get("/reviews/{app}").json_at("ruling") == "null"
    }
  })
}

test "whatever fails, a withdrawal that was acknowledged is kept, and no decision follows it" {
  with_server(() => {
    (ann, rae, _, app) = set_up_maps()
    (withdrawn, rejected) = simulate(() => (withdraw(ann, app), decide(rae, app, "rejected")))
    report = rae.get("/reviews/{app}")
    status = report.text_at("status")
    if withdrawn.end is :status(200) { expect status == "withdrawn" }
    if rejected.end is :status(200) { expect status == "rejected" }
    expect (report.json_at("ruling") != "null") == (status == "rejected")
  })
}

test "the queue leaves out a withdrawn app unless it's asked for, even after a restart" {
  with_server(() => {
    (ann, rae, ids) = set_up_versions()
    expect withdraw(ann, ids[3]).text_at("status") == "withdrawn"
    for _ in 0..2 {
      expect column(ann.get("/submissions"), "status")
        == ["waiting", "waiting", "withdrawn", "waiting", "waiting"]
      expect column(rae.get("/reviews"), "version") == ["5", "4", "2", "1"]
      expect column(rae.get("/reviews?status=waiting"), "version") == ["5", "4", "2", "1"]
      expect column(rae.get("/reviews?status=withdrawn"), "version") == ["3"]
      power_loss()
      start([])
    }
  })
}

test "the queue has full pages, and keeps its place as apps are withdrawn" {
  with_server(() => {
    (ann, rae, ids) = set_up_versions()
    page = rae.get("/reviews?limit=2")
    expect column(page, "version") == ["5", "4"]
    for version in [4, 3] { expect withdraw(ann, ids[version]).status() == 200 }
    next = rae.get("/reviews?limit=2&from={page.text_at("next")}")
    expect column(next, "version") == ["2", "1"] and is_last(next)
    expect column(rae.get("/reviews?limit=2"), "version") == ["5", "2"]

    expect withdraw(ann, ids[1]).status() == 200 and is_last(rae.get("/reviews?limit=2"))
    withdrawn = rae.get("/reviews?status=withdrawn&limit=2")
    expect column(withdrawn, "version") == ["4", "3"]
    for version in [5, 2] { expect withdraw(ann, ids[version]).status() == 200 }
    rest = rae.get("/reviews?status=withdrawn&limit=2&from={withdrawn.text_at("next")}")
    expect column(rest, "version") == ["2", "1"] and is_last(rest)
  })
}

fn main_then_plain_save() -> u8 {
  exit_code = main()
  io.make_folders("data/more") catch _ { return 1 }
  io.save("data/more/copy", "hello") catch _ { return 1 }
  exit_code
}

// The store makes its own files private whatever `main` does, so test/private_files.py can't tell.
test "even a file that the server saves outside the store is private" {
  scenarios.run(main_then_plain_save, () => {
    send_sigterm()
    main_host().run_function(() => {
      expect file_details.metadata("data/more", follow: false)?.mode == 0o700
      expect file_details.metadata("data/more/copy", follow: false)?.mode == 0o600
    })
  })
}

// One developer with an app at each stage, and the staff who review it.
fn set_up_developer(name: Str) -> Customer {
  (developer, spare) = (sign_up(name), log_in(name))
  (reviewer, senior) = (hire("{name}-reviewer", :reviewer), hire("{name}-senior", :senior))
  app = submit_app(developer, "main={name}-main sdk/a={name}-sdk")
  _ = upload_app(developer, "{name}.js={name}-draft")
  _ = add_component(senior, "spy={name}-main", "banned")
  expect catalog_folder(senior, app, "sdk/").status() == 201
  expect download(reviewer, app, "main").status() == 200
  expect decide(reviewer, app, "rejected", reason: "{name}-reason").status() == 200
  accepted = submit_app(developer, "main={name}-mended util={name}-util")
  expect decide(reviewer, accepted, "accepted", ["main", "util"]).status() == 200
  expect withdraw(developer, submit_app(developer, "main={name}-wrong")).status() == 200

  // These leave a folder to catalog, an app to withdraw and a file to upload, so that a replay can
  // save something.
  _ = submit_app(developer, "sdk/a={name}-newer-sdk")
  discarded = upload_app(developer, "sdk/a={name}-missing")
  expect discard(developer, discarded).status() == 204
  _ = start_draft(developer, "sdk/a={name}-missing")
  Customer {
    people: [developer],
    staff: [log_in("admin"), senior, reviewer],
    staff_only: ["/reviews/*", "/components/*", "/members/*"],
    refused: [
      (reviewer, "POST PUT /reviews/* /components/* /members/* except /reviews/:id/decision"),
      (senior, "PUT /members/*"),
    ],
    leavers: [(spare, spare.new_request("POST", "/logout", ""))],
  }
}

test "each route keeps developers apart, and to their role" {
  set_time_limit(5m)
  access_test.run(with_server, set_up_developer)
}

test "no sequence of requests breaks a rule" (seed: request_search.Seed) {
  set_time_limit(120s)
  request_search.run(with_server, seed, set_up_developer)
}

// Bo has the bytes that each secret is about, and tries them on each of a developer's routes.
// two_worlds compares these replies, and then those of calls that it makes up.
fn probe(bo: TestClient, draft: Str, submitted: Str) {
  _ = bo.get("/submissions/{submitted}")
  _ = catalog_folder(bo, submitted, "")
  _ = decide(bo, submitted, "waiting")
  _ = missing(bo, draft)
  _ = submit(bo, draft)
  _ = discard(bo, draft)
  _ = bo.get("/submissions/{submit_app(bo, "sdk/a=1 sdk/b=2")}")
  _ = discard(bo, upload_app(bo, "c=3 d=4"))
  _ = missing(bo, start_draft(bo, "c=3 d=4"))
  _ = bo.get("/submissions?limit=1")
  _ = withdraw(bo, submitted)
}

test "a developer can't tell what another has drafted, uploaded, submitted, discarded or withdrawn" {
  set_time_limit(5m)
  two_worlds.run(with_server, worlds => {
    (ann, bo) = (sign_up("ann"), sign_up("bo"))
    (discarded, withdrawn) = (upload_app(ann, "d=4"), submit_app(ann, "e=5"))
    (draft, submitted) = (start_draft(bo, "a=1 c=3 d=4"), submit_app(bo, "b=2"))
    _ = worlds.secretly(owner: ann, outsiders: [bo, anonymous()], () => {
      _ = submit_app(ann, "sdk/a=1 sdk/b=2")
      _ = upload_app(ann, "c=3")
      expect discard(ann, discarded).status() == 204
      expect withdraw(ann, withdrawn).status() == 200
      post_manifest(ann, "e=5")
    })

    probe(bo, draft, submitted)
  })
}

test "a developer can't tell what's been catalogued, approved or banned" {
  set_time_limit(5m)
  verdict = each("approved", "banned")
  two_worlds.run(with_server, worlds => {
    (bo, sam) = (sign_up("bo"), hire("sam", :senior))
    (draft, submitted) = (start_draft(bo, "a=1 c=3 d=4"), submit_app(bo, "b=2"))
    _ = worlds.secretly(owner: sam, outsiders: [bo, anonymous()], () => {
      _ = add_component(sam, "a=1 b=2", verdict)
      set_verdict(sam, catalog_folder(sam, submitted, "").text_at("id"), verdict)
    })

    probe(bo, draft, submitted)
  })
}

// This leaves out `probe`, since two_worlds tries every three of a scene's words on one route.
test "a developer can't tell what's been decided on another's app" {
  set_time_limit(5m)
  two_worlds.run(with_server, worlds => {
    (bo, admin) = (sign_up("bo"), log_in("admin"))
    app = submit_app(sign_up("ann"), "b=2")
    _ = submit_app(bo, "b=2")
    _ = worlds.secretly(owner: admin, outsiders: [bo], () => decide(admin, app, "accepted", ["b"]))
    _ = discard(bo, app)
    _ = catalog_folder(bo, app, "")
  })
}

test "a developer can't tell who accepted their app, or which files were signed" {
  set_time_limit(5m)
  two_worlds.run(with_server, worlds => {
    (bo, rae, sam) = (sign_up("bo"), hire("rae", :reviewer), hire("sam", :senior))
    _ = add_component(sam, "b=2", "approved")
    app = submit_app(bo, "b=2")
    _ = worlds.secretly_either(
      owner: rae,
      outsiders: [bo, anonymous()],
      () => decide(rae, app, "accepted", ["b"]),
      () => decide(sam, app, "accepted"),
    )
  })
}

test "the health check needs no token" {
  with_server(() => {
    reply = anonymous().get("/healthz")
    expect reply.status() == 200 and reply.body == "ok"
  })
}
