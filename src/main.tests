// The tests here and in scenes/ run the real server on a simulated network, disk and clock. scenes/
// has a file for each subject, and their helpers are in steps, readings and set_ups.
import file_details
import io
import json
import server/access_test { Customer }
import server/request_search
import server/scenarios {
  Reply, TestClient, anonymous, kill, main_host, power_loss, send_sigterm, start, wait,
}
import server/two_worlds
import ./components { Verdict }
import ./locating { Tally }
import ./reports { Report }
import ./samples { files_of }
import ./statuses { Status }
import ./scenes/readings {
  app_ids_in, apps_in, column, counts, findings, is_last, is_refused, missing, one_identical,
  remaining, signed, status_of, two_identical,
}
import ./scenes/set_ups { own_files, set_up_maps, set_up_versions, version_1 }
import ./scenes/steps {
  add_component, at_once, catalog_folder, decide, discard, download, hire, id_of, join, log_in,
  post_component, post_manifest, put_decision, race, set_role, set_verdict, sign_up, start_draft,
  submit, submit_app, upload, upload_app, withdraw,
}

with scenarios

pub fn with_server(scene: fn()) {
  scenarios.run(main, settings: ["ADMIN_NAME=admin", "ADMIN_PASSWORD=admin password"], scene)
}

fn serve_with_small_quotas() -> u8 {
  files = attachments.Options { ..storage.files, max_bytes_per_owner: 10, max_files_per_owner: 3 }
  serve(saved_state.Options { ..storage, files }) catch _ { return 1 }
  0
}

// Each developer may store 10 bytes in 3 files.
pub fn with_small_quotas(scene: fn()) { scenarios.run(serve_with_small_quotas, scene) }

test "a reviewer lists submitted apps and downloads their files, but sees no drafts" {
  with_server(() => {
    (ann, rae) = (sign_up("ann"), hire("rae", :reviewer))
    (first, draft) = (submit_app(ann, "lib/a.js=one"), upload_app(ann, "lib/a.js=one"))
    wait(1s)
    second = submit_app(ann, "b.js=two")
    listed = rae.get("/reviews")
    expect listed.int_at("items.size") == 2
    expect listed.text_at("items.0.id") == second and listed.text_at("items.1.id") == first

    expect download(rae, first, "lib/a.js").body == "one"
    expect download(rae, first, "b.js").status() == 404
    expect download(rae, draft, "lib/a.js").status() == 404
    expect download(ann, first, "lib/a.js").status() == 403
  })
}

test "a senior reviewer catalogs a component and gives it a verdict, which a reviewer only reads" {
  with_server(() => {
    (ann, rae, sam) = (sign_up("ann"), hire("rae", :reviewer), hire("sam", :senior))
    added = post_component(sam, "a=1 lib/b=2")
    id = added.text_at("id")
    expect added.status() == 201 and added.text_at("verdict") == "pending"
    expect set_verdict(sam, id, "approved").status() == 200
    expect set_verdict(sam, id, "fine").status() == 400
    expect set_verdict(sam, "nothing", "approved").status() == 404

    for by in [ann, rae] {
      expect post_component(by, "c=3").status() == 403
      expect set_verdict(by, id, "pending").status() == 403
    }

    expect ann.get("/components").status() == 403
    expect rae.get("/components").text_at("items.0.verdict") == "approved"
    expect rae.get("/components/{id}").text_at("component.ruling.reason") == "we read it"
  })
}

test "the same files are catalogued once, even if they're sent together in another order" {
  with_server(() => {
    sam = hire("sam", :senior)
    listings = ["a=1 b=2", "b=2 a=1"]
    statuses = at_once(2, at => post_component(sam, listings[at]).status())
    expect statuses.sorted() == [201, 409]
  })
}

test "a folder of a submitted app is catalogued by its relative paths" {
  with_server(() => {
    sam = hire("sam", :senior)
    app = submit_app(sign_up("ann"), "main=0 sdk/a=1 sdk/lib/b=2 sdk2/c=3")
    id = catalog_folder(sam, app, "sdk/").text_at("id")
    expect sam.get("/components/{id}").json_at("files") == json.encode(files_of("a=1 lib/b=2"))
    for folder in ["sdk", "other/"] { expect catalog_folder(sam, app, folder).status() == 400 }
  })
}

test "a report says what was recognized, what's banned and what's left" {
  with_server(() => {
    (ann, rae, sam) = (sign_up("ann"), hire("rae", :reviewer), hire("sam", :senior))
    sdk = add_component(sam, "a=1 lib/b=2", "approved")
    spy = add_component(sam, "spy.js=3", "banned")
    app = submit_app(ann, "main=0 x/a=1 x/lib/b=2 y/a=1 y/lib/b=9 y/new=8 logo.png=3")
    expect counts(rae, app) == (2, 1, 4)

    report = rae.get("/reviews/{app}")
    expect report.json_at("needs_review") == `["main","y/a","y/lib/b","y/new"]`
    expect report.json_at("banned")
      == `[{"path":"logo.png","component_id":"` + spy + `","catalogued_as":"spy.js"}]`
    expect report.int_at("components.size") == 2 and report.text_at("components.0.kind") == "whole"
    expect report.text_at("components.1.folder") == "y/"
    expect report.json_at("components.1.files")
      == `{"identical":1,"changed":1,"missing":0,"extra":1}`
    expect rae.get("/reviews/{app}/components/{sdk}?folder=y/").body
      == `{"identical":["a"],"changed":["lib/b"],"missing":[],"extra":["new"]}`

    // A developer who saw this could try changes until a ban no longer matched.
    expect ann.get("/reviews/{app}").status() == 403
  })
}

test "an app that was submitted earlier follows each change of verdict" {
  with_server(() => {
    sam = hire("sam", :senior)
    app = submit_app(sign_up("ann"), "main=0 x/a=1 x/b=2")
    expect counts(sam, app) == (0, 0, 3)
    id = catalog_folder(sam, app, "x/").text_at("id")
    for (verdict, expected) in [
      ("approved", (2, 0, 1)),
      ("banned", (0, 2, 1)),
      ("pending", (0, 0, 3)),
    ] {
      expect set_verdict(sam, id, verdict).status() == 200 and counts(sam, app) == expected
    }
  })
}

test "a ban lists every submitted app that has any of the component, however it's hidden" {
  with_server(() => {
    (ann, bo, sam) = (sign_up("ann"), sign_up("bo"), hire("sam", :senior))
    id = add_component(sam, "a=1 lib/b=2", "approved")
    whole = submit_app(ann, "x/a=1 x/lib/b=2")
    altered = submit_app(bo, "y/a=1 y/lib/b=9")
    renamed = submit_app(bo, "logo.png=2 art/icon.png=2")
    _ = submit_app(ann, "x/a=8 x/lib/b=9")
    draft = upload_app(ann, "x/a=1")

    listed = [(whole, 2), (altered, 1), (renamed, 2)]
    expect apps_in(set_verdict(sam, id, "banned")) == listed
    for (app, matching) in listed { expect counts(sam, app).1 == matching }

    expect submit(ann, draft).status() == 200
    expect apps_in(sam.get("/components/{id}/apps")) == listed[..] + [(draft, 1)]
    expect ann.get("/components/{id}/apps").status() == 403
  })
}

test "a ban's list comes whole by default, or in pages of the size that's asked for" {
  with_server(() => {
    (ann, sam) = (sign_up("ann"), hire("sam", :senior))
    id = post_component(sam, "spy=1").text_at("id")
    apps = List.filled_by(3, _ => submit_app(ann, "a=1"))
    _ = upload_app(ann, "a=1")
    _ = submit_app(ann, "a=2")
    ban = set_verdict(sam, id, "banned")
    expect app_ids_in(ban) == apps and ban.int_at("total") == 3 and is_last(ban)

    list = "/components/{id}/apps"
    first = sam.get("{list}?limit=2")
    expect app_ids_in(first) == apps[..2] and first.int_at("total") == 3
    second = sam.get("{list}?limit=2&from={first.text_at("next")}")
    expect app_ids_in(second) == apps[2..] and second.int_at("total") == 3 and is_last(second)
    for query in ["", "?limit=3", "?limit=10000"] {
      whole = sam.get("{list}{query}")
      expect app_ids_in(whole) == apps and is_last(whole)
    }

    for limit in ["0", "10001", "-1", "1.5", "all"] {
      expect sam.get("{list}?limit={limit}").status() == 400
    }

    for verdict in ["approved", "pending"] {
      reply = set_verdict(sam, id, verdict)
      expect reply.body == `{"component":` + reply.json_at("component") + "}"
    }
  })
}

test "an older draft that's submitted between pages is counted, and makes no app repeat" {
  with_server(() => {
    (ann, sam) = (sign_up("ann"), hire("sam", :senior))
    (id, draft) = (add_component(sam, "spy=1", "banned"), upload_app(ann, "a=1"))
    apps = List.filled_by(3, _ => submit_app(ann, "a=1"))
    _ = submit_app(ann, "a=2")
    first = sam.get("/components/{id}/apps?limit=2")
    expect submit(ann, draft).status() == 200
    second = sam.get("/components/{id}/apps?limit=2&from={first.text_at("next")}")
    expect app_ids_in(second) == apps[2..] and second.int_at("total") == 4 and is_last(second)
  })
}

test "a `from` that no page gave gets the first page, as on the other lists" {
  with_server(() => {
    (ann, sam) = (sign_up("ann"), hire("sam", :senior))
    id = add_component(sam, "spy=1", "banned")
    for _ in 0..3 { _ = submit_app(ann, "a=1") }
    for list in ["/reviews?limit=2", "/components/{id}/apps?limit=2"] {
      first = sam.get(list)
      for from in ["", "zzz", "%F0%9F%98%80", first.text_at("next") + "!"] {
        expect sam.get("{list}&from={from}").body == first.body
      }
    }
  })
}

type Turn = Int where 0 <= it <= 3
type SmallLimit = Int where 1 <= it <= 3

// A draft, which is submitted or discarded once `turn` pages have been read.
data Planned { has_component: Bool, is_discarded: Bool, turn: Turn }

test "the pages have each app once, whatever is submitted or discarded between them" (
  plans: [Planned; 6],
  limit: SmallLimit,
) {
  set_time_limit(120s)
  with_server(() => {
    (ann, admin) = (sign_up("ann"), log_in("admin"))
    list = "/components/{post_component(admin, "spy=1").text_at("id")}/apps?limit={limit}"
    var matching = List<Text>(), drafts = List<Text>()
    for plan in plans {
      drafts.push(upload_app(ann, if plan.has_component { "a=1" } else { "a=2" }))
      matching.push(submit_app(ann, "a=1"))
    }

    var at_first = List<Text>(), seen = List<Text>(), from = "", turn = 0
    loop {
      for at, plan in plans {
        if plan.turn != turn { continue }
        if plan.is_discarded {
          expect discard(ann, drafts[at]).status() == 204
        } else {
          expect submit(ann, drafts[at]).status() == 200
          if plan.has_component { matching.push(drafts[at]) }
        }
      }

      if turn == 0 { at_first = matching }
      page = admin.get("{list}&from={from}")
      ids = app_ids_in(page)
      expect ids.size <= limit and page.int_at("total") == matching.size
      for id in ids {
        expect matching.has(id) and not seen.has(id)
        seen.push(id)
      }

      if is_last(page) { break }
      expect ids.size == limit
      from = page.text_at("next")
      turn += 1
    }

    expect at_first.all(id => seen.has(id)) and seen.is_sorted()
  })
}

test "an app that's submitted during a ban is caught either way" {
  with_server(() => {
    (ann, sam) = (sign_up("ann"), hire("sam", :senior))
    (id, app) = (add_component(sam, "a=1", "approved"), upload_app(ann, "x/a=1"))
    (ban, submitted) = race(() => set_verdict(sam, id, "banned"), () => submit(ann, app))
    expect ban.status() == 200 and submitted.status() == 200
    expect counts(sam, app) == (0, 1, 0)
    expect apps_in(sam.get("/components/{id}/apps")) == [(app, 1)]
  })
}

test "a ban that's repeated after an approval gets its first reply, and isn't done again" {
  with_server(() => {
    sam = hire("sam", :senior)
    id = post_component(sam, "a=1").text_at("id")
    retrying = sam.with_header("idempotency-key", "ban")
    first = set_verdict(retrying, id, "banned")
    expect set_verdict(sam, id, "approved").status() == 200
    expect set_verdict(retrying, id, "banned").body == first.body
    expect sam.get("/components/{id}").text_at("component.verdict") == "approved"
  })
}

test "each of several verdicts that are given at once is answered with its own" {
  with_server(() => {
    sam = hire("sam", :senior)
    id = post_component(sam, "a=1").text_at("id")
    verdicts = ["banned", "approved", "pending", "banned", "pending", "approved"]
    replies = at_once(verdicts.size, at => set_verdict(sam, id, verdicts[at]))
    for at, reply in replies {
      expect reply.text_at("component.verdict") == verdicts[at]
      expect reply.contains(`"apps"`) == (verdicts[at] == "banned")
    }
  })
}

test "the download has the files that need review, and no others" {
  with_server(() => {
    (ann, rae, sam) = (sign_up("ann"), hire("rae", :reviewer), hire("sam", :senior))
    _ = add_component(sam, "a=1 b=2", "approved")
    _ = add_component(sam, "spy=3", "banned")
    app = submit_app(ann, "main=hello x/a=1 x/b=2 y/a=1 empty= logo.png=3")
    expect remaining(rae, app) == "main=hello y/a=1 empty="
    expect ann.get("/reviews/{app}/remaining").status() == 403

    all_cleared = submit_app(ann, "a=1 b=2")
    expect remaining(rae, all_cleared) == ""
  })
}

test "an empty file is never banned and flags no app, but still counts in a comparison" {
  with_server(() => {
    (ann, sam) = (sign_up("ann"), hire("sam", :senior))
    tracker = add_component(sam, "track.py=spy() py.typed=", "pending")
    maps = add_component(sam, "map.py=draw() py.typed=", "approved")

    // This app only shares empty files with the banned component.
    notes = submit_app(ann, "main.py=start() util/py.typed= geo/map.py=draw() geo/py.typed=")
    expect apps_in(set_verdict(sam, tracker, "banned")) == []
    expect counts(sam, notes) == (2, 0, 2)
    expect remaining(sam, notes) == "main.py=start() util/py.typed="
    expect findings(sam, notes) == [(maps, "whole", "geo/", two_identical)]

    // Even in a whole copy of it, the empty file isn't banned.
    whole = submit_app(ann, "t/track.py=spy() t/py.typed=")
    expect counts(sam, whole) == (0, 1, 1)
    expect sam.get("/reviews/{whole}").text_at("banned.0.path") == "t/track.py"
    expect findings(sam, whole) == [(tracker, "whole", "t/", two_identical)]
    expect apps_in(sam.get("/components/{tracker}/apps")) == [(whole, 1)]

    // Its other file is still banned under any name.
    renamed = submit_app(ann, "logo.png=spy() blank=")
    expect counts(sam, renamed) == (0, 1, 1) and findings(sam, renamed) == []
    expect apps_in(sam.get("/components/{tracker}/apps")) == [(whole, 1), (renamed, 1)]

    // An empty file that's extra or missing keeps a copy from being cleared.
    altered = submit_app(ann, "geo/map.py=draw() geo/py.typed= geo/.keep=")
    expect counts(sam, altered) == (0, 0, 3)
    expect findings(sam, altered)
      == [(maps, "altered", "geo/", Tally { ..two_identical, extra: 1 })]
    partial = submit_app(ann, "geo/map.py=draw()")
    expect counts(sam, partial) == (0, 0, 1)
    expect findings(sam, partial)
      == [(maps, "partial", "geo/", Tally { ..one_identical, missing: 1 })]

    // A component of only empty files can't be banned, and is only found whole.
    marker = add_component(sam, "__init__.py=", "approved")
    refused = set_verdict(sam, marker, "banned")
    expect is_refused(refused, 409, "nothing_to_ban")
    expect sam.get("/components/{marker}").text_at("component.verdict") == "approved"
    marked = submit_app(ann, "a/__init__.py= b/__init__.py= b/x.py=x")
    expect counts(sam, marked) == (1, 0, 2)
    expect findings(sam, marked) == [(marker, "whole", "a/", one_identical)]

    // A file of one newline isn't empty.
    line = add_component(sam, "line.txt=\n", "pending")
    blank_line = submit_app(ann, "notes.md=\n")
    expect apps_in(set_verdict(sam, line, "banned")) == [(blank_line, 1)]
    expect counts(sam, blank_line) == (0, 1, 0)
  })
}

test "a stock license is banned with its component, unless just the offending file is" {
  with_server(() => {
    (ann, sam) = (sign_up("ann"), hire("sam", :senior))
    _ = add_component(sam, "map.py=draw() LICENSE=stock", "approved")
    tracker = add_component(sam, "track.py=spy() LICENSE=stock", "pending")
    unrelated = submit_app(ann, "geo/map.py=draw() geo/LICENSE=stock")
    tracking = submit_app(ann, "t/track.py=spy() t/LICENSE=stock")
    expect apps_in(set_verdict(sam, tracker, "banned")) == [(unrelated, 1), (tracking, 2)]
    expect counts(sam, unrelated) == (1, 1, 0)

    offending = add_component(sam, "track.py=spy()", "pending")
    expect apps_in(set_verdict(sam, offending, "banned")) == [(tracking, 1)]
    expect set_verdict(sam, tracker, "pending").status() == 200
    expect counts(sam, unrelated) == (2, 0, 0) and counts(sam, tracking) == (0, 1, 1)
  })
}

test "a copy with every file changed isn't on a ban's list, and all of it needs review" {
  with_server(() => {
    sam = hire("sam", :senior)
    id = add_component(sam, "a=1 b=2", "approved")
    app = submit_app(sign_up("ann"), "sdk/a=1; sdk/b=2;")
    expect apps_in(set_verdict(sam, id, "banned")) == []
    expect remaining(sam, app) == "sdk/a=1; sdk/b=2;" and findings(sam, app) == []
  })
}

test "withdrawing an approval leaves another entry's, which only a ban overrides" {
  with_server(() => {
    sam = hire("sam", :senior)
    _ = add_component(sam, "index=0 sdk/a=1", "approved")
    sdk = add_component(sam, "a=1", "approved")
    app = submit_app(sign_up("ann"), "vendor/index=0 vendor/sdk/a=1 alone/a=1")
    expect set_verdict(sam, sdk, "pending").status() == 200
    expect counts(sam, app) == (2, 0, 1) and remaining(sam, app) == "alone/a=1"
    expect set_verdict(sam, sdk, "banned").status() == 200 and counts(sam, app) == (1, 2, 0)
  })
}

test "a component whose files are all empty can't be banned, and trying changes nothing" {
  (listing, verdict) = (each("__init__.py=", "a= lib/b="), each("approved", "pending"))
  with_server(() => {
    sam = hire("sam", :senior)
    id = add_component(sam, listing, verdict)
    before = sam.get("/components/{id}").body
    wait(1s)  // so that a new ruling would show
    reply = set_verdict(sam, id, "banned")
    expect is_refused(reply, 409, "nothing_to_ban")
    expect sam.get("/components/{id}").body == before
  })
}

const version_2 = "main.js=newer util.js=util sdk/a.js=a sdk/b.js=b"

test "a developer is told the latest decision and its reason, but not who made it" {
  with_server(() => {
    (ann, rae, _, app) = set_up_maps()
    rae_id = id_of("rae")
    decided = decide(rae, app, "rejected", reason: "Crashes at start")
    expect decided.status() == 200 and decided.text_at("ruling.by") == rae_id
    expect decided.text_at("ruling.reason") == "Crashes at start"
    expect rae.get("/reviews/{app}").json_at("ruling") == decided.json_at("ruling")

    (own, list) = (ann.get("/submissions/{app}"), ann.get("/submissions"))
    expect own.text_at("submission.status") == "rejected"
    expect own.text_at("reason") == "Crashes at start"
    for summary in [own.json_at("submission"), list.json_at("items.0")] {
      expect summary == decided.json_at("submission")
    }

    expect not own.contains(rae_id) and not list.contains(rae_id)

    expect decide(rae, app, "waiting").text_at("submission.status") == "waiting"
    expect ann.get("/submissions/{app}").text_at("reason") == ""
    expect rae.get("/reviews/{app}").text_at("ruling.by") == rae_id
  })
}

test "nobody decides on a draft, an unknown app or their own, whatever they send" {
  with_server(() => {
    (ann, rae, _, app) = set_up_maps()
    admin = log_in("admin")
    (draft, admins, raes) =
      (upload_app(ann, "a=1"), submit_app(admin, "a=1"), submit_app(rae, "a=1"))
    for status in ["accepted", "rejected", "waiting", "draft"] {
      expect decide(ann, app, status).status() == 403
      expect decide(ann, raes, status).status() == 403
      expect is_refused(decide(admin, admins, status), 403, "own_app")
      expect is_refused(decide(rae, raes, status), 403, "own_app")
      for id in [draft[..], "unknown"] { expect decide(rae, id, status).status() == 404 }
    }

    for id in [app, admins, raes] { expect rae.get("/reviews/{id}").json_at("ruling") == "null" }
  })
}

test "a decision needs a known status, and its reason has at most 2,000 characters" {
  with_server(() => {
    (_, rae, _, app) = set_up_maps()
    for status in ["draft", "approved", ""] { expect decide(rae, app, status).status() == 400 }
    expect put_decision(rae, app, "\{}").status() == 400
    for (length, status, then) in [(2_001, 400, "waiting"), (2_000, 200, "rejected")] {
      reply = decide(rae, app, "rejected", reason: "é".repeat(length))
      expect reply.status() == status and status_of(rae, app) == then
    }
  })
}

test "a decision with another status is told just the three that it may have" {
  with_server(() => {
    (_, rae, _, app) = set_up_maps()
    for status in [`"approved"`, `"draft"`, `"withdrawn"`, "3"] {
      refused = put_decision(rae, app, `{"status":` + status + "}")
      expect refused.status() == 400 and refused.text_at("field") == "status"
      expect status_of(rae, app) == "waiting"
      message = refused.text_at("message")
      expect not message.contains("draft") and not message.contains("withdrawn")
      if status != "3" {
        expect ["accepted", "rejected", "waiting"].all(word => message.contains(word))
      }
    }
  })
}

test "the queue of one status has full pages, and keeps its place as apps are decided" {
  with_server(() => {
    (ann, rae, _, first) = set_up_maps()
    [second, third, fourth, fifth] = List.filled_by(4, _ => submit_app(ann, version_1)) else {
      panic("there are four")
    }

    expect decide(rae, third, "rejected").status() == 200
    page = rae.get("/reviews?status=waiting&limit=2")
    expect column(page, "id") == [fifth, fourth]
    for app in column(page, "id") { expect decide(rae, app, "rejected").status() == 200 }
    next = rae.get("/reviews?status=waiting&limit=2&from={page.text_at("next")}")
    expect column(next, "id") == [second, first] and is_last(next)

    expect decide(rae, third, "waiting").status() == 200
    expect column(rae.get("/reviews?status=waiting"), "id") == [third, second, first]
    rejected = rae.get("/reviews?status=rejected&limit=2")
    expect column(rejected, "id") == [fifth, fourth] and is_last(rejected)
    expect column(rae.get("/reviews"), "id") == [fifth, fourth, third, second, first]
  })
}

test "the queue refuses any other status" {
  with_server(() => {
    rae = hire("rae", :reviewer)
    for status in ["draft", "", "Waiting", "approved", "waiting,rejected"] {
      expect rae.get("/reviews?status={status}").status() == 400
    }
  })
}

test "each input of a few words is refused with a message that names just those that it takes" {
  words =
    Status.all.map(it => it.name) + Verdict.all.map(it => it.name) + Role.all.map(it => it.name)
  input = each("decision", "queue", "verdict", "role")
  with_server(() => {
    (_, rae, sdk, app) = set_up_maps()
    admin = log_in("admin")
    (_, member) = join("bo")
    replies = Map.of(
      words + ["nonsense"],
      word => (
        word,
        match input {
          "decision" => decide(rae, app, word)
          "queue" => rae.get("/reviews?status={word}")
          "verdict" => set_verdict(admin, sdk, word)
          else => set_role(admin, member, word)
        },
      ),
    )

    taken = words.filter(word => replies[word].status() != 400)
    for _, reply in replies {
      if reply.status() != 400 { continue }
      named = words.filter(word => reply.text_at("message").contains(word))
      expect named == taken or (input == "queue" and named.is_empty())  // A query may name none.
    }
  })
}

test "an app is accepted once every file that needs review is signed" {
  with_server(() => {
    (ann, rae, _, app) = set_up_maps()
    refused = decide(rae, app, "accepted", ["main.js"])
    expect is_refused(refused, 409, "files_unreviewed", field: "files.util.js")
    expect status_of(rae, app) == "waiting" and counts(rae, app) == (2, 0, 2)
    expect rae.get("/reviews/{app}").json_at("ruling") == "null"

    expect decide(rae, app, "accepted", own_files).text_at("submission.status") == "accepted"
    expect counts(rae, app) == (4, 0, 0) and remaining(rae, app) == ""
    expect signed(rae, app) == [("main.js", app), ("util.js", app)]
    expect column(rae.get("/reviews?status=accepted"), "id") == [app]
    expect column(rae.get("/reviews"), "id") == [app]
      and column(rae.get("/reviews?status=waiting"), "id") == []
    expect ann.get("/submissions/{app}").text_at("submission.status") == "accepted"
  })
}

test "the next version shows only what's new, if it's the same developer's same app" {
  with_server(() => {
    (ann, rae, _, first) = set_up_maps()
    expect decide(rae, first, "accepted", own_files).status() == 200
    second = submit_app(ann, version_2)
    expect status_of(rae, second) == "waiting" and counts(rae, second) == (3, 0, 1)
    expect remaining(rae, second) == "main.js=newer" and signed(rae, second) == [("util.js", first)]

    for other in [
      submit_app(sign_up("bo"), version_2),
      submit_app(ann, version_2, app: "Maps"),
      submit_app(ann, version_2.replace("util.js", "lib/util.js")),
    ] {
      expect counts(rae, other) == (2, 0, 2)
    }
  })
}

test "accepting an app doesn't sign what a component had cleared" {
  with_server(() => {
    (ann, rae, sdk, first) = set_up_maps()
    expect decide(rae, first, "accepted", own_files).status() == 200
    app = submit_app(ann, "{version_1} sdk/extra.js=extra")
    expect findings(rae, app) == [(sdk, "altered", "sdk/", Tally { ..two_identical, extra: 1 })]
    expect counts(rae, app) == (2, 0, 3)
    expect remaining(rae, app) == "sdk/a.js=a sdk/b.js=b sdk/extra.js=extra"
  })
}

test "a cleared file may be signed too, and a repeat counts once" {
  with_server(() => {
    (_, rae, sdk, app) = set_up_maps()
    expect decide(rae, app, "accepted", own_files + own_files + ["sdk/a.js"]).status() == 200
    expect counts(rae, app) == (4, 0, 0)
      and signed(rae, app) == [("main.js", app), ("util.js", app)]
    expect set_verdict(log_in("admin"), sdk, "pending").status() == 200
    expect remaining(rae, app) == "sdk/b.js=b" and signed(rae, app).has(("sdk/a.js", app))
  })
}

test "a signature lasts only as long as the decision that listed it" {
  with_server(() => {
    (ann, rae, _, first) = set_up_maps()
    expect decide(rae, first, "accepted", own_files).status() == 200
    second = submit_app(ann, version_2)
    expect decide(rae, second, "accepted", ["main.js"]).status() == 200
    third = submit_app(ann, version_2)
    expect status_of(rae, third) == "waiting" and counts(rae, third) == (4, 0, 0)
    expect decide(rae, third, "accepted").status() == 200

    expect decide(rae, first, "rejected").status() == 200 and counts(rae, first) == (2, 0, 2)
    for app in [second, third] {
      expect status_of(rae, app) == "accepted" and counts(rae, app) == (3, 0, 1)
      expect remaining(rae, app) == "util.js=util"
    }

    refused = decide(rae, second, "accepted", ["util.js"])
    expect is_refused(refused, 409, "files_unreviewed", field: "files.main.js")
    expect decide(rae, second, "accepted", own_files).status() == 200
    expect counts(rae, third) == (4, 0, 0) and counts(rae, first) == (3, 0, 1)
  })
}

test "an accepted app's report follows the catalog, and a ban keeps it from being accepted again" {
  with_server(() => {
    (_, rae, sdk, app) = set_up_maps()
    admin = log_in("admin")
    expect decide(rae, app, "accepted", own_files).status() == 200
    expect set_verdict(admin, sdk, "pending").status() == 200
    expect status_of(rae, app) == "accepted" and counts(rae, app) == (2, 0, 2)
    expect remaining(rae, app) == "sdk/a.js=a sdk/b.js=b"

    ban = set_verdict(admin, post_component(admin, "spy.js=util").text_at("id"), "banned")
    expect app_ids_in(ban) == [app] and ban.text_at("apps.0.submission.status") == "accepted"
    expect counts(rae, app) == (1, 1, 2) and signed(rae, app) == [("main.js", app)]

    before = rae.get("/reviews/{app}").body
    wait(1s)  // so that a new ruling would show
    expect is_refused(decide(rae, app, "accepted"), 409, "has_banned_files")
    every_path = own_files + ["sdk/a.js", "sdk/b.js"]
    expect is_refused(decide(rae, app, "accepted", every_path), 409, "has_banned_files")
    expect rae.get("/reviews/{app}").body == before
  })
}

test "a decision lists only the app's own paths, and only if it accepts" {
  with_server(() => {
    (_, rae, _, app) = set_up_maps()
    for path in ["nope.js", "Main.js", "sdk/", "../main.js", ""] {
      refused = decide(rae, app, "accepted", own_files + [path])
      expect refused.status() == 400 and refused.text_at("field") == "reviewed[2]"
    }

    for status in ["rejected", "waiting"] {
      expect decide(rae, app, status, ["main.js"]).status() == 400
    }

    expect rae.get("/reviews/{app}").json_at("ruling") == "null"
    expect put_decision(rae, app, `{"status":"rejected","reviewed":[]}`).status() == 200
  })
}

type Version = Int where 0 <= it <= 2

type Step =
  | accept(Version, [Bool; 3])
  | reject(Version)
  | reopen(Version)
  | withdraw(Version)
  | give_verdict(Verdict)

const model_paths: List<Text> = ["a", "b", "sdk/c"]

// The rules on clearing, deciding and withdrawing, for one app whose versions each have
// `model_paths`. A file's contents are its path, with a ! if it's changed. The catalog has only the
// unchanged sdk/.
type Model {
  is_changed: [[Bool; 3]; 3],
  verdict: Verdict = :pending,
  statuses: [Status; 3] = [:waiting, :waiting, :waiting],
  listed: [[Bool; 3]; 3] = [[false; 3]; 3],
}

fn Model.listing(self, version: Int) -> Text {
  List
    .filled_by(3, at => {
      "{model_paths[at]}={model_paths[at]}{if @is_changed[version][at] { "!" } else { "" }}"
    })
    .join(" ")
}

type Fate = banned | approved | signed_in(Int) | unreviewed

fn Model.fate(self, version: Int, file: Int) -> Fate {
  if model_paths[file] == "sdk/c" and not @is_changed[version][file] {
    if @verdict is :banned { return :banned }
    if @verdict is :approved { return :approved }
  }

  for other in 0..3 {
    if @statuses[other] is :accepted
        and @listed[other][file]
        and @is_changed[other][file] == @is_changed[version][file] {
      return :signed_in(other)
    }
  }

  :unreviewed
}

fn Model.fates(self, version: Int) -> List<Fate> { List.filled_by(3, file => @fate(version, file)) }

// Returns the error's code if the decision is refused.
fn Model.decide(edit self, version: Int, status: Status, listed: [Bool; 3]) -> Text? {
  if @statuses[version] is :withdrawn { return "withdrawn" }
  var after = copy self
  after.statuses[version] = status
  after.listed[version] = listed
  if status is :accepted and after.fates(version).has(:banned) { return "has_banned_files" }
  if status is :accepted and after.fates(version).has(:unreviewed) { return "files_unreviewed" }
  self = after
  none
}

// Returns the error's code if the withdrawal is refused.
fn Model.withdraw(edit self, version: Int) -> Text? {
  if @statuses[version] is :accepted | :rejected { return "cannot_withdraw" }
  @statuses[version] = :withdrawn
  none
}

fn check_outcome(reply: Reply, refusal: Text?) {
  match refusal {
    some(code) => expect is_refused(reply, 409, code)
    none => expect reply.status() == 200
  }
}

fn Model.check_report(self, reviewer: TestClient, apps: [Text], version: Int) {
  reply = reviewer.get("/reviews/{apps[version]}")
  report = json.decode<Report>(reply.body)
  expect reply.text_at("status") == @statuses[version].name
  expect report.counts.cleared == @fates(version).count(fate => fate is :approved | :signed_in(_))
  for file, path in model_paths {
    fate = @fate(version, file)
    expect report.banned.any(it => it.path == path) == (fate is :banned)
    expect report.needs_review.has(path) == (fate is :unreviewed)
    expect report.signed.filter(it => it.path == path).map(it => it.submission_id)
      == if fate is :signed_in(other) { [apps[other]] } else { [] }
  }
}

test "decisions, withdrawals and reports agree with a plain model" (
  is_changed: [[Bool; 3]; 3],
  steps: [Step; 15],
) {
  set_time_limit(120s)
  with_server(() => {
    (ann, admin) = (sign_up("ann"), log_in("admin"))
    var model = Model { is_changed }
    sdk = post_component(admin, "c=sdk/c").text_at("id")
    apps = List.filled_by(3, version => submit_app(ann, model.listing(version)))
    for step in steps {
      (version, status, listed) = match step {
        :accept(at, is_listed) => (at, Status.accepted, is_listed)
        :reject(at) => (at, Status.rejected, [false; 3])
        :reopen(at) => (at, Status.waiting, [false; 3])
        :withdraw(which) => {
          check_outcome(withdraw(ann, apps[which]), model.withdraw(which))
          for at in 0..3 { model.check_report(admin, apps, at) }
          continue
        }
        :give_verdict(verdict) => {
          expect set_verdict(admin, sdk, verdict.name).status() == 200
          model.verdict = verdict
          for at in 0..3 { model.check_report(admin, apps, at) }
          continue
        }
      }

      reviewed = List.filled_by(3, at => at).filter(at => listed[at]).map(at => model_paths[at])
      reply = decide(admin, apps[version], status.name, reviewed)
      check_outcome(reply, model.decide(version, status, listed))
      for at in 0..3 { model.check_report(admin, apps, at) }
    }
  })
}

test "an acceptance during a ban is saved before it, or is refused" {
  with_server(() => {
    (_, rae, sdk, app) = set_up_maps()
    admin = log_in("admin")
    (acceptance, ban) =
      race(() => decide(rae, app, "accepted", own_files), () => set_verdict(admin, sdk, "banned"))

    // The ban's list is read after the ban is saved.
    expect status_of(rae, app) == ban.text_at("apps.0.submission.status")
    if status_of(rae, app) == "accepted" {
      expect acceptance.status() == 200
      expect acceptance.text_at("ruling.at") <= ban.text_at("component.ruling.at")
    } else {
      expect is_refused(acceptance, 409, "has_banned_files")
    }
  })
}

test "two versions can't both give up their signatures by relying on each other's" {
  with_server(() => {
    (ann, rae, _, first) = set_up_maps()
    apps = [first, submit_app(ann, version_1)]
    for app in apps {
      expect decide(rae, app, "accepted", own_files).status() == 200
    }

    statuses = at_once(2, at => decide(rae, apps[at], "accepted").status())
    expect statuses.sorted() == [200, 409]
    for app in apps { expect counts(rae, app) == (4, 0, 0) }
  })
}

test "an acceptance that's repeated after a ban gets its first reply, and isn't done again" {
  with_server(() => {
    (_, rae, sdk, app) = set_up_maps()
    retrying = rae.with_header("idempotency-key", "accept")
    first = decide(retrying, app, "accepted", own_files)
    expect first.status() == 200 and set_verdict(log_in("admin"), sdk, "banned").status() == 200
    expect decide(rae, app, "rejected").status() == 200
    expect decide(retrying, app, "accepted", own_files).body == first.body
    expect status_of(rae, app) == "rejected"
  })
}

test "whatever fails, an acceptance is kept with its signatures, or not at all" {
  with_server(() => {
    (_, rae, _, app) = set_up_maps()
    reply = simulate(() => decide(rae, app, "accepted", own_files))
    outcome = (status_of(rae, app), counts(rae, app))
    expect outcome == ("accepted", (4, 0, 0))
      or (outcome == ("waiting", (2, 0, 2)) and reply.end is not :status(200))
  })
}

test "an app is withdrawn for good, and its developer may submit a new one like it" {
  with_server(() => {
    (ann, rae, ids) = set_up_versions()
    waiting = ann.get("/submissions/{ids[3]}").json_at("submission")
    for _ in 0..2 {
      reply = withdraw(ann, ids[3])
      expect reply.status() == 200 and reply.body == waiting.replace("waiting", "withdrawn")
      wait(1s)  // so that a second withdrawal would be a change
    }

    expect is_refused(submit(ann, ids[3]), 409, "submitted")
    expect is_refused(discard(ann, ids[3]), 409, "submitted")
    again = submit_app(ann, "main.js=main", version: "3")
    expect again != ids[3] and column(rae.get("/reviews"), "id")[0] == again
    expect column(ann.get("/submissions"), "status")
      == ["waiting", "waiting", "withdrawn", "waiting", "waiting", "waiting"]
  })
}

test "nobody withdraws someone else's app, an unknown one or a draft" {
  with_server(() => {
    (ann, rae, ids) = set_up_versions()
    draft = upload_app(ann, "main.js=main")
    expect withdraw(ann, ids[3]).status() == 200
    for other in [sign_up("bo"), rae, log_in("admin")] {
      for id in [ids[1], ids[3], draft] { expect withdraw(other, id).status() == 404 }
    }

    expect withdraw(ann, "unknown").status() == 404
    expect is_refused(withdraw(ann, draft), 409, "cannot_withdraw")
    expect decide(rae, ids[1], "withdrawn").status() == 400
    expect column(ann.get("/submissions"), "status")
      == ["waiting", "waiting", "withdrawn", "waiting", "waiting", "draft"]

    expect withdraw(rae, submit_app(rae, "main.js=main")).text_at("status") == "withdrawn"
  })
}

test "a decided app can't be withdrawn until a reviewer sets it back to waiting" {
  with_server(() => {
    (ann, rae, _, app) = set_up_maps()
    for (status, reviewed) in [("accepted", own_files), ("rejected", [])] {
      expect decide(rae, app, status, reviewed).status() == 200
      before = rae.get("/reviews/{app}").body
      expect is_refused(withdraw(ann, app), 409, "cannot_withdraw")
      expect rae.get("/reviews/{app}").body == before
    }

    reopened = decide(rae, app, "waiting", reason: "Wrong build")
    expect withdraw(ann, app).text_at("status") == "withdrawn"
    expect ann.get("/submissions/{app}").text_at("reason") == "Wrong build"
    expect rae.get("/reviews/{app}").json_at("ruling") == reopened.json_at("ruling")
  })
}

test "withdrawing an app hides it from no ban, and its report and files can still be read" {
  with_server(() => {
    (ann, rae, sdk, app) = set_up_maps()
    expect withdraw(ann, app).status() == 200
    ban = set_verdict(log_in("admin"), sdk, "banned")
    expect apps_in(ban) == [(app, 2)] and ban.text_at("apps.0.submission.status") == "withdrawn"
    expect status_of(rae, app) == "withdrawn" and counts(rae, app) == (0, 2, 2)
    expect remaining(rae, app) == "main.js=main util.js=util"
  })
}

test "a decision on a withdrawn app is refused, after any 403 or 400 and before any other 409" {
  with_server(() => {
    (ann, rae, ids) = set_up_versions()
    (app, raes) = (ids[3], submit_app(rae, "main.js=main"))
    expect withdraw(ann, app).status() == 200 and withdraw(rae, raes).status() == 200
    expect decide(ann, app, "waiting").status() == 403
    expect is_refused(decide(rae, raes, "waiting"), 403, "own_app")
    expect decide(rae, app, "accepted", ["nope.js"]).status() == 400
    expect decide(rae, app, "withdrawn").status() == 400

    expect is_refused(decide(rae, app, "accepted", ["main.js"]), 409, "withdrawn")
    for status in ["accepted", "rejected", "waiting"] {
      expect is_refused(decide(rae, app, status), 409, "withdrawn")
    }

    _ = add_component(log_in("admin"), "spy=main", "banned")
    expect is_refused(decide(rae, app, "accepted"), 409, "withdrawn")
    report = rae.get("/reviews/{app}")
    expect report.text_at("status") == "withdrawn" and report.json_at("ruling") == "null"
  })
}

test "when an app is withdrawn and decided at once, just one of those happens" {
  (status, reviewed): (Text, List<Text>) = each(("accepted", own_files), ("rejected", []))
  with_server(() => {
    (ann, rae, _, app) = set_up_maps()
    replies = at_once(3, at => {
      if at == 0 { decide(rae, app, status, reviewed) } else { withdraw(ann, app) }
    })

    if replies[0].status() == 200 {
      expect replies[1..].all(reply => is_refused(reply, 409, "cannot_withdraw"))
      expect status_of(rae, app) == status
    } else {
      expect is_refused(replies[0], 409, "withdrawn")
      expect replies[1..].all(reply => reply.status() == 200)
      expect status_of(rae, app) == "withdrawn" and signed(rae, app) == []
      expect rae.get("/reviews/{app}").json_at("ruling") == "null"
    }
  })
}

test "whatever fails, a withdrawal that was acknowledged is kept, and no decision follows it" {
  with_server(() => {
    (ann, rae, _, app) = set_up_maps()
    (withdrawn, rejected) = simulate(() => (withdraw(ann, app), decide(rae, app, "rejected")))
    report = rae.get("/reviews/{app}")
    status = report.text_at("status")
    if withdrawn.end is :status(200) { expect status == "withdrawn" }
    if rejected.end is :status(200) { expect status == "rejected" }
    expect (report.json_at("ruling") != "null") == (status == "rejected")
  })
}

test "the queue leaves out a withdrawn app unless it's asked for, even after a restart" {
  with_server(() => {
    (ann, rae, ids) = set_up_versions()
    expect withdraw(ann, ids[3]).text_at("status") == "withdrawn"
    for _ in 0..2 {
      expect column(ann.get("/submissions"), "status")
        == ["waiting", "waiting", "withdrawn", "waiting", "waiting"]
      expect column(rae.get("/reviews"), "version") == ["5", "4", "2", "1"]
      expect column(rae.get("/reviews?status=waiting"), "version") == ["5", "4", "2", "1"]
      expect column(rae.get("/reviews?status=withdrawn"), "version") == ["3"]
      power_loss()
      start([])
    }
  })
}

test "the queue has full pages, and keeps its place as apps are withdrawn" {
  with_server(() => {
    (ann, rae, ids) = set_up_versions()
    page = rae.get("/reviews?limit=2")
    expect column(page, "version") == ["5", "4"]
    for version in [4, 3] { expect withdraw(ann, ids[version]).status() == 200 }
    next = rae.get("/reviews?limit=2&from={page.text_at("next")}")
    expect column(next, "version") == ["2", "1"] and is_last(next)
    expect column(rae.get("/reviews?limit=2"), "version") == ["5", "2"]

    expect withdraw(ann, ids[1]).status() == 200 and is_last(rae.get("/reviews?limit=2"))
    withdrawn = rae.get("/reviews?status=withdrawn&limit=2")
    expect column(withdrawn, "version") == ["4", "3"]
    for version in [5, 2] { expect withdraw(ann, ids[version]).status() == 200 }
    rest = rae.get("/reviews?status=withdrawn&limit=2&from={withdrawn.text_at("next")}")
    expect column(rest, "version") == ["2", "1"] and is_last(rest)
  })
}

test "apps, uploads and verdicts outlast a power failure" {
  with_server(() => {
    sam = hire("sam", :senior)
    _ = add_component(sam, "a=1", "approved")
    _ = add_component(sam, "spy=3", "banned")
    app = submit_app(sign_up("ann"), "main=hello x/a=1 logo.png=3")
    power_loss()
    start([])
    expect counts(sam, app) == (1, 1, 1)
    expect remaining(sam, app) == "main=hello"
  })
}

// Fills the disk, and then the part of the store's reserve that any change by staff may use.
fn fill_store(senior: TestClient) {
  main_host().edit_disk(disk => disk.free_bytes = 0)
  for file_count in [1_000, 100, 10, 1] {
    for version in 0..100 {
      if post_component(senior, listing_of(file_count, "v{version}")).status() == 507 { break }
    }
  }

  expect post_component(senior, "0=last").status() == 507
}

fn listing_of(file_count: Size, contents: Str) -> Text {
  List.filled_by(file_count, at => "{at}={contents}").join(" ")
}

test "a ban works when the store is full" {
  set_time_limit(120s)
  listing = listing_of(each(1, 20_000), "1")
  with_server(() => {
    (ann, sam) = (sign_up("ann"), hire("sam", :senior))
    (id, app) = (add_component(sam, listing, "approved"), submit_app(ann, "x/spy=1"))
    fill_store(sam)
    expect post_manifest(ann, "b=2").status() == 507

    ban = set_verdict(sam, id, "banned")
    expect ban.status() == 200 and apps_in(ban) == [(app, 1)]
    expect sam.get("/reviews/{app}").text_at("banned.0.path") == "x/spy"
  })
}

test "a ban with any reason works on a full disk, even once staff have used their reserve" {
  set_time_limit(120s)
  (is_filled_by_staff, has_key) = (each(false, true), each(false, true))
  with_server(() => {
    (ann, sam) = (sign_up("ann"), hire("sam", :senior))
    (id, app) = (add_component(sam, "spy=1", "approved"), submit_app(ann, "x/spy=1"))
    if is_filled_by_staff { fill_store(sam) }
    main_host().edit_disk(disk => disk.free_bytes = 0)
    for length in [2_000, 1_000, 500, 250, 100, 1] {
      expect set_verdict(sam, id, "pending").status() == 200
      reason = "😀".repeat(length)
      senior = if has_key { sam.with_header("idempotency-key", "{length}") } else { sam }
      ban = set_verdict(senior, id, "banned", reason)
      expect ban.status() == 200 and apps_in(ban) == [(app, 1)]
      expect sam.get("/components/{id}").json_at("component") == ban.json_at("component")
      kept = ban.text_at("component.ruling.reason")
      expect kept == reason or (is_filled_by_staff and kept == "😀".repeat(50))
    }
  })
}

type Filler = uploads | manifests | components

// Adds this much, and returns the status.
fn add_bulk(filler: Filler, ann: TestClient, sam: TestClient, size: Size, number: Int) -> Int {
  listing = listing_of(size, "{size}-{number}")
  match filler {
    :manifests => post_manifest(ann, listing).status()
    :components => post_component(sam, listing).status()
    :uploads => {
      contents = "{number}".pad_start(size * 100, fill: '0')
      draft = post_manifest(ann, "a={contents}")
      if draft.status() != 201 { return draft.status() }
      upload(ann, draft.text_at("id"), "a", contents).status()
    }
  }
}

test "a ban works after a crash, whichever of the service's users filled the disk" {
  set_time_limit(120s)
  first = each(Filler.all)
  with_server(() => {
    (ann, sam) = (sign_up("ann"), hire("sam", :senior))
    (id, app) = (add_component(sam, "spy=1", "approved"), submit_app(ann, "x/spy=1"))
    main_host().edit_disk(disk => disk.free_bytes = 3_500_000)
    for filler in [first, :manifests, :components] {
      for size in [2_000, 101] {
        var number = 0
        while add_bulk(filler, ann, sam, size, number) != 507 { number += 1 }
      }
    }

    power_loss()
    start([])
    ban = set_verdict(sam, id, "banned", "😀".repeat(2_000))
    expect ban.status() == 200 and apps_in(ban) == [(app, 1)]
    expect ban.text_at("component.ruling.reason") == "😀".repeat(2_000)
    expect decide(sam, app, "rejected").status() == 200
    _ = add_component(sam, "track=2", "banned")
  })
}

fn free_bytes() -> Int { main_host().edit_disk(disk => disk.free_bytes) }

// The reserve has to last for every verdict until the disk is mended.
test "verdicts take little disk, however large their component is" {
  set_time_limit(120s)
  listing = listing_of(each(1, 100, 2_000), "1")
  with_server(() => {
    sam = hire("sam", :senior)
    id = post_component(sam, listing).text_at("id")
    before = free_bytes()
    for _ in 0..20 {
      for verdict in ["approved", "banned", "pending"] {
        expect set_verdict(sam, id, verdict).status() == 200
      }
    }

    expect before - free_bytes() < 100_000
  })
}

fn main_then_plain_save() -> u8 {
  exit_code = main()
  io.make_folders("data/more") catch _ { return 1 }
  io.save("data/more/copy", "hello") catch _ { return 1 }
  exit_code
}

// The store makes its own files private whatever `main` does, so test/private_files.py can't tell.
test "even a file that the server saves outside the store is private" {
  scenarios.run(main_then_plain_save, () => {
    send_sigterm()
    main_host().run_function(() => {
      expect file_details.metadata("data/more", follow: false)?.mode == 0o700
      expect file_details.metadata("data/more/copy", follow: false)?.mode == 0o600
    })
  })
}

// `simulate` runs this many times, with a crash, a power loss, a full disk or a failed sync at each
// write in turn. A call that was cut off has no status, so these match on how it ended.
test "whatever fails, what was acknowledged is kept, and a submitted app has all of its bytes" {
  with_server(() => {
    (ann, sam) = (sign_up("ann"), hire("sam", :senior))
    (app, component) = (start_draft(ann, "main=hello spy=3"), add_component(sam, "a=3", "pending"))
    expect upload(ann, app, "spy", "3").status() == 204
    (uploaded, submitted, banned) = simulate(
      () => (
        upload(ann, app, "main", "hello"),
        submit(ann, app),
        set_verdict(sam, component, "banned"),
      )
    )

    if uploaded.end is :status(204) { expect missing(ann, app) == "[]" }
    is_submitted = sam.get("/reviews/{app}").status() == 200
    if submitted.end is :status(200) { expect is_submitted }
    if not is_submitted {
      if missing(ann, app) != "[]" { expect upload(ann, app, "main", "hello").status() == 204 }
      expect submit(ann, app).status() == 200
    }

    expect download(sam, app, "main").body == "hello"
    if banned.end is :status(200) { expect counts(sam, app) == (0, 1, 1) }
  })
}

// One developer with an app at each stage, and the staff who review it.
fn set_up_developer(name: Str) -> Customer {
  (developer, spare) = (sign_up(name), log_in(name))
  (reviewer, senior) = (hire("{name}-reviewer", :reviewer), hire("{name}-senior", :senior))
  app = submit_app(developer, "main={name}-main sdk/a={name}-sdk")
  _ = upload_app(developer, "{name}.js={name}-draft")
  _ = add_component(senior, "spy={name}-main", "banned")
  expect catalog_folder(senior, app, "sdk/").status() == 201
  expect download(reviewer, app, "main").status() == 200
  expect decide(reviewer, app, "rejected", reason: "{name}-reason").status() == 200
  accepted = submit_app(developer, "main={name}-mended util={name}-util")
  expect decide(reviewer, accepted, "accepted", ["main", "util"]).status() == 200
  expect withdraw(developer, submit_app(developer, "main={name}-wrong")).status() == 200

  // These leave a folder to catalog, an app to withdraw and a file to upload, so that a replay can
  // save something.
  _ = submit_app(developer, "sdk/a={name}-newer-sdk")
  discarded = upload_app(developer, "sdk/a={name}-missing")
  expect discard(developer, discarded).status() == 204
  _ = start_draft(developer, "sdk/a={name}-missing")
  Customer {
    people: [developer],
    staff: [log_in("admin"), senior, reviewer],
    staff_only: ["/reviews/*", "/components/*", "/members/*"],
    refused: [
      (reviewer, "POST PUT /reviews/* /components/* /members/* except /reviews/:id/decision"),
      (senior, "PUT /members/*"),
    ],
    leavers: [(spare, spare.new_request("POST", "/logout", ""))],
  }
}

test "each route keeps developers apart, and to their role" {
  set_time_limit(5m)
  access_test.run(with_server, set_up_developer)
}

test "no sequence of requests breaks a rule" (seed: request_search.Seed) {
  set_time_limit(120s)
  request_search.run(with_server, seed, set_up_developer)
}

// Bo has the bytes that each secret is about, and tries them on each of a developer's routes.
// two_worlds compares these replies, and then those of calls that it makes up.
fn probe(bo: TestClient, draft: Str, submitted: Str) {
  _ = bo.get("/submissions/{submitted}")
  _ = catalog_folder(bo, submitted, "")
  _ = decide(bo, submitted, "waiting")
  _ = missing(bo, draft)
  _ = submit(bo, draft)
  _ = discard(bo, draft)
  _ = bo.get("/submissions/{submit_app(bo, "sdk/a=1 sdk/b=2")}")
  _ = discard(bo, upload_app(bo, "c=3 d=4"))
  _ = missing(bo, start_draft(bo, "c=3 d=4"))
  _ = bo.get("/submissions?limit=1")
  _ = withdraw(bo, submitted)
}

test "a developer can't tell what another has drafted, uploaded, submitted, discarded or withdrawn" {
  set_time_limit(5m)
  two_worlds.run(with_server, worlds => {
    (ann, bo) = (sign_up("ann"), sign_up("bo"))
    (discarded, withdrawn) = (upload_app(ann, "d=4"), submit_app(ann, "e=5"))
    (draft, submitted) = (start_draft(bo, "a=1 c=3 d=4"), submit_app(bo, "b=2"))
    _ = worlds.secretly(owner: ann, outsiders: [bo, anonymous()], () => {
      _ = submit_app(ann, "sdk/a=1 sdk/b=2")
      _ = upload_app(ann, "c=3")
      expect discard(ann, discarded).status() == 204
      expect withdraw(ann, withdrawn).status() == 200
      post_manifest(ann, "e=5")
    })

    probe(bo, draft, submitted)
  })
}

test "a developer can't tell what's been catalogued, approved or banned" {
  set_time_limit(5m)
  verdict = each("approved", "banned")
  two_worlds.run(with_server, worlds => {
    (bo, sam) = (sign_up("bo"), hire("sam", :senior))
    (draft, submitted) = (start_draft(bo, "a=1 c=3 d=4"), submit_app(bo, "b=2"))
    _ = worlds.secretly(owner: sam, outsiders: [bo, anonymous()], () => {
      _ = add_component(sam, "a=1 b=2", verdict)
      set_verdict(sam, catalog_folder(sam, submitted, "").text_at("id"), verdict)
    })

    probe(bo, draft, submitted)
  })
}

// This leaves out `probe`, since two_worlds tries every three of a scene's words on one route.
test "a developer can't tell what's been decided on another's app" {
  set_time_limit(5m)
  two_worlds.run(with_server, worlds => {
    (bo, admin) = (sign_up("bo"), log_in("admin"))
    app = submit_app(sign_up("ann"), "b=2")
    _ = submit_app(bo, "b=2")
    _ = worlds.secretly(owner: admin, outsiders: [bo], () => decide(admin, app, "accepted", ["b"]))
    _ = discard(bo, app)
    _ = catalog_folder(bo, app, "")
  })
}

test "a developer can't tell who accepted their app, or which files were signed" {
  set_time_limit(5m)
  two_worlds.run(with_server, worlds => {
    (bo, rae, sam) = (sign_up("bo"), hire("rae", :reviewer), hire("sam", :senior))
    _ = add_component(sam, "b=2", "approved")
    app = submit_app(bo, "b=2")
    _ = worlds.secretly_either(
      owner: rae,
      outsiders: [bo, anonymous()],
      () => decide(rae, app, "accepted", ["b"]),
      () => decide(sam, app, "accepted"),
    )
  })
}

test "the health check needs no token" {
  with_server(() => {
    reply = anonymous().get("/healthz")
    expect reply.status() == 200 and reply.body == "ok"
  })
}

test "the catalog comes oldest first, in pages of 50 unless a limit of 1 to 200 is given" {
  with_server(() => {
    sam = hire("sam", :senior)
    ids = List.filled_by(51, number => post_component(sam, "a={number}").text_at("id"))
    first = sam.get("/components")
    second = sam.get("/components?from={first.text_at("next")}")
    expect column(first, "id") == ids[..50]
      and column(second, "id") == ids[50..]
      and is_last(second)
    expect column(sam.get("/components?limit=200"), "id") == ids
    for limit in [0, 201] { expect sam.get("/components?limit={limit}").status() == 400 }
    expect sam.get("/components?from=junk").body == first.body
  })
}

test "a comparison is with the top folder, unless it names another that ends in a slash" {
  with_server(() => {
    sam = hire("sam", :senior)
    sdk = post_component(sam, "a=1 b=2").text_at("id")
    app = submit_app(sign_up("ann"), "a=1 x/a=1 x/b=9")
    comparison = "/reviews/{app}/components/{sdk}"
    expect sam.get(comparison).body
      == `{"identical":["a"],"changed":[],"missing":["b"],"extra":["x/a","x/b"]}`
    expect sam.get("{comparison}?folder=none/").body
      == `{"identical":[],"changed":[],"missing":["a","b"],"extra":[]}`

    refused = sam.get("{comparison}?folder=x")
    expect refused.status() == 400 and refused.text_at("field") == "folder"
    expect sam.get("/reviews/{app}/components/unknown").status() == 404
  })
}

test "a withdrawn app's folder is catalogued, but only once, and only if the app has it" {
  with_server(() => {
    (ann, sam) = (sign_up("ann"), hire("sam", :senior))
    app = submit_app(ann, "lib/c=3 lib/d=4 main.js=0")
    expect withdraw(ann, app).status() == 200
    added = catalog_folder(sam, app, "lib/")
    expect added.status() == 201 and added.int_at("file_count") == 2
    expect added.text_at("verdict") == "pending" and added.json_at("ruling") == "null"

    expect is_refused(catalog_folder(sam, app, "lib/"), 409, "already_catalogued")
    renamed =
      json.object().put("name", "other").put("version", "2").put("files", files_of("c=3 d=4"))
    expect is_refused(sam.post("/components", renamed.finish()), 409, "already_catalogued")
    expect is_refused(catalog_folder(sam, app, "none/"), 400, "no_folder")
  })
}

test "a download is an attachment of plain bytes, even if it's a web page" {
  with_server(() => {
    app = submit_app(sign_up("ann"), "www/index.html=<script>spy()</script>")
    reply = download(hire("rae", :reviewer), app, "www/index.html")
    expect reply.body == "<script>spy()</script>"
    expect reply.header("content-type") == "application/octet-stream"
    expect reply.header("content-disposition")
      == `attachment; filename="index.html"; filename*=UTF-8''index.html`
  })
}

test "a verdict's reason has at most 2,000 characters, and may be left out" {
  with_server(() => {
    sam = hire("sam", :senior)
    id = post_component(sam, "a=1").text_at("id")
    longest = "é".repeat(2_000)
    expect set_verdict(sam, id, "approved", longest).status() == 200
    refused = set_verdict(sam, id, "banned", "{longest}é")
    expect refused.status() == 400 and refused.text_at("field") == "reason"
    approved = sam.get("/components/{id}")
    expect approved.text_at("component.verdict") == "approved"
    expect approved.text_at("component.ruling.reason") == longest

    expect sam.put("/components/{id}/verdict", `{"verdict":"banned"}`).status() == 200
    kill()
    start([])
    banned = sam.get("/components/{id}")
    expect banned.text_at("component.verdict") == "banned"
    expect banned.text_at("component.ruling.reason") == ""
  })
}
