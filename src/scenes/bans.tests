// What a ban covers, and its list of apps.
import server/scenarios { wait }
import ../locating { Tally }
import ../main { with_server }
import ./readings {
  app_ids_in, apps_in, counts, findings, is_last, is_refused, one_identical, remaining,
  two_identical,
}
import ./steps {
  add_component, discard, hire, log_in, post_component, race, set_verdict, sign_up, submit,
  submit_app, upload_app,
}

with scenarios

test "a ban lists every submitted app that has any of the component, however it's hidden" {
  with_server(() => {
    (ann, bo, sam) = (sign_up("ann"), sign_up("bo"), hire("sam", :senior))
    id = add_component(sam, "a=1 lib/b=2", "approved")
    whole = submit_app(ann, "x/a=1 x/lib/b=2")
    altered = submit_app(bo, "y/a=1 y/lib/b=9")
    renamed = submit_app(bo, "logo.png=2 art/icon.png=2")
    _ = submit_app(ann, "x/a=8 x/lib/b=9")
    draft = upload_app(ann, "x/a=1")

    listed = [(whole, 2), (altered, 1), (renamed, 2)]
    expect apps_in(set_verdict(sam, id, "banned")) == listed
    for (app, matching) in listed { expect counts(sam, app).1 == matching }

    expect submit(ann, draft).status() == 200
    expect apps_in(sam.get("/components/{id}/apps")) == listed[..] + [(draft, 1)]
    expect ann.get("/components/{id}/apps").status() == 403
  })
}

test "an empty file is never banned and flags no app, but still counts in a comparison" {
  with_server(() => {
    (ann, sam) = (sign_up("ann"), hire("sam", :senior))
    tracker = add_component(sam, "track.py=spy() py.typed=", "pending")
    maps = add_component(sam, "map.py=draw() py.typed=", "approved")

    // This app only shares empty files with the banned component.
    notes = submit_app(ann, "main.py=start() util/py.typed= geo/map.py=draw() geo/py.typed=")
    expect apps_in(set_verdict(sam, tracker, "banned")) == []
    expect counts(sam, notes) == (2, 0, 2)
    expect remaining(sam, notes) == "main.py=start() util/py.typed="
    expect findings(sam, notes) == [(maps, "whole", "geo/", two_identical)]

    // Even in a whole copy of it, the empty file isn't banned.
    whole = submit_app(ann, "t/track.py=spy() t/py.typed=")
    expect counts(sam, whole) == (0, 1, 1)
    expect sam.get("/reviews/{whole}").text_at("banned.0.path") == "t/track.py"
    expect findings(sam, whole) == [(tracker, "whole", "t/", two_identical)]
    expect apps_in(sam.get("/components/{tracker}/apps")) == [(whole, 1)]

    // Its other file is still banned under any name.
    renamed = submit_app(ann, "logo.png=spy() blank=")
    expect counts(sam, renamed) == (0, 1, 1) and findings(sam, renamed) == []
    expect apps_in(sam.get("/components/{tracker}/apps")) == [(whole, 1), (renamed, 1)]

    // An empty file that's extra or missing keeps a copy from being cleared.
    altered = submit_app(ann, "geo/map.py=draw() geo/py.typed= geo/.keep=")
    expect counts(sam, altered) == (0, 0, 3)
    expect findings(sam, altered)
      == [(maps, "altered", "geo/", Tally { ..two_identical, extra: 1 })]
    partial = submit_app(ann, "geo/map.py=draw()")
    expect counts(sam, partial) == (0, 0, 1)
    expect findings(sam, partial)
      == [(maps, "partial", "geo/", Tally { ..one_identical, missing: 1 })]

    // A component of only empty files can't be banned, and is only found whole.
    marker = add_component(sam, "__init__.py=", "approved")
    refused = set_verdict(sam, marker, "banned")
    expect is_refused(refused, 409, "nothing_to_ban")
    expect sam.get("/components/{marker}").text_at("component.verdict") == "approved"
    marked = submit_app(ann, "a/__init__.py= b/__init__.py= b/x.py=x")
    expect counts(sam, marked) == (1, 0, 2)
    expect findings(sam, marked) == [(marker, "whole", "a/", one_identical)]

    // A file of one newline isn't empty.
    line = add_component(sam, "line.txt=\n", "pending")
    blank_line = submit_app(ann, "notes.md=\n")
    expect apps_in(set_verdict(sam, line, "banned")) == [(blank_line, 1)]
    expect counts(sam, blank_line) == (0, 1, 0)
  })
}

test "a component whose files are all empty can't be banned, and trying changes nothing" {
  (listing, verdict) = (each("__init__.py=", "a= lib/b="), each("approved", "pending"))
  with_server(() => {
    sam = hire("sam", :senior)
    id = add_component(sam, listing, verdict)
    before = sam.get("/components/{id}").body
    wait(1s)  // so that a new ruling would show
    reply = set_verdict(sam, id, "banned")
    expect is_refused(reply, 409, "nothing_to_ban")
    expect sam.get("/components/{id}").body == before
  })
}

test "a stock license is banned with its component, unless just the offending file is" {
  with_server(() => {
    (ann, sam) = (sign_up("ann"), hire("sam", :senior))
    _ = add_component(sam, "map.py=draw() LICENSE=stock", "approved")
    tracker = add_component(sam, "track.py=spy() LICENSE=stock", "pending")
    unrelated = submit_app(ann, "geo/map.py=draw() geo/LICENSE=stock")
    tracking = submit_app(ann, "t/track.py=spy() t/LICENSE=stock")
    expect apps_in(set_verdict(sam, tracker, "banned")) == [(unrelated, 1), (tracking, 2)]
    expect counts(sam, unrelated) == (1, 1, 0)

    offending = add_component(sam, "track.py=spy()", "pending")
    expect apps_in(set_verdict(sam, offending, "banned")) == [(tracking, 1)]
    expect set_verdict(sam, tracker, "pending").status() == 200
    expect counts(sam, unrelated) == (2, 0, 0) and counts(sam, tracking) == (0, 1, 1)
  })
}

test "a copy with every file changed isn't on a ban's list, and all of it needs review" {
  with_server(() => {
    sam = hire("sam", :senior)
    id = add_component(sam, "a=1 b=2", "approved")
    app = submit_app(sign_up("ann"), "sdk/a=1; sdk/b=2;")
    expect apps_in(set_verdict(sam, id, "banned")) == []
    expect remaining(sam, app) == "sdk/a=1; sdk/b=2;" and findings(sam, app) == []
  })
}

test "an app that's submitted during a ban is caught either way" {
  with_server(() => {
    (ann, sam) = (sign_up("ann"), hire("sam", :senior))
    (id, app) = (add_component(sam, "a=1", "approved"), upload_app(ann, "x/a=1"))
    (ban, submitted) = race(() => set_verdict(sam, id, "banned"), () => submit(ann, app))
    expect ban.status() == 200 and submitted.status() == 200
    expect counts(sam, app) == (0, 1, 0)
    expect apps_in(sam.get("/components/{id}/apps")) == [(app, 1)]
  })
}

test "a ban that's repeated after an approval gets its first reply, and isn't done again" {
  with_server(() => {
    sam = hire("sam", :senior)
    id = post_component(sam, "a=1").text_at("id")
    retrying = sam.with_header("idempotency-key", "ban")
    first = set_verdict(retrying, id, "banned")
    expect set_verdict(sam, id, "approved").status() == 200
    expect set_verdict(retrying, id, "banned").body == first.body
    expect sam.get("/components/{id}").text_at("component.verdict") == "approved"
  })
}

test "a ban's list comes whole by default, or in pages of the size that's asked for" {
  with_server(() => {
    (ann, sam) = (sign_up("ann"), hire("sam", :senior))
    id = post_component(sam, "spy=1").text_at("id")
    apps = List.filled_by(3, _ => submit_app(ann, "a=1"))
    _ = upload_app(ann, "a=1")
    _ = submit_app(ann, "a=2")
    ban = set_verdict(sam, id, "banned")
    expect app_ids_in(ban) == apps and ban.int_at("total") == 3 and is_last(ban)

    list = "/components/{id}/apps"
    first = sam.get("{list}?limit=2")
    expect app_ids_in(first) == apps[..2] and first.int_at("total") == 3
    second = sam.get("{list}?limit=2&from={first.text_at("next")}")
    expect app_ids_in(second) == apps[2..] and second.int_at("total") == 3 and is_last(second)
    for query in ["", "?limit=3", "?limit=10000"] {
      whole = sam.get("{list}{query}")
      expect app_ids_in(whole) == apps and is_last(whole)
    }

    for limit in ["0", "10001", "-1", "1.5", "all"] {
      expect sam.get("{list}?limit={limit}").status() == 400
    }

    for verdict in ["approved", "pending"] {
      reply = set_verdict(sam, id, verdict)
      expect reply.body == `{"component":` + reply.json_at("component") + "}"
    }
  })
}

test "an older draft that's submitted between pages is counted, and makes no app repeat" {
  with_server(() => {
    (ann, sam) = (sign_up("ann"), hire("sam", :senior))
    (id, draft) = (add_component(sam, "spy=1", "banned"), upload_app(ann, "a=1"))
    apps = List.filled_by(3, _ => submit_app(ann, "a=1"))
    _ = submit_app(ann, "a=2")
    first = sam.get("/components/{id}/apps?limit=2")
    expect submit(ann, draft).status() == 200
    second = sam.get("/components/{id}/apps?limit=2&from={first.text_at("next")}")
    expect app_ids_in(second) == apps[2..] and second.int_at("total") == 4 and is_last(second)
  })
}

test "a `from` that no page gave gets the first page, as on the other lists" {
  with_server(() => {
    (ann, sam) = (sign_up("ann"), hire("sam", :senior))
    id = add_component(sam, "spy=1", "banned")
    for _ in 0..3 { _ = submit_app(ann, "a=1") }
    for list in ["/reviews?limit=2", "/components/{id}/apps?limit=2"] {
      first = sam.get(list)
      for from in ["", "zzz", "%F0%9F%98%80", first.text_at("next") + "!"] {
        expect sam.get("{list}&from={from}").body == first.body
      }
    }
  })
}

type Turn = Int where 0 <= it <= 3
type SmallLimit = Int where 1 <= it <= 3

// A draft, which is submitted or discarded once `turn` pages have been read.
data Planned { has_component: Bool, is_discarded: Bool, turn: Turn }

test "the pages have each app once, whatever is submitted or discarded between them" (
  plans: [Planned; 6],
  limit: SmallLimit,
) {
  set_time_limit(120s)
  with_server(() => {
    (ann, admin) = (sign_up("ann"), log_in("admin"))
    list = "/components/{post_component(admin, "spy=1").text_at("id")}/apps?limit={limit}"
    var matching = List<Text>(), drafts = List<Text>()
    for plan in plans {
      drafts.push(upload_app(ann, if plan.has_component { "a=1" } else { "a=2" }))
      matching.push(submit_app(ann, "a=1"))
    }

    var at_first = List<Text>(), seen = List<Text>(), from = "", turn = 0
    loop {
      for at, plan in plans {
        if plan.turn != turn { continue }
        if plan.is_discarded {
          expect discard(ann, drafts[at]).status() == 204
        } else {
          expect submit(ann, drafts[at]).status() == 200
          if plan.has_component { matching.push(drafts[at]) }
        }
      }

      if turn == 0 { at_first = matching }
      page = admin.get("{list}&from={from}")
      ids = app_ids_in(page)
      expect ids.size <= limit and page.int_at("total") == matching.size
      for id in ids {
        expect matching.has(id) and not seen.has(id)
        seen.push(id)
      }

      if is_last(page) { break }
      expect ids.size == limit
      from = page.text_at("next")
      turn += 1
    }

    expect at_first.all(id => seen.has(id)) and seen.is_sorted()
  })
}
