// Cataloguing a component, and giving it a verdict.
import json
import server/scenarios { kill, start }
import ../main { with_server }
import ../samples { files_of }
import ./readings { column, is_last, is_refused }
import ./steps {
  at_once, catalog_folder, hire, post_component, set_verdict, sign_up, submit_app, withdraw,
}

with scenarios

test "a senior reviewer catalogs a component and gives it a verdict, which a reviewer only reads" {
  with_server(() => {
    (ann, rae, sam) = (sign_up("ann"), hire("rae", :reviewer), hire("sam", :senior))
    added = post_component(sam, "a=1 lib/b=2")
    id = added.text_at("id")
    expect added.status() == 201 and added.text_at("verdict") == "pending"
    expect set_verdict(sam, id, "approved").status() == 200
    expect set_verdict(sam, id, "fine").status() == 400
    expect set_verdict(sam, "nothing", "approved").status() == 404

    for by in [ann, rae] {
      expect post_component(by, "c=3").status() == 403
      expect set_verdict(by, id, "pending").status() == 403
    }

    expect ann.get("/components").status() == 403
    expect rae.get("/components").text_at("items.0.verdict") == "approved"
    expect rae.get("/components/{id}").text_at("component.ruling.reason") == "we read it"
  })
}

test "the same files are catalogued once, even if they're sent together in another order" {
  with_server(() => {
    sam = hire("sam", :senior)
    listings = ["a=1 b=2", "b=2 a=1"]
    statuses = at_once(2, at => post_component(sam, listings[at]).status())
    expect statuses.sorted() == [201, 409]
  })
}

test "a folder of a submitted app is catalogued by its relative paths" {
  with_server(() => {
    sam = hire("sam", :senior)
    app = submit_app(sign_up("ann"), "main=0 sdk/a=1 sdk/lib/b=2 sdk2/c=3")
    id = catalog_folder(sam, app, "sdk/").text_at("id")
    expect sam.get("/components/{id}").json_at("files") == json.encode(files_of("a=1 lib/b=2"))
    for folder in ["sdk", "other/"] { expect catalog_folder(sam, app, folder).status() == 400 }
  })
}

test "a withdrawn app's folder is catalogued, but only once, and only if the app has it" {
  with_server(() => {
    (ann, sam) = (sign_up("ann"), hire("sam", :senior))
    app = submit_app(ann, "lib/c=3 lib/d=4 main.js=0")
    expect withdraw(ann, app).status() == 200
    added = catalog_folder(sam, app, "lib/")
    expect added.status() == 201 and added.int_at("file_count") == 2
    expect added.text_at("verdict") == "pending" and added.json_at("ruling") == "null"

    expect is_refused(catalog_folder(sam, app, "lib/"), 409, "already_catalogued")
    renamed =
      json.object().put("name", "other").put("version", "2").put("files", files_of("c=3 d=4"))
    expect is_refused(sam.post("/components", renamed.finish()), 409, "already_catalogued")
    expect is_refused(catalog_folder(sam, app, "none/"), 400, "no_folder")
  })
}

test "the catalog comes oldest first, in pages of 50 unless a limit of 1 to 200 is given" {
  with_server(() => {
    sam = hire("sam", :senior)
    ids = List.filled_by(51, number => post_component(sam, "a={number}").text_at("id"))
    first = sam.get("/components")
    second = sam.get("/components?from={first.text_at("next")}")
    expect column(first, "id") == ids[..50]
      and column(second, "id") == ids[50..]
      and is_last(second)
    expect column(sam.get("/components?limit=200"), "id") == ids
    for limit in [0, 201] { expect sam.get("/components?limit={limit}").status() == 400 }
    expect sam.get("/components?from=junk").body == first.body
  })
}

test "a verdict's reason has at most 2,000 characters, and may be left out" {
  with_server(() => {
    sam = hire("sam", :senior)
    id = post_component(sam, "a=1").text_at("id")
    longest = "é".repeat(2_000)
    expect set_verdict(sam, id, "approved", longest).status() == 200
    refused = set_verdict(sam, id, "banned", "{longest}é")
    expect refused.status() == 400 and refused.text_at("field") == "reason"
    approved = sam.get("/components/{id}")
    expect approved.text_at("component.verdict") == "approved"
    expect approved.text_at("component.ruling.reason") == longest

    expect sam.put("/components/{id}/verdict", `{"verdict":"banned"}`).status() == 200
    kill()
    start([])
    banned = sam.get("/components/{id}")
    expect banned.text_at("component.verdict") == "banned"
    expect banned.text_at("component.ruling.reason") == ""
  })
}

test "each of several verdicts that are given at once is answered with its own" {
  with_server(() => {
    sam = hire("sam", :senior)
    id = post_component(sam, "a=1").text_at("id")
    verdicts = ["banned", "approved", "pending", "banned", "pending", "approved"]
    replies = at_once(verdicts.size, at => set_verdict(sam, id, verdicts[at]))
    for at, reply in replies {
      expect reply.text_at("component.verdict") == verdicts[at]
      expect reply.contains(`"apps"`) == (verdicts[at] == "banned")
    }
  })
}
