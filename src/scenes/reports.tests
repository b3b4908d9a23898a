// What a reviewer is told about an app, and can download of it.
import server/scenarios { wait }
import ../main { with_server }
import ./readings { counts, remaining }
import ./steps {
  add_component, catalog_folder, download, hire, post_component, set_verdict, sign_up, submit_app,
  upload_app,
}

with scenarios

test "a report says what was recognized, what's banned and what's left" {
  with_server(() => {
    (ann, rae, sam) = (sign_up("ann"), hire("rae", :reviewer), hire("sam", :senior))
    sdk = add_component(sam, "a=1 lib/b=2", "approved")
    spy = add_component(sam, "spy.js=3", "banned")
    app = submit_app(ann, "main=0 x/a=1 x/lib/b=2 y/a=1 y/lib/b=9 y/new=8 logo.png=3")
    expect counts(rae, app) == (2, 1, 4)

    report = rae.get("/reviews/{app}")
    expect report.json_at("needs_review") == `["main","y/a","y/lib/b","y/new"]`
    expect report.json_at("banned")
      == `[{"path":"logo.png","component_id":"` + spy + `","catalogued_as":"spy.js"}]`
    expect report.int_at("components.size") == 2 and report.text_at("components.0.kind") == "whole"
    expect report.text_at("components.1.folder") == "y/"
    expect report.json_at("components.1.files")
      == `{"identical":1,"changed":1,"missing":0,"extra":1}`
    expect rae.get("/reviews/{app}/components/{sdk}?folder=y/").body
      == `{"identical":["a"],"changed":["lib/b"],"missing":[],"extra":["new"]}`

    // A developer who saw this could try changes until a ban no longer matched.
    expect ann.get("/reviews/{app}").status() == 403
  })
}

test "a comparison is with the top folder, unless it names another that ends in a slash" {
  with_server(() => {
    sam = hire("sam", :senior)
    sdk = post_component(sam, "a=1 b=2").text_at("id")
    app = submit_app(sign_up("ann"), "a=1 x/a=1 x/b=9")
    comparison = "/reviews/{app}/components/{sdk}"
    expect sam.get(comparison).body
      == `{"identical":["a"],"changed":[],"missing":["b"],"extra":["x/a","x/b"]}`
    expect sam.get("{comparison}?folder=none/").body
      == `{"identical":[],"changed":[],"missing":["a","b"],"extra":[]}`

    refused = sam.get("{comparison}?folder=x")
    expect refused.status() == 400 and refused.text_at("field") == "folder"
    expect sam.get("/reviews/{app}/components/unknown").status() == 404
  })
}

test "an app that was submitted earlier follows each change of verdict" {
  with_server(() => {
    sam = hire("sam", :senior)
    app = submit_app(sign_up("ann"), "main=0 x/a=1 x/b=2")
    expect counts(sam, app) == (0, 0, 3)
    id = catalog_folder(sam, app, "x/").text_at("id")
    for (verdict, expected) in [
      ("approved", (2, 0, 1)),
      ("banned", (0, 2, 1)),
      ("pending", (0, 0, 3)),
    ] {
      expect set_verdict(sam, id, verdict).status() == 200 and counts(sam, app) == expected
    }
  })
}

test "withdrawing an approval leaves another entry's, which only a ban overrides" {
  with_server(() => {
    sam = hire("sam", :senior)
    _ = add_component(sam, "index=0 sdk/a=1", "approved")
    sdk = add_component(sam, "a=1", "approved")
    app = submit_app(sign_up("ann"), "vendor/index=0 vendor/sdk/a=1 alone/a=1")
    expect set_verdict(sam, sdk, "pending").status() == 200
    expect counts(sam, app) == (2, 0, 1) and remaining(sam, app) == "alone/a=1"
    expect set_verdict(sam, sdk, "banned").status() == 200 and counts(sam, app) == (1, 2, 0)
  })
}

test "a reviewer lists submitted apps and downloads their files, but sees no drafts" {
  with_server(() => {
    (ann, rae) = (sign_up("ann"), hire("rae", :reviewer))
    (first, draft) = (submit_app(ann, "lib/a.js=one"), upload_app(ann, "lib/a.js=one"))
    wait(1s)
    second = submit_app(ann, "b.js=two")
    listed = rae.get("/reviews")
    expect listed.int_at("items.size") == 2
    expect listed.text_at("items.0.id") == second and listed.text_at("items.1.id") == first

    expect download(rae, first, "lib/a.js").body == "one"
    expect download(rae, first, "b.js").status() == 404
    expect download(rae, draft, "lib/a.js").status() == 404
    expect download(ann, first, "lib/a.js").status() == 403
  })
}

test "a download is an attachment of plain bytes, even if it's a web page" {
  with_server(() => {
    app = submit_app(sign_up("ann"), "www/index.html=<script>spy()</script>")
    reply = download(hire("rae", :reviewer), app, "www/index.html")
    expect reply.body == "<script>spy()</script>"
    expect reply.header("content-type") == "application/octet-stream"
    expect reply.header("content-disposition")
      == `attachment; filename="index.html"; filename*=UTF-8''index.html`
  })
}

test "the download has the files that need review, and no others" {
  with_server(() => {
    (ann, rae, sam) = (sign_up("ann"), hire("rae", :reviewer), hire("sam", :senior))
    _ = add_component(sam, "a=1 b=2", "approved")
    _ = add_component(sam, "spy=3", "banned")
    app = submit_app(ann, "main=hello x/a=1 x/b=2 y/a=1 empty= logo.png=3")
    expect remaining(rae, app) == "main=hello y/a=1 empty="
    expect ann.get("/reviews/{app}/remaining").status() == 403

    all_cleared = submit_app(ann, "a=1 b=2")
    expect remaining(rae, all_cleared) == ""
  })
}
