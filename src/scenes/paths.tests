// Which paths the routes take. ../disk_paths.tests tries the rules on many more.
import json
import server/scenarios
import ../main { with_server }
import ../samples { digest_of }
import ./readings { apps_in, is_refused, remaining }
import ./steps {
  catalog_folder, hire, post_component, post_manifest, post_raw_component, post_raw_manifest,
  set_verdict, sign_up, sign_up_with_drafts, submit, submit_app, upload,
}

with scenarios

test "a manifest whose paths clash is refused, and one of them is named" {
  with_server(() => {
    reply = post_manifest(sign_up("ann"), "A.js=1 a.js=2")
    expect is_refused(reply, 400, "path_clash", field: "files.a.js")
  })
}

test "neither a manifest nor a component can list paths that wouldn't unpack as they're listed" {
  with_server(() => {
    (sam, long_name) = (hire("sam", :senior), "n".repeat(256))
    for (listing, code, path) in [
      ("ss=1 ß=2", "path_clash", "ß"),
      ("sdk./x=1 sdk/y=2", "path_clash", "sdk/y"),
      ("C:/x=1", "path_reserved", "C:/x"),
      ("c:/*=1", "path_reserved", "c:/*"),
      (".../a=1", "path_reserved", ".../a"),
      ("a<b.js=1", "path_reserved", "a<b.js"),
      ("a>b=1", "path_reserved", "a>b"),
      (`a"b=1`, "path_reserved", `a"b`),
      ("x|y/z.js=1", "path_reserved", "x|y/z.js"),
      ("what?.js=1", "path_reserved", "what?.js"),
      ("*.js=1", "path_reserved", "*.js"),
      ("{long_name}=1", "path_reserved", long_name),
    ] {
      for reply in [post_manifest(sam, listing), post_component(sam, listing)] {
        expect is_refused(reply, 400, code, field: "files.{path}")
      }
    }
  })
}

test "a manifest can't list a name that no URL could reach" {
  with_server(() => {
    ann = sign_up("ann")
    for name in ["..;/a", ".;a", "a;.", "a;..;b"] {
      files = json.object().put(name, digest_of("a")).finish()
      expect post_raw_manifest(ann, files).status() == 400
    }
  })
}

test "a manifest and a component can list other punctuation, and a full-width question mark" {
  with_server(() => {
    sam = hire("sam", :senior)
    for name in ["a？.js", "it's [1] #2 (a+b) 100%.js"] {
      files = json.object().put(name, digest_of("a")).finish()
      expect post_raw_manifest(sam, files).status() == 201
      expect post_raw_component(sam, files).status() == 201
    }
  })
}

test "no name keeps a file from being uploaded or downloaded" {
  with_server(() => {
    names = [
      "%2e%2e/a", "a%2Fb", "%00", "%", "..a;.b", "...a/a", ".git/a", "a.", "a#c", "a+b",
      "é",
    ]
    listing = names.map(name => "{name}={name}").join(" ")
    expect remaining(hire("rae", :reviewer), submit_app(sign_up("ann"), listing)) == listing
  })
}

test "a stored path that Windows can't hold still loads, uploads and downloads" {
  with_server(() => {
    names = ["a<b.js", "a>b", `a"b`, "x|y/z.js", "lib/50%é?.js", "a?b#c", "*.js", "c/*"]
    listing = names.map(name => "{name}={name}").join(" ")
    (ann, sam) = (sign_up_with_drafts("ann", 1, listing), hire("sam", :senior))
    for name in names { expect upload(ann, "0", name, name).status() == 204 }
    expect submit(ann, "0").status() == 200
    expect remaining(sam, "0") == listing

    ban = set_verdict(sam, catalog_folder(sam, "0", "").text_at("id"), "banned")
    expect apps_in(ban) == [("0", names.size)]
  })
}
