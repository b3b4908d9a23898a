// Starting, submitting and discarding a draft.
import json
import server/scenarios { anonymous }
import ../main { with_server }
import ../samples { digest_of, files_of }
import ./readings { missing, status_of }
import ./steps {
  discard, hire, post_manifest, post_raw_manifest, race, sign_up, start_draft, submit, submit_app,
  upload, upload_app,
}

with scenarios

test "a manifest starts a submission" {
  with_server(() => {
    files = "a.js=a lib/b.js=b"
    reply = post_manifest(sign_up("ann"), files)
    expect reply.status() == 201 and reply.int_at("file_count") == 2
    expect post_manifest(anonymous(), files).status() == 401
  })
}

test "a manifest needs files, each with one plain path and a digest" {
  with_server(() => {
    ann = sign_up("ann")
    digest = json.quote(digest_of("a"))
    for files in ["", `"a":"12"`, `"../a":` + digest, "\"a\":{digest},\"a\":{digest}"] {
      expect post_raw_manifest(ann, "\{{files}}").status() == 400
    }
  })
}

test "the name and the version of an app or a component have 1 to 200 characters" {
  (route, field, other) = each(
    ("/submissions", "app", "version"),
    ("/submissions", "version", "app"),
    ("/components", "name", "version"),
    ("/components", "version", "name"),
  )
  with_server(() => {
    sam = hire("sam", :senior)
    rest = json.object().put(other, "1").put("files", files_of("a=1"))
    for body in [rest.put(field, "é".repeat(201)), rest.put(field, ""), rest] {
      refused = sam.post(route, body.finish())
      expect refused.status() == 400 and refused.text_at("field") == field
    }

    expect sam.post(route, rest.put(field, "é".repeat(200)).finish()).status() == 201
  })
}

test "a developer lists and reaches only their own submissions" {
  with_server(() => {
    (ann, bo) = (sign_up("ann"), sign_up("bo"))
    (first, second) = (start_draft(ann, "a.js=one"), start_draft(ann, "a.js=two"))
    page = ann.get("/submissions?limit=1")
    expect page.text_at("items.0.id") == first
    expect ann.get("/submissions?from={page.text_at("next")}").text_at("items.0.id") == second

    expect bo.get("/submissions").int_at("items.size") == 0
    expect bo.get("/submissions/{first}").status() == 404
    expect upload(bo, first, "a.js", "one").status() == 404
  })
}

test "a submission is a draft, and then waits with no ruling and no reason" {
  with_server(() => {
    (ann, rae) = (sign_up("ann"), hire("rae", :reviewer))
    expect post_manifest(ann, "b=2").text_at("status") == "draft"
    app = upload_app(ann, "a=1")
    expect submit(ann, app).text_at("status") == "waiting"
    own = ann.get("/submissions")
    expect own.text_at("items.0.status") == "draft" and own.text_at("items.1.status") == "waiting"
    expect ann.get("/submissions/{app}").text_at("reason") == ""
    expect status_of(rae, app) == "waiting"
      and rae.get("/reviews/{app}").json_at("ruling") == "null"
  })
}

test "an app can't be submitted until every file is there, or changed afterward" {
  with_server(() => {
    ann = sign_up("ann")
    id = start_draft(ann, "a.js=one")
    expect submit(ann, id).text_at("error") == "files_missing"
    expect upload(ann, id, "a.js", "one").status() == 204
    expect submit(ann, id).status() == 200

    expect submit(ann, id).text_at("error") == "submitted"
    expect upload(ann, id, "a.js", "one").status() == 409
    expect discard(ann, id).status() == 409
  })
}

test "discarding a draft frees only the uploads that nothing else lists" {
  with_server(() => {
    ann = sign_up("ann")
    _ = submit_app(ann, "a.js=one")
    draft = upload_app(ann, "a.js=one b.js=two")
    expect discard(ann, draft).status() == 204
    expect ann.get("/submissions/{draft}").status() == 404
    expect missing(ann, start_draft(ann, "a.js=one b.js=two")) == `["b.js"]`
  })
}

test "when a draft is submitted and discarded at once, just one of those happens" {
  with_server(() => {
    ann = sign_up("ann")
    id = upload_app(ann, "a.js=one")
    (submitted, discarded) = race(() => submit(ann, id), () => discard(ann, id))
    if submitted.status() == 200 {
      expect discarded.status() == 409 and missing(ann, id) == "[]"
    } else {
      expect submitted.status() == 404 and discarded.status() == 204
    }
  })
}

test "a draft that's discarded during an upload leaves nothing behind" {
  with_server(() => {
    ann = sign_up("ann")
    id = start_draft(ann, "a=1")
    (uploaded, discarded) = race(() => upload(ann, id, "a", "1"), () => discard(ann, id))
    expect uploaded.status() is 204 | 404 and discarded.status() == 204
    expect missing(ann, start_draft(ann, "a=1")) == `["a"]`
  })
}
