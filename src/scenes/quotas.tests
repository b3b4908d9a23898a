// The cap on a developer's submissions, and the quotas on their uploads.
import server/scenarios
import ../main { with_server, with_small_quotas }
import ./readings { is_refused, missing }
import ./steps {
  at_once, discard, post_manifest, sign_up, sign_up_with_drafts, start_draft, submit, submit_app,
  upload, upload_app, withdraw,
}

with scenarios

const over_cap = "too_many_submissions"

test "a developer may hold 10,000 submissions, and only a discard frees a place" {
  set_time_limit(120s)
  with_server(() => {
    (ann, bo) = (sign_up_with_drafts("ann", 9_999, "a=1"), sign_up("bo"))
    _ = submit_app(ann, "a=1")
    expect is_refused(post_manifest(ann, "b=2"), 409, over_cap)
      and post_manifest(bo, "b=2").status() == 201
    expect submit(ann, "0").status() == 200
    expect is_refused(post_manifest(ann, "b=2"), 409, over_cap)
    expect withdraw(ann, "0").status() == 200
      and is_refused(post_manifest(ann, "b=2"), 409, over_cap)

    expect discard(ann, "1").status() == 204
    replies = at_once(2, _ => post_manifest(ann, "b=2"))
    expect replies.count(reply => reply.status() == 201) == 1
    expect replies.count(reply => is_refused(reply, 409, over_cap)) == 1
  })
}

test "a developer who was already over the cap keeps everything, and can do all but add to it" {
  set_time_limit(120s)
  with_server(() => {
    ann = sign_up_with_drafts("ann", 10_002, "a=1")
    expect upload(ann, "10001", "a", "1").status() == 204
    expect submit(ann, "10001").status() == 200
    for id in 0..3 {
      expect is_refused(post_manifest(ann, "b=2"), 409, over_cap)
      expect discard(ann, "{id}").status() == 204
    }

    expect post_manifest(ann, "b=2").status() == 201
  })
}

test "an upload is refused past its developer's quota of bytes or files, and only theirs" {
  (stored, status, code) =
    each(("a=12345 b=67890", 403, "over_quota"), ("a=1 b=2 c=3", 507, "too_many_files"))
  with_small_quotas(() => {
    (ann, bo) = (sign_up("ann"), sign_up("bo"))
    (full, draft) = (upload_app(ann, stored), start_draft(ann, "new=n"))
    refused = upload(ann, draft, "new", "n")
    expect is_refused(refused, status, code)
    expect missing(ann, draft) == `["new"]`
    expect upload(bo, start_draft(bo, "new=n"), "new", "n").status() == 204

    expect discard(ann, full).status() == 204
    expect upload(ann, draft, "new", "n").status() == 204
  })
}
