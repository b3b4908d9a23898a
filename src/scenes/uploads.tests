// Uploading a file, and uploading it again.
import server/scenarios { kill, main_host, send_sigterm, start }
import ../main { with_server, with_small_quotas }
import ./readings { missing }
import ./steps {
  at_once, discard, download, hire, log_in, sign_up, start_draft, submit, submit_app, upload,
  upload_app,
}

with scenarios

type Damage = deleted | cut_short | changed

// Damages each file of uploads that begins with `contents`.
fn damage_stored(contents: Str, damage: Damage) {
  main_host().edit_disk(disk => {
    for path in disk.files.keys() {
      if not path.contains("/blobs/") or not disk.files[path].starts_with(contents) { continue }
      match damage {
        :deleted => disk.files.swap_remove(path)
        :cut_short => disk.files[path].truncate(contents.size - 1)
        :changed => disk.files[path][0] ^= 1
      }
    }
  })
}

test "a file is accepted only with the path and the digest in the manifest" {
  with_server(() => {
    ann = sign_up("ann")
    id = start_draft(ann, "lib/50%é#.js=one empty=")
    expect upload(ann, id, "other.js", "one").status() == 404
    expect upload(ann, id, "lib/50%é#.js", "two").status() == 422
    expect missing(ann, id) == `["lib/50%é#.js","empty"]`

    for _ in 0..2 {
      expect upload(ann, id, "lib/50%é#.js", "one").status() == 204
    }

    expect upload(ann, id, "empty", "").status() == 204
    expect missing(ann, id) == "[]"
  })
}

test "a developer uploads the same bytes once, but can't use another developer's" {
  with_server(() => {
    (ann, bo) = (sign_up("ann"), sign_up("bo"))
    expect upload(ann, start_draft(ann, "a.js=one"), "a.js", "one").status() == 204
    expect missing(ann, start_draft(ann, "moved.js=one b.js=two")) == `["b.js"]`
    expect missing(bo, start_draft(bo, "a.js=one")) == `["a.js"]`
  })
}

test "uploading a file again mends a stored copy that's lost or damaged" {
  (damage, is_discarded) = (each(Damage.all), each(false, true))
  with_server(() => {
    (ann, rae) = (sign_up("ann"), hire("rae", :reviewer))
    first = submit_app(ann, "main.js=start()")
    damage_stored("start()", damage)
    expect download(rae, first).status() == 503

    second = start_draft(ann, "main.js=start()")
    expect upload(ann, second, "main.js", "other()").status() == 422
    expect download(rae, first).status() == 503
    expect upload(ann, second, "main.js", "start()").status() == 204
    if is_discarded {
      expect discard(ann, second).status() == 204
    } else {
      expect submit(ann, second).status() == 200
    }

    for _ in 0..2 {
      expect download(rae, first).body == "start()"
      if not is_discarded { expect download(rae, second).body == "start()" }
      send_sigterm()
      start([])
    }
  })
}

type Which = Int where 0 <= it <= 1

// `send` uploads a file to a new draft, which is then submitted or discarded.
type FileStep = send(Which, is_right: Bool, is_discarded: Bool) | damage(Which, Damage) | restart

test "every app has a file's bytes from its upload until the disk next fails" (
  steps: [FileStep; 8],
) {
  set_time_limit(120s)
  contents = ["start()", "draw()"]
  with_server(() => {
    (ann, admin) = (sign_up("ann"), log_in("admin"))
    var apps = [0, 1].map(at => (submit_app(ann, "main.js={contents[at]}"), at))
    var is_sound = [true, true]
    for step in steps {
      match step {
        :send(which, is_right, is_discarded) => {
          draft = start_draft(ann, "main.js={contents[which]}")
          reply = upload(ann, draft, "main.js", contents[if is_right { which } else { 1 - which }])
          expect reply.status() == if is_right { 204 } else { 422 }
          if is_right { is_sound[which] = true }
          if is_discarded {
            expect discard(ann, draft).status() == 204
          } else {
            expect submit(ann, draft).status() == 200
            apps.push((draft, which))
          }
        }
        :damage(which, damage) => {
          damage_stored(contents[which], damage)
          is_sound[which] = false
        }
        :restart => {
          kill()
          start([])
        }
      }

      for (app, which) in apps {
        reply = download(admin, app)
        if is_sound[which] {
          expect reply.body == contents[which]
        } else {
          expect reply.status() == 503
        }
      }
    }
  })
}

test "a file that's uploaded again counts once, even at the quota" {
  (listing, damage) = (each("a=123456 b=7890", "a=123456 b=7 c=8"), each(Damage.all))
  with_small_quotas(() => {
    ann = sign_up("ann")
    draft = upload_app(ann, listing)
    for _ in 0..3 {
      expect upload(ann, draft, "a", "123456").status() == 204
      damage_stored("123456", damage)
    }

    expect discard(ann, draft).status() == 204
    _ = upload_app(ann, listing.replace("123456", "654321"))
  })
}

test "uploading a healthy file again breaks no download that's under way" {
  with_server(() => {
    (ann, rae) = (sign_up("ann"), hire("rae", :reviewer))
    (app, draft) = (submit_app(ann, "main.js=start()"), start_draft(ann, "main.js=start()"))
    _ = at_once(4, at => {
      for _ in 0..5 {
        if at == 0 {
          expect upload(ann, draft, "main.js", "start()").status() == 204
        } else {
          expect download(rae, app).body == "start()"
        }
      }
    })
  })
}

test "whatever fails while a file is uploaded again, it still downloads" {
  with_server(() => {
    (ann, rae) = (sign_up("ann"), hire("rae", :reviewer))
    (app, draft) = (submit_app(ann, "main.js=start()"), start_draft(ann, "main.js=start()"))
    _ = simulate(() => upload(ann, draft, "main.js", "start()"))
    expect download(rae, app).body == "start()"
  })
}
