// Bans on a full disk. The scripts in test/ and slow/ fill the memory.
import server/scenarios { TestClient, main_host, power_loss, start }
import ../main { with_server }
import ./readings { apps_in }
import ./steps {
  add_component, decide, hire, post_component, post_manifest, set_verdict, sign_up, submit_app,
  upload,
}

with scenarios

fn listing_of(file_count: Size, contents: Str) -> Text {
  List.filled_by(file_count, at => "{at}={contents}").join(" ")
}

// Fills the disk, and then the part of the store's reserve that any change by staff may use.
fn fill_store(senior: TestClient) {
  main_host().edit_disk(disk => disk.free_bytes = 0)
  for file_count in [1_000, 100, 10, 1] {
    for version in 0..100 {
      if post_component(senior, listing_of(file_count, "v{version}")).status() == 507 { break }
    }
  }

  expect post_component(senior, "0=last").status() == 507
}

test "a ban works when the store is full" {
  set_time_limit(120s)
  listing = listing_of(each(1, 20_000), "1")
  with_server(() => {
    (ann, sam) = (sign_up("ann"), hire("sam", :senior))
    (id, app) = (add_component(sam, listing, "approved"), submit_app(ann, "x/spy=1"))
    fill_store(sam)
    expect post_manifest(ann, "b=2").status() == 507

    ban = set_verdict(sam, id, "banned")
    expect ban.status() == 200 and apps_in(ban) == [(app, 1)]
    expect sam.get("/reviews/{app}").text_at("banned.0.path") == "x/spy"
  })
}

test "a ban with any reason works on a full disk, even once staff have used their reserve" {
  set_time_limit(120s)
  (is_filled_by_staff, has_key) = (each(false, true), each(false, true))
  with_server(() => {
    (ann, sam) = (sign_up("ann"), hire("sam", :senior))
    (id, app) = (add_component(sam, "spy=1", "approved"), submit_app(ann, "x/spy=1"))
    if is_filled_by_staff { fill_store(sam) }
    main_host().edit_disk(disk => disk.free_bytes = 0)
    for length in [2_000, 1_000, 500, 250, 100, 1] {
      expect set_verdict(sam, id, "pending").status() == 200
      reason = "😀".repeat(length)
      senior = if has_key { sam.with_header("idempotency-key", "{length}") } else { sam }
      ban = set_verdict(senior, id, "banned", reason)
      expect ban.status() == 200 and apps_in(ban) == [(app, 1)]
      expect sam.get("/components/{id}").json_at("component") == ban.json_at("component")
      kept = ban.text_at("component.ruling.reason")
      expect kept == reason or (is_filled_by_staff and kept == "😀".repeat(50))
    }
  })
}

type Filler = uploads | manifests | components

// Adds this much, and returns the status.
fn add_bulk(filler: Filler, ann: TestClient, sam: TestClient, size: Size, number: Int) -> Int {
  listing = listing_of(size, "{size}-{number}")
  match filler {
    :manifests => post_manifest(ann, listing).status()
    :components => post_component(sam, listing).status()
    :uploads => {
      contents = "{number}".pad_start(size * 100, fill: '0')
      draft = post_manifest(ann, "a={contents}")
      if draft.status() != 201 { return draft.status() }
      upload(ann, draft.text_at("id"), "a", contents).status()
    }
  }
}

test "a ban works after a crash, whichever of the service's users filled the disk" {
  set_time_limit(120s)
  first = each(Filler.all)
  with_server(() => {
    (ann, sam) = (sign_up("ann"), hire("sam", :senior))
    (id, app) = (add_component(sam, "spy=1", "approved"), submit_app(ann, "x/spy=1"))
    main_host().edit_disk(disk => disk.free_bytes = 3_500_000)
    for filler in [first, :manifests, :components] {
      for size in [2_000, 101] {
        var number = 0
        while add_bulk(filler, ann, sam, size, number) != 507 { number += 1 }
      }
    }

    power_loss()
    start([])
    ban = set_verdict(sam, id, "banned", "😀".repeat(2_000))
    expect ban.status() == 200 and apps_in(ban) == [(app, 1)]
    expect ban.text_at("component.ruling.reason") == "😀".repeat(2_000)
    expect decide(sam, app, "rejected").status() == 200
    _ = add_component(sam, "track=2", "banned")
  })
}

fn free_bytes() -> Int { main_host().edit_disk(disk => disk.free_bytes) }

// The reserve has to last for every verdict until the disk is mended.
test "verdicts take little disk, however large their component is" {
  set_time_limit(120s)
  listing = listing_of(each(1, 100, 2_000), "1")
  with_server(() => {
    sam = hire("sam", :senior)
    id = post_component(sam, listing).text_at("id")
    before = free_bytes()
    for _ in 0..20 {
      for verdict in ["approved", "banned", "pending"] {
        expect set_verdict(sam, id, verdict).status() == 200
      }
    }

    expect before - free_bytes() < 100_000
  })
}
