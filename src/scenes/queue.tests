// The reviewers' list of submitted apps.
import server/scenarios { power_loss, start }
import ../main { with_server }
import ./readings { column, is_last }
import ./set_ups { set_up_maps, set_up_versions, version_1 }
import ./steps { decide, hire, submit_app, withdraw }

with scenarios

test "the queue of one status has full pages, and keeps its place as apps are decided" {
  with_server(() => {
    (ann, rae, _, first) = set_up_maps()
    [second, third, fourth, fifth] = List.filled_by(4, _ => submit_app(ann, version_1)) else {
      panic("there are four")
    }

    expect decide(rae, third, "rejected").status() == 200
    page = rae.get("/reviews?status=waiting&limit=2")
    expect column(page, "id") == [fifth, fourth]
    for app in column(page, "id") { expect decide(rae, app, "rejected").status() == 200 }
    next = rae.get("/reviews?status=waiting&limit=2&from={page.text_at("next")}")
    expect column(next, "id") == [second, first] and is_last(next)

    expect decide(rae, third, "waiting").status() == 200
    expect column(rae.get("/reviews?status=waiting"), "id") == [third, second, first]
    rejected = rae.get("/reviews?status=rejected&limit=2")
    expect column(rejected, "id") == [fifth, fourth] and is_last(rejected)
    expect column(rae.get("/reviews"), "id") == [fifth, fourth, third, second, first]
  })
}

test "the queue refuses any other status" {
  with_server(() => {
    rae = hire("rae", :reviewer)
    for status in ["draft", "", "Waiting", "approved", "waiting,rejected"] {
      expect rae.get("/reviews?status={status}").status() == 400
    }
  })
}

test "the queue leaves out a withdrawn app unless it's asked for, even after a restart" {
  with_server(() => {
    (ann, rae, ids) = set_up_versions()
    expect withdraw(ann, ids[3]).text_at("status") == "withdrawn"
    for _ in 0..2 {
      expect column(ann.get("/submissions"), "status")
        == ["waiting", "waiting", "withdrawn", "waiting", "waiting"]
      expect column(rae.get("/reviews"), "version") == ["5", "4", "2", "1"]
      expect column(rae.get("/reviews?status=waiting"), "version") == ["5", "4", "2", "1"]
      expect column(rae.get("/reviews?status=withdrawn"), "version") == ["3"]
      power_loss()
      start([])
    }
  })
}

test "the queue has full pages, and keeps its place as apps are withdrawn" {
  with_server(() => {
    (ann, rae, ids) = set_up_versions()
    page = rae.get("/reviews?limit=2")
    expect column(page, "version") == ["5", "4"]
    for version in [4, 3] { expect withdraw(ann, ids[version]).status() == 200 }
    next = rae.get("/reviews?limit=2&from={page.text_at("next")}")
    expect column(next, "version") == ["2", "1"] and is_last(next)
    expect column(rae.get("/reviews?limit=2"), "version") == ["5", "2"]

    expect withdraw(ann, ids[1]).status() == 200 and is_last(rae.get("/reviews?limit=2"))
    withdrawn = rae.get("/reviews?status=withdrawn&limit=2")
    expect column(withdrawn, "version") == ["4", "3"]
    for version in [5, 2] { expect withdraw(ann, ids[version]).status() == 200 }
    rest = rae.get("/reviews?status=withdrawn&limit=2&from={withdrawn.text_at("next")}")
    expect column(rest, "version") == ["2", "1"] and is_last(rest)
  })
}
