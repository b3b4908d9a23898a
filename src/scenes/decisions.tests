// Who may decide on an app, what they may send, and what its developer is told.
import server/scenarios
import ../components { Verdict }
import ../main { with_server }
import ../roles { Role }
import ../statuses { Status }
import ./readings { is_refused, status_of }
import ./set_ups { own_files, set_up_maps }
import ./steps {
  decide, id_of, join, log_in, put_decision, set_role, set_verdict, submit_app, upload_app,
}

with scenarios

test "a developer is told the latest decision and its reason, but not who made it" {
  with_server(() => {
    (ann, rae, _, app) = set_up_maps()
    rae_id = id_of("rae")
    decided = decide(rae, app, "rejected", reason: "Crashes at start")
    expect decided.status() == 200 and decided.text_at("ruling.by") == rae_id
    expect decided.text_at("ruling.reason") == "Crashes at start"
    expect rae.get("/reviews/{app}").json_at("ruling") == decided.json_at("ruling")

    (own, list) = (ann.get("/submissions/{app}"), ann.get("/submissions"))
    expect own.text_at("submission.status") == "rejected"
    expect own.text_at("reason") == "Crashes at start"
    for summary in [own.json_at("submission"), list.json_at("items.0")] {
      expect summary == decided.json_at("submission")
    }

    expect not own.contains(rae_id) and not list.contains(rae_id)

    expect decide(rae, app, "waiting").text_at("submission.status") == "waiting"
    expect ann.get("/submissions/{app}").text_at("reason") == ""
    expect rae.get("/reviews/{app}").text_at("ruling.by") == rae_id
  })
}

test "nobody decides on a draft, an unknown app or their own, whatever they send" {
  with_server(() => {
    (ann, rae, _, app) = set_up_maps()
    admin = log_in("admin")
    (draft, admins, raes) =
      (upload_app(ann, "a=1"), submit_app(admin, "a=1"), submit_app(rae, "a=1"))
    for status in ["accepted", "rejected", "waiting", "draft"] {
      expect decide(ann, app, status).status() == 403
      expect decide(ann, raes, status).status() == 403
      expect is_refused(decide(admin, admins, status), 403, "own_app")
      expect is_refused(decide(rae, raes, status), 403, "own_app")
      for id in [draft[..], "unknown"] { expect decide(rae, id, status).status() == 404 }
    }

    for id in [app, admins, raes] { expect rae.get("/reviews/{id}").json_at("ruling") == "null" }
  })
}

test "a decision needs a known status, and its reason has at most 2,000 characters" {
  with_server(() => {
    (_, rae, _, app) = set_up_maps()
    for status in ["draft", "approved", ""] { expect decide(rae, app, status).status() == 400 }
    expect put_decision(rae, app, "\{}").status() == 400
    for (length, status, then) in [(2_001, 400, "waiting"), (2_000, 200, "rejected")] {
      reply = decide(rae, app, "rejected", reason: "é".repeat(length))
      expect reply.status() == status and status_of(rae, app) == then
    }
  })
}

test "a decision with another status is told just the three that it may have" {
  with_server(() => {
    (_, rae, _, app) = set_up_maps()
    for status in [`"approved"`, `"draft"`, `"withdrawn"`, "3"] {
      refused = put_decision(rae, app, `{"status":` + status + "}")
      expect refused.status() == 400 and refused.text_at("field") == "status"
      expect status_of(rae, app) == "waiting"
      message = refused.text_at("message")
      expect not message.contains("draft") and not message.contains("withdrawn")
      if status != "3" {
        expect ["accepted", "rejected", "waiting"].all(word => message.contains(word))
      }
    }
  })
}

test "each input of a few words is refused with a message that names just those that it takes" {
  words =
    Status.all.map(it => it.name) + Verdict.all.map(it => it.name) + Role.all.map(it => it.name)
  input = each("decision", "queue", "verdict", "role")
  with_server(() => {
    (_, rae, sdk, app) = set_up_maps()
    admin = log_in("admin")
    (_, member) = join("bo")
    replies = Map.of(
      words + ["nonsense"],
      word => (
        word,
        match input {
          "decision" => decide(rae, app, word)
          "queue" => rae.get("/reviews?status={word}")
          "verdict" => set_verdict(admin, sdk, word)
          else => set_role(admin, member, word)
        },
      ),
    )

    taken = words.filter(word => replies[word].status() != 400)
    for _, reply in replies {
      if reply.status() != 400 { continue }
      named = words.filter(word => reply.text_at("message").contains(word))
      expect named == taken or (input == "queue" and named.is_empty())  // A query may name none.
    }
  })
}

test "a decision lists only the app's own paths, and only if it accepts" {
  with_server(() => {
    (_, rae, _, app) = set_up_maps()
    for path in ["nope.js", "Main.js", "sdk/", "../main.js", ""] {
      refused = decide(rae, app, "accepted", own_files + [path])
      expect refused.status() == 400 and refused.text_at("field") == "reviewed[2]"
    }

    for status in ["rejected", "waiting"] {
      expect decide(rae, app, status, ["main.js"]).status() == 400
    }

    expect rae.get("/reviews/{app}").json_at("ruling") == "null"
    expect put_decision(rae, app, `{"status":"rejected","reviewed":[]}`).status() == 200
  })
}
