// Signing in and out, and giving out roles.
import server/scenarios { send_sigterm, start }
import ../main { with_server }
import ../roles { Role }
import ./readings { is_refused }
import ./steps {
  at_once, hire, id_of, join, log_in, post_component, set_role, set_verdict, sign_up,
}

with scenarios

test "signing out ends just that session, even after a restart" {
  with_server(() => {
    _ = sign_up("ann")
    (first, second) = (log_in("ann"), log_in("ann"))
    expect second.post("/logout", "").status() == 204
    for _ in 0..2 {
      expect second.get("/submissions").status() == 401
      expect first.get("/submissions").status() == 200
      send_sigterm()
      start([])
    }
  })
}

test "only an admin gives a role, or takes it away" {
  with_server(() => {
    (admin, sam) = (log_in("admin"), hire("sam", :senior))
    (rae, id) = join("rae")
    for by in [rae, sam] { expect set_role(by, id, "reviewer").status() == 403 }
    expect rae.get("/reviews").status() == 403

    expect set_role(admin, id, "reviewer").status() == 204
    expect rae.get("/reviews").status() == 200
    expect set_role(admin, id, "developer").status() == 204
    expect rae.get("/reviews").status() == 403
    expect set_role(admin, "nobody", "reviewer").status() == 404
  })
}

fn restart_naming(name: Str) {
  send_sigterm()
  start(["ADMIN_NAME={name}", "ADMIN_PASSWORD={name} password"])
}

test "the admin who's named at a restart lowers the old one, for good" {
  with_server(() => {
    leaked = log_in("admin")
    sdk = post_component(leaked, "a=1").text_at("id")
    restart_naming("admin2")
    admin2 = log_in("admin2")
    for by in [leaked, admin2] {
      expect is_refused(set_role(by, id_of("admin2"), "developer"), 403, "outranked")
    }

    expect set_role(admin2, id_of("admin"), "developer").status() == 204
    for former in [leaked, log_in("admin")] {
      expect former.get("/reviews").status() == 403
      expect set_verdict(former, sdk, "approved").status() == 403
    }

    restart_naming("admin")
    expect log_in("admin").get("/reviews").status() == 403
    expect set_role(log_in("admin"), id_of("admin2"), "developer").status() == 403
  })
}

test "an admin can make another admin, but only the named one lowers one" {
  with_server(() => {
    (admin, bea, cy) = (log_in("admin"), hire("bea", :admin), hire("cy", :admin))
    sdk = post_component(admin, "a=1").text_at("id")
    expect is_refused(set_role(bea, id_of("cy"), "reviewer"), 403, "outranked")
    expect set_role(admin, id_of("cy"), "reviewer").status() == 204
    expect cy.get("/reviews").status() == 200 and set_verdict(cy, sdk, "approved").status() == 403
  })
}

test "a named account that's made an admin later can't lower one" {
  with_server(() => {
    (admin, bea) = (log_in("admin"), sign_up("bea"))
    restart_naming("bea")
    expect set_role(admin, id_of("bea"), "admin").status() == 204
    expect is_refused(set_role(bea, id_of("admin"), "developer"), 403, "outranked")
  })
}

test "when two admins lower each other at once, the named one stays" {
  with_server(() => {
    (admins, ids) = ([log_in("admin"), hire("bea", :admin)], [id_of("admin"), id_of("bea")])
    statuses = at_once(2, at => set_role(admins[at], ids[1 - at], "developer").status())
    expect statuses == [204, 403]
    expect admins.map(it => it.get("/reviews").status()) == [200, 403]
  })
}

type Account = Int where 0 <= it <= 2
type RoleStep = give(by: Account, to: Account, Role) | restart_naming(Account)

// The last is an address, which the library looks up in its own way.
const account_names: List<Text> = ["admin", "bea", "cy@example.com"]

test "only the admin who's named at this start lowers an admin, and never themselves" (
  steps: [RoleStep; 12],
) {
  set_time_limit(120s)
  with_server(() => {
    clients = [log_in("admin"), hire(account_names[1], :admin), hire(account_names[2], :admin)]
    ids = account_names.map(id_of)
    var roles = [Role.admin; 3], named: Int? = 0
    for step in steps {
      match step {
        :give(by, to, role) => {
          lowers_another = named == by and to != by and role is not :admin
          is_allowed = roles[by] is :admin and (roles[to] is not :admin or lowers_another)
          expect set_role(clients[by], ids[to], role.name).status()
            == if is_allowed { 204 } else { 403 }
          if is_allowed { roles[to] = role }
        }
        :restart_naming(at) => {
          restart_naming(account_names[at].upper_ascii())
          named = if roles[at] is :admin { at } else { none }
        }
      }

      for at, client in clients {
        expect (client.get("/reviews").status() == 200) == (roles[at] is not :developer)
        expect (set_verdict(client, "none", "pending").status() == 404)
          == (roles[at] is :senior | :admin)
      }

      expect roles.has(:admin)
    }
  })
}
