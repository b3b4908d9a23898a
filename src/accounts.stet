// Signing up, logging in and giving out roles.
import json { Json }
import settings
import server/http { Anyone, NoLimit, Request, Response, SignedIn }
import server/members
import server/verbs { Verbs }
import ./access { NamedAdmin, Reviewer }
import ./roles { Role }
import ./room { room_for }
import ./state { database }

pub fn add_routes(edit router: http.Router<Text>) {
  router.write("POST /logout", log_out)
  router.write("PUT /members/:id/role", set_role)

  // These hash a password, so they get a longer time limit.
  router.with(members.slow, group => {
    group.write("POST /join", join)
    group.write("POST /login", log_in)
  })
}

// server/members limits the rate of these two itself.
fn join(_: Anyone<NoLimit>, request: Request) -> Response {
  room_for(:developer).check()
  members.sign_up_by_name(request, database)
}

fn log_in(_: Anyone<NoLimit>, request: Request) -> Response {
  members.log_in_by_name(request, database)
}

fn log_out(caller: SignedIn<Text>, request: Request) -> Response {
  members.log_out(request, caller, database)
}

data NewRole is Json { role: Role }

fn set_role(caller: Reviewer, request: Request, id: Str, new: NewRole) -> Response {
  named = settings.Given<NamedAdmin>.get()
  permission = access.permission_to_set_role(caller, named, id, new.role)
  database.write(request, caller, (_, tx) => {
    members.set_role(edit tx, id, new.role.rank, permission, database)
    http.empty(204)
  })
}
