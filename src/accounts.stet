// Signing up, logging in and out, and roles.
import error
import json { Json }
import server/http { Anyone, NoLimit, Request, Response, SignedIn }
import server/members
import server/verbs { Verbs }
import ./access { Operator, Role }
import ./room
import ./state { database }

pub fn add_routes(edit router: http.Router<Text>) {
  router.write("POST /logout", log_out)
  router.write("PUT /members/:name/role", set_role)

  // These hash a password, so they get a longer time limit.
  router.with(members.slow, group => {
    group.write("POST /join", join)
    group.write("POST /login", log_in)
  })
}

// server/members limits the rate of these two itself.
fn join(_: Anyone<NoLimit>, request: Request) -> Response {
  members.sign_up_by_name(request, database)
}

fn log_in(_: Anyone<NoLimit>, request: Request) -> Response {
  members.log_in_by_name(request, database)
}

fn log_out(caller: SignedIn<Text>, request: Request) -> Response {
  members.log_out(request, caller, database)
}

data NewRole is Json { role: Role }

// The queue tries a guest's scans as soon as their role is raised.
fn set_role(operator: Operator, request: Request, name: Str, new: NewRole) -> Response {
  room.write(request, operator, (_, tx) => {
    // `by_name` skips an email address that wasn't confirmed, and here none ever is.
    member = error.found(tx.members.any_by_name(name))
    members.set_role(edit tx, member.id, new.role.rank, members.as_staff(operator), database)
    http.empty(204)
  })
}
