// Signing up, logging in and out, and roles. Anyone can sign up, so the accounts that no operator
// has let in are limited in number, and don't last.
import error
import json { Json }
import server/http { Anyone, NoLimit, Request, Response, SignedIn }
import server/jobs
import server/members
import server/saved_state { Draft, Tx }
import server/verbs { Verbs }
import ./access { Operator, Role }
import ./room
import ./state { State, Stranger, database, max_strangers }

pub fn add_routes(edit router: http.Router<Text>) {
  router.write("POST /logout", log_out)
  router.write("PUT /members/:name/role", set_role)

  // These hash a password, so they get a longer time limit.
  router.with(members.slow, group => {
    group.write("POST /join", join)
    group.write("POST /login", log_in)
  })

  router.background(() => {
    jobs.when_due(database, state => state.strangers.times(it => it.removal), remove_stranger)
  })

  // A stranger has no other rows, but the library keeps a note of each removal until this has run.
  members.on_removed(edit router, database, (_, _, _) => {})
}

// server/members limits the rate of these two itself.
fn join(_: Anyone<NoLimit>, request: Request) -> Response {
  login = members.login_in(request, "name")
  check_room_to_join(database.state())  // so that a flood of joins hashes no passwords
  members.sign_up_and_log_in(request, login, database, (Draft { state, tx }, member) => {
    check_room_to_join(state)
    state.strangers.insert(member.id, Stranger { joined_at: tx.now })
    member.to_member().to_response()
  })
}

fn check_room_to_join(state: State) {
  if state.strangers.size() >= max_strangers {
    fail error.new(429, "Too many accounts are waiting for a role.", code: "too_many")
  }
}

fn remove_stranger(edit state: State, edit tx: Tx, id: Str) {
  state.strangers.remove(id)
  members.remove_account(edit tx, id, members.allowed_by_app(), database)
}

fn log_in(_: Anyone<NoLimit>, request: Request) -> Response {
  members.log_in_by_name(request, database)
}

fn log_out(caller: SignedIn<Text>, request: Request) -> Response {
  members.log_out(request, caller, database)
}

data NewRole is Json { role: Role }

// The queue tries a guest's scans as soon as their role is raised.
fn set_role(operator: Operator, request: Request, name: Str, new: NewRole) -> Response {
  room.write(request, operator, (state, tx) => {
    // `by_name` skips an email address that wasn't confirmed, and here none ever is.
    member = error.found(tx.members.any_by_name(name))
    members.set_role(edit tx, member.id, new.role.rank, members.as_staff(operator), database)
    if access.is_let_in(new.role.rank) { state.strangers.remove(member.id) }
    http.empty(204)
  })
}
