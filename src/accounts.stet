// Signing up, logging in and roles. Anyone may join, and shoppers need no account. There's no route
// to delete or rename an account, since either would let a seller shed their history.
import settings
import server/http { Anyone, IfSignedIn, NoLimit, Request, Response, SignedIn }
import server/members
import server/rules
import server/verbs { Verbs }
import ./state { database, moderator_role }

pub fn add_routes(edit router: http.Router<Text>) {
  router.write("POST /logout", log_out)

  // These hash a password, so they get a longer time limit.
  router.with(members.slow, group => {
    group.write("POST /join", join)
    group.write("POST /login", log_in)
  })
}

// server/members limits these two itself.
fn join(_: Anyone<NoLimit>, request: Request) -> Response {
  members.sign_up_by_name(request, database)
}

fn log_in(_: Anyone<NoLimit>, request: Request) -> Response {
  members.log_in_by_name(request, database)
}

fn log_out(caller: SignedIn<Text>, request: Request) -> Response {
  members.log_out(request, caller, database)
}

pub fn is_moderator(reader: IfSignedIn<Text>) -> Bool {
  reader.caller is some(caller) and caller.role >= moderator_role
}

// Makes this account an ordinary one. Its sessions can stay, since each request reads the role.
pub fn remove_moderator(name: Str) {
  member = database.members().any_by_name(name)
    else fail settings.invalid("REMOVE_MODERATOR", "no account has that name")
  if member.role == 0 { return }

  database.change(rules.no_caller(), (_, tx) => {
    tx.allow_when_full()  // Otherwise a thief could keep the role by filling the server.
    members.set_role(edit tx, member.id, 0, members.allowed_by_app(), database)
  })
}
