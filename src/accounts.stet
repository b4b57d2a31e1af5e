// Signing up, logging in and leaving.
import error
import json { Json }
import server/account
import server/http { Anyone, Later, NoLimit, Request, Response, SignedIn }
import server/members
import server/verbs { Verbs }
import ./state { database, State }

pub fn add_routes(edit router: http.Router<Text>) {
  router.write("POST /logout", log_out)

  // These hash a password, so they get a longer time limit.
  router.with(members.slow, group => {
    group.write("POST /join", join)
    group.write("POST /login", log_in)
    group.with(
      http.Options { ignores_unknown_names: true },
      inner => inner.write("DELETE /me", leave),
    )
  })

  database.background(edit router, operator => {
    members.clean_up_removed(operator, database, State.remove_some_of_member)
  })
}

// server/members limits these two itself.
fn join(_: Anyone<NoLimit>, request: Request) -> Response {
  members.sign_up_by_name(request, database)
}

fn log_in(_: Anyone<NoLimit>, request: Request) -> Response {
  members.log_in_by_name(request, database)
}

fn log_out(caller: SignedIn<Text>, request: Request) -> Response {
  members.log_out(request, caller, database)
}

data Leaving is Json { password: account.Password? }

// Ten minutes after logging in, a member has to send their password to do this. One that they send
// sooner is checked too.
fn leave(caller: SignedIn<Text>, request: Request, body: Later<Leaving>) -> Response {
  password = account.password_if_sent(request)
  if password is none and has_unreadable_password(body) {
    fail error.forbidden("the password must be a string", code: "bad_password")
  }

  password_grace = if password is none { 600s } else { 0s }
  members.delete_account(request, caller, password, database, password_grace)
}

// `password_if_sent` takes a password that isn't a string, such as a number, for none at all.
fn has_unreadable_password(body: Later<Leaving>) -> Bool {
  _ = body.read() catch failure { return error.field_of(failure) == "password" }
  false
}
