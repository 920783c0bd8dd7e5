// Signing up, logging in and out, and deleting an account.
import error
import json { Json }
import settings
import server/account
import server/http { Anyone, NoLimit, Request, Response, SignedIn }
import server/members
import server/verbs { Verbs }
import ./access { Invitation }
import ./clubs
import ./no_body { NoBody }
import ./state { database }

pub fn add_routes(edit router: http.Router<Text>) {
  router.write("POST /logout", log_out)

  // These hash a password, so they get a longer time limit.
  router.with(members.slow, group => {
    group.write("POST /join", join)
    group.write("POST /login", log_in)
    group.write("DELETE /me", delete_account)
  })

  database.background(
    edit router,
    operator => members.clean_up_removed(operator, database, clubs.leave_next_club),
  )
}

// One that can't be read as text is no invitation.
fn invitation_in(request: Request) -> Text? {
  account.text_if_sent(request, "invitation") catch error.Error { status: 400 | 415, .. } { none }
}

// server/members limits these two itself.
fn join(_: Anyone<NoLimit>, request: Request) -> Response {
  // This comes first, so that a stranger can't learn which names are taken.
  settings.Given<Invitation>.get().require_match(invitation_in(request))
  members.sign_up_by_name(request, database)
}

fn log_in(_: Anyone<NoLimit>, request: Request) -> Response {
  members.log_in_by_name(request, database)
}

fn log_out(caller: SignedIn<Text>, request: Request, _: NoBody) -> Response {
  members.log_out(request, caller, database)
}

data Deletion is Json { password: Text? }

// `password_if_sent` also finds none in a body that has one in the wrong form, so it can't tell.
fn sends_no_password(body: http.Body) -> Bool {
  if body.bytes.is_empty() { return true }
  deletion = json.decode_strict<Deletion>(body.bytes) catch _ { return false }
  deletion.password is none
}

// For ten minutes after logging in, a member can do this without sending their password.
fn delete_account(caller: SignedIn<Text>, request: Request, body: http.Body) -> Response {
  password = account.password_if_sent(request)
  password_grace = if sends_no_password(body) { 600s } else { 0s }
  members.delete_account(request, caller, password, database, password_grace)
}
