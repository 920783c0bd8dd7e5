// Signing up, logging in and out, and deleting an account.
import error
import json { Json }
import settings
import server/account
import server/http { Anyone, NoLimit, Request, Response, SignedIn }
import server/members
import server/verbs { Verbs }
import ./access { Invitation }
import ./clubs
import ./no_body { NoBody }
import ./state { database }

pub fn add_routes(edit router: http.Router<Text>) {
  router.write("POST /logout", log_out)

  // These hash a password, so they get a longer time limit.
  router.with(members.slow, group => {
    group.write("POST /join", join)
    group.write("POST /login", log_in)
    group.write("DELETE /me", delete_account)
  })

  database.background(
    edit router,
    operator => members.clean_up_removed(operator, database, clubs.leave_next_club),
  )
}

// One that can't be read as text is no invitation.
fn invitation_in(request: Request) -> Text? {
  account.text_if_sent(request, "invitation") catch error.Error { status: 400 | 415, .. } { none }
}

// server/members limits these two itself.
fn join(_: Anyone<NoLimit>, request: Request) -> Response {
  // This comes first, so that a stranger can't learn which names are taken.
  settings.Given<Invitation>.get().require_match(invitation_in(request))
  members.sign_up_by_name(request, database)
}

fn log_in(_: Anyone<NoLimit>, request: Request) -> Response {
  members.log_in_by_name(request, database)
}

fn log_out(caller: SignedIn<Text>, request: Request, _: NoBody) -> Response {
  members.log_out(request, caller, database)
}

// A grace is how long after logging in the library takes a member's word, and doesn't look at their
// password at all, even if it's wrong. With none, it always checks.
const grace_without_password = 10m
const no_grace = 0s

fn delete_account(caller: SignedIn<Text>, request: Request, body: http.Body) -> Response {
  password = account.password_if_sent(request)

  // That also finds none if it's misnamed or isn't text, which mustn't pass for leaving it out.
  is_left_out = password is none and says_nothing(body)
  grace = if is_left_out { grace_without_password } else { no_grace }
  members.delete_account(request, caller, password, database, grace)
}

data Deletion is Json { password: Text? }

// Whether the body is empty, `{}` or `{"password": null}`.
fn says_nothing(body: http.Body) -> Bool {
  if body.bytes.is_empty() { return true }
  deletion = json.decode_strict<Deletion>(body.bytes) catch _ { return false }
  deletion.password is none
}
