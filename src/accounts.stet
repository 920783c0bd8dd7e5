// Signing up, logging in and leaving.
import error
import settings
import server/account
import server/http { Anyone, NoLimit, Request, Response, SignedIn }
import server/members
import server/verbs { Verbs }
import ./access { Invitation }
import ./clubs
import ./no_body { NoBody }
import ./state { database }

pub fn add_routes(edit router: http.Router<Text>) {
  router.write("POST /logout", log_out)

  // These hash a password, so they get a longer time limit.
  router.with(members.slow, group => {
    group.write("POST /join", join)
    group.write("POST /login", log_in)
    group.write("DELETE /me", leave)
  })

  database.background(
    edit router,
    operator => members.clean_up_removed(operator, database, clubs.leave_next_club),
  )
}

// One that can't be read as text is no invitation.
fn invitation_in(request: Request) -> Text? {
  account.text_if_sent(request, "invitation") catch error.Error { status: 400 | 415, .. } { none }
}

// server/members limits these two itself.
fn join(_: Anyone<NoLimit>, request: Request) -> Response {
  // This comes first, so that a stranger can't learn which names are taken.
  settings.Given<Invitation>.get().admit(invitation_in(request))
  members.sign_up_by_name(request, database)
}

fn log_in(_: Anyone<NoLimit>, request: Request) -> Response {
  members.log_in_by_name(request, database)
}

fn log_out(caller: SignedIn<Text>, request: Request, _: NoBody) -> Response {
  members.log_out(request, caller, database)
}

// Ten minutes after logging in, a member has to send their password to do this.
fn leave(caller: SignedIn<Text>, request: Request) -> Response {
  password = account.password_if_sent(request)
  members.delete_account(request, caller, password, database, password_grace: 600s)
}
