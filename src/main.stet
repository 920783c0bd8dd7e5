// A slow bonsai game, whose trees pass from one member of a club to the next.
//
// What must never happen, and what stops it:
// - A cut takes too much or too little, a tree grows wood that it hasn't paid for, or a bend sets
//   too soon. The claims in tree.stet rule those out, and only that module can change a tree.
// - A strip changes more than one limb's awake buds, or ends a pinch. `Tree.strip` proves that it
//   doesn't, and single actions, trials and plans all reach it through `Bonsai.act`.
// - A route saves an older copy of a tree, the wrong member works on one, a pinch is undone, a
//   season comes early, a member takes another's place in the order, or a record is rewritten.
//   `State.rules` refuses those, and it's proved that no route or job tries.
// - A year is recorded with a bend that could still spring back. `State.rules` only takes the
//   tree's last `year_score`, and `judged_bends_last` in tree.stet proves that its bends have set.
// - A caretaker hands on a scar that their year wasn't charged for. `year_score` proves its count.
// - A limb changes without a record of it. `State.add_to_change` writes one in the same change.
// - A route ignores its body, and does what wasn't meant. One that has no use for a body takes
//   `NoBody`, and main.tests sends bad ones to every route.
// - A trial saves something. It's a `read` route, so that wouldn't compile.
// - A plan is half done, or differs from its steps or its trial. It's one change, `save_plan` in
//   plans.stet proves what it saves and replies, and `State.rules` gives a changed tree a new
//   revision. Its records are made a step at a time, which plans.tests compares with single
//   actions.
// - Someone outside a club sees its rows. They're `Private`, and the claim below lists what can
//   look inside them.
// - A reply gives away a tree's seed, or a club's code to anyone but its judge. secrets.stet and
//   clubs.stet prove that the views don't, and secrets.tests tries every route.
// - A tree ages on a seed that a member could guess. Callers of `turn_season` prove that it
//   doesn't.
// - A stranger signs up while an invitation is set. The claims below put its check before every
//   sign-up. Only access.stet may read its text.
// - A wrong password deletes an account. accounts.tests draws some, and sends them in several ways.
// - A few accounts' trees fill the memory. They're kept on disk, and test/crowd.stet tries it.
// - A deleted account stays in a club for lack of memory. `State.rules` proves that no change edits
//   the trees of two clubs, and test/leaver.stet tries it.

import cores
import settings
import system
import server/account
import server/auth
import server/config
import server/http
import server/members
import server/private_rows
import server/saved_state
import server/saved_state_disk
import ./access
import ./accounts
import ./care
import ./clubs
import ./plans
import ./records
import ./seasons
import ./secrets
import ./state { database }
import ./trees

// These are the only ways to look inside a club's rows.
claim never uses private_rows.read_as except [
  access.admit,
  access.club_with_code,
  access.for_season,
  state.State.add_to_change,
  state.State.rules,
]

// Nobody gets an account until their invitation has been accepted.
claim before members.sign_up_by_name(_, _) inside accounts.join {
  access.Invitation.require_match returned _
}

claim never uses account.sign_up_with_rules except [members.sign_up_by_name]

fn add_routes(edit router: http.Router<Text>) {
  accounts.add_routes(edit router)
  clubs.add_routes(edit router)
  trees.add_routes(edit router)
  care.add_routes(edit router)
  plans.add_routes(edit router)
  records.add_routes(edit router)
  seasons.add_job(edit router)
  router.health("/healthz", () => true)
}

fn sign_in(request: http.SignInRequest) -> auth.SignIn<Text> {
  members.identify_caller(request, database.members())
}

// HOSTS lists the names that the server answers to, and DATA is the folder for its data.
fn main() {
  system.private_file_modes()  // so that this machine's other users can't read what it saves
  host = settings.host("HOST") else "127.0.0.1"
  port = settings.port("PORT") else 8080
  invitation = access.Invitation.from_settings()

  http_config = http.Config {
    max_body: 65_536,
    logged_params: ["club", "tree", "limb"],  // The log shows these, so they mustn't be secrets.
  }

  // Check the settings first, since opening the data may upgrade it, and that can't be undone.
  http_config.validate(host)
  with settings.Given = settings.give(invitation),
      saved_state.Store = saved_state_disk.open(database) {
    // Up to four cores serve requests. They share what's provided above, and each has its own
    // copy of anything that's created inside this call.
    cores.each(config.core_count(port), _ => {
      http.serve(
        host,
        port,
        http_config,
        sign_in,
        http.coded_errors,
        add_routes,
        store: database.upkeep(),
      )
    })
  }
}
