// The stored data, and the rules that it follows. Each change is synced to a log on disk before its
// response is sent.
import server/private_rows { Private }
import server/saved_state { Tx }
import server/store
import ./club { Club }

pub data ClubIndexes { code: store.Index<Text>, member: store.Index<Text> }

pub ClubIndexes is store.Indexes<Text, Private<Club>> {
  fn add_keys(edit self, _id: Text, stored: Private<Club>) {
    @code.add_unique(stored.read_for_index(@code).code)
    for member in stored.read_for_index(@member).members { @member.add(member.id) }
  }
}

// Every row is owned by its club, and can only be looked into through access.stet.
pub type State {
  pub clubs: store.Table<Text, Private<Club>, store.InMemory, ClubIndexes> = store.Table(),
}

pub State is store.Tables

pub const database = saved_state.Database<State>.new()

pub State is saved_state.Stored {
  keeps_members = true

  // This runs after every change, whichever route or job made it. If a rule is broken, nothing is
  // saved. state.tests breaks each one on purpose.
  fn rules(before: State, after: State, edit tx: Tx) {
    // A new table won't compile until it's listed here.
    State { clubs } = after

    own_place = clubs.all_changes(before.clubs, (id, was, now) => {
      reader = private_rows.read_as(id)
      may_change_members(tx.user_id, was?.read(reader), now?.read(reader))
    })

    tx.guard_rule("nobody else can add you to a club", own_place)

    // A request may break this rule, and then gets 409 with the message.
    within_limit = clubs.count_by(it => it.member, tx.user_id) <= 20
    tx.guard_rule(
      "a member has at most 20 clubs",
      within_limit,
      message: "You're in too many clubs.",
    )
  }
}

fn may_change_members(user_id: Str, was: read Club?, now: read Club?) -> Bool {
  after = now else return true
  after.members.all(member => member.id == user_id or was?.has(member.id) == true)
}
