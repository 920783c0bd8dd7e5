// The stored data, and the rules that it follows. Each change is synced to a log on disk before its
// response is sent.
import server/private_rows { Private }
import server/saved_state { Tx }
import server/store
import ./club { Club }

pub data ClubIndexes { code: store.Index<Text>, member: store.Index<Text> }

pub ClubIndexes is store.Indexes<Text, Private<Club>> {
  fn add_keys(edit self, _id: Text, stored: Private<Club>) {
    @code.add_unique(stored.read_for_index(@code).code)
    for member in stored.read_for_index(@member).members { @member.add(member.id) }
  }
}

// Every row is owned by its club, and can only be looked into through access.stet.
pub type State {
  pub clubs: store.Table<Text, Private<Club>, store.InMemory, ClubIndexes> = store.Table(),
}

pub State is store.Tables

pub const database = saved_state.Database<State>.new()

pub State is saved_state.Stored {
  keeps_members = true

  // This runs after every change, whichever route or job made it. If a rule is broken, nothing is
  // saved. state.tests breaks each one on purpose.
  fn rules(before: State, after: State, edit tx: Tx) {
    // A new table won't compile until it's listed here.
    State { clubs } = after

    only_willing = clubs.all_changes(before.clubs, (id, was, now) => {
      reader = private_rows.read_as(id)
      only_in(now?.read(reader), was?.read(reader)).all(joiner => joiner == tx.user_id)
    })

    tx.guard_rule("nobody else can add you to a club", only_willing)

    only_judge_removes = clubs.all_changes(before.clubs, (id, was, now) => {
      reader = private_rows.read_as(id)
      was?.read(reader)?.judge() == tx.user_id
        or only_in(was?.read(reader), now?.read(reader)).all(leaver => leaver == tx.user_id)
    })

    tx.guard_rule("only the judge can remove someone else", only_judge_removes)

    // A request may break this rule, and then gets 409 with the message.
    within_limit = clubs.count_by(it => it.member, tx.user_id) <= 20
    tx.guard_rule(
      "a member has at most 20 clubs",
      within_limit,
      message: "You're in too many clubs.",
    )
  }
}

// The ids of those who are members of the first club and not of the second.
fn only_in(first: read Club?, second: read Club?) -> List<Text> {
  club = first else return []
  club.members.map(member => member.id).filter(id => second?.has(id) != true)
}
