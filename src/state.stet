// The stored data, and the rules that it follows. Each change is synced to a log on disk before its
// response is sent.
import server/private_rows { Private }
import server/saved_state { Tx }
import server/store
import ./club { Club }

// Every row is owned by its club, and can only be looked into through access.stet.
pub type State { pub clubs: store.Table<Text, Private<Club>> = store.Table() }
pub State is store.Tables

pub const database = saved_state.Database<State>.new()

pub State is saved_state.Stored {
  keeps_members = true

  // This runs after every change, whichever route or job made it. If a rule is broken, nothing is
  // saved. state.tests breaks each one on purpose.
  fn rules(before: State, after: State, edit tx: Tx) {
    // A new table won't compile until it's listed here.
    State { clubs } = after

    founder_judges = clubs.all_changes(before.clubs, (id, was, now) => {
      was is not none or now?.read(private_rows.read_as(id))?.judge() == tx.user_id
    })

    tx.guard_rule("a new club's judge is its founder", founder_judges)
  }
}
