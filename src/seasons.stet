// The work that ages each tree between visits. After an outage it catches up, a season at a time.
import server/http
import server/jobs
import server/saved_state { Tx }
import ./access
import ./bonsai { new_seed }
import ./state { State, TreeKey, database }

pub fn add_job(edit router: http.Router<Text>) {
  router.background(() => jobs.when_due(database, s => s.trees.times(it => it.next_season), turn))
}

fn turn(edit state: State, edit tx: Tx, key: TreeKey) {
  (club_id, id) = key
  (club, before) = access.for_season(state, key)
  if not before.is_behind(tx.now) { panic("the job only runs for a tree that's due") }

  // The oldest trees were saved with seeds of 32 bits.
  var bonsai = copy before
  while bonsai.has_guessable_seed() { bonsai.seed = new_seed() }

  bonsai.turn_season(club)
  state.save_tree(club_id, id, bonsai)
}
