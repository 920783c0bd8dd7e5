// The stored data. Each change is synced to a log on disk before its response is sent, and
// state_rules.stet says what it has to pass first.
part state_rules, club_rules, tree_rules, record_rules

import server/private_rows { Private }
import server/saved_state { Tx }
import server/store
import ./bonsai { Bonsai, Step }
import ./club { Club }
import ./history { Event }
import ./records
import ./shape { Score, Shape }
import ./tree { keeps_pinches, only_grew }
import ./tree_changes

pub data ClubIndexes { code: store.Index<Text>, member: store.Index<Text> }

pub ClubIndexes is store.Indexes<Text, Private<Club>> {
  fn add_keys(edit self, _id: Text, stored: Private<Club>) {
    claim every key: Text {
      @member.has(key) == ((old @member).has(key) or stored.read_for_index(@member).has(key))
    }

    @code.add_unique(stored.read_for_index(@code).code)
    for member in stored.read_for_index(@member).members { @member.add(member.id) }
  }
}

// A club's id, and the tree's.
pub type TreeKey = (Text, Text)

pub data TreeIndexes { next_season: store.Due }

pub TreeIndexes is store.Indexes<TreeKey, Private<Bonsai>> {
  fn add_keys(edit self, _key: TreeKey, stored: Private<Bonsai>) {
    @next_season.add(stored.read_for_index(@next_season).next_season_at)
  }
}

// One line of a limb's history. `by` is the member who did it, unless the tree did it by itself.
pub data Entry { age: Int, by: Text?, event: Event }

// A TreeKey, a limb's id, and an id that keeps its entries in order.
pub type EntryKey = (Text, Text, Int, Text)

// How a caretaker left a tree at the end of its winter.
pub data Year { caretaker: Text, shape: Shape, score: Score }

// A TreeKey, and the year's number.
pub type YearKey = (Text, Text, Int)

pub data DiscardIndexes { next_sweep: store.Due }

pub DiscardIndexes is store.Indexes<TreeKey, Moment> {
  fn add_keys(edit self, _key: TreeKey, at: Moment) { @next_sweep.add(at) }
}

// A `Private` row is owned by its club, and can only be looked into through access.stet.
// Whatever grows with time is on disk, or a few accounts could fill the memory.
pub type State {
  pub clubs: store.Table<Text, Private<Club>, store.InMemory, ClubIndexes> = store.Table(),
  pub trees: store.Table<TreeKey, Private<Bonsai>, store.OnDisk, TreeIndexes> = store.Table(),
  pub history: store.Table<EntryKey, Private<Entry>, store.OnDisk> = store.Table(),
  pub years: store.Table<YearKey, Private<Year>, store.OnDisk> = store.Table(),
  // The trees that are gone, and whose records have yet to be removed.
  pub discarded: store.Table<TreeKey, Moment, store.InMemory, DiscardIndexes> = store.Table(),
  // The steps of a plan that the current change has carried out, until it adds their records.
  pub steps_taken: store.Table<TreeKey, List<Step>, store.Unsaved> = store.Table(),
}

pub State is store.Tables

pub const database = saved_state.Database<State>.new()

pub spec fn State.club_at(self, id: Text) -> Club? {
  @clubs.row(id)?.read(private_rows.read_as(id))
}

pub spec fn State.tree_at(self, key: TreeKey) -> Bonsai? {
  @trees.row(key)?.read(private_rows.read_as(key.0))
}

pub spec fn State.record_at(self, key: YearKey) -> Year? {
  @years.row(key)?.read(private_rows.read_as(key.0))
}

pub fn State.plant_tree(edit self, club_id: Str, id: Str, take bonsai: Bonsai) {
  @trees.insert((club_id, id), Private(club_id, bonsai))
}

pub fn State.save_tree(edit self, club_id: Str, id: Str, take bonsai: Bonsai) {
  @trees.put((club_id, id), Private(club_id, bonsai))
}

// An old tree has too many records for one change, so a job removes those afterwards.
pub fn State.discard_tree(edit self, key: TreeKey, now: Moment) {
  @trees.remove(key)
  @discarded.insert(key, now)
}
