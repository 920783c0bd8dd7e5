// The stored data, and the rules that it follows. Each change is synced to a log on disk before its
// response is sent.
import server/private_rows { Private }
import server/saved_state { Tx }
import server/store
import ./bonsai { Bonsai }
import ./club { Club }
import ./history { Event }
import ./records
import ./shape { Score, Shape }
import ./tree { only_grew }
import ./tree_rules

pub data ClubIndexes { code: store.Index<Text>, member: store.Index<Text> }

pub ClubIndexes is store.Indexes<Text, Private<Club>> {
  fn add_keys(edit self, _id: Text, stored: Private<Club>) {
    @code.add_unique(stored.read_for_index(@code).code)
    for member in stored.read_for_index(@member).members { @member.add(member.id) }
  }
}

// A club's id, and the tree's.
pub type TreeKey = (Text, Text)

pub data TreeIndexes { next_season: store.Due }

pub TreeIndexes is store.Indexes<TreeKey, Private<Bonsai>> {
  fn add_keys(edit self, _key: TreeKey, stored: Private<Bonsai>) {
    @next_season.add(stored.read_for_index(@next_season).next_season_at)
  }
}

// One line of a limb's history. `by` is the member who did it, unless the tree did it by itself.
pub data Entry { age: Int, by: Text?, event: Event }

// A TreeKey, a limb's id, and an id that keeps its entries in order.
pub type EntryKey = (Text, Text, Int, Text)

// How a caretaker left a tree at the end of its winter.
pub data Year { caretaker: Text, shape: Shape, score: Score }

// A TreeKey, and the year's number.
pub type YearKey = (Text, Text, Int)

pub data DiscardIndexes { next_sweep: store.Due }

pub DiscardIndexes is store.Indexes<TreeKey, Moment> {
  fn add_keys(edit self, _key: TreeKey, at: Moment) { @next_sweep.add(at) }
}

// A `Private` row is owned by its club, and can only be looked into through access.stet.
pub type State {
  pub clubs: store.Table<Text, Private<Club>, store.InMemory, ClubIndexes> = store.Table(),
  pub trees: store.Table<TreeKey, Private<Bonsai>, store.InMemory, TreeIndexes> = store.Table(),
  pub history: store.Table<EntryKey, Private<Entry>, store.OnDisk> = store.Table(),
  pub years: store.Table<YearKey, Private<Year>, store.OnDisk> = store.Table(),
  // The trees that are gone, and whose records have yet to be removed.
  pub discarded: store.Table<TreeKey, Moment, store.InMemory, DiscardIndexes> = store.Table(),
}

pub State is store.Tables

pub const database = saved_state.Database<State>.new()

pub fn State.save_tree(edit self, club_id: Str, id: Str, take bonsai: Bonsai) {
  @trees.put((club_id, id), Private(club_id, bonsai))
}

// An old tree has too many records for one change, so a job removes those afterwards.
pub fn State.discard_tree(edit self, key: TreeKey, now: Moment) {
  @trees.remove(key)
  @discarded.insert(key, now)
}

pub State is saved_state.Stored {
  keeps_members = true

  // Records are added here, so that no route or job can change a tree without them.
  fn add_to_change(before: State, edit after: State, edit tx: Tx) {
    var changed = List<(TreeKey, Bonsai?, Bonsai)>()
    _ = after.trees.all_changes(before.trees, (key, was, now) => {
      reader = private_rows.read_as(key.0)
      if now?.read(reader) is some(bonsai) { changed.push((key, copy was?.read(reader), bonsai)) }
      true
    })

    for (key, was, now) in changed { records.add(edit after, edit tx, key, was, now) }
  }

  // This runs after every change, whichever route or job made it. If a rule is broken, nothing is
  // saved. state.tests breaks each one on purpose.
  fn rules(before: State, after: State, edit tx: Tx) {
    // A new table won't compile until it's listed here.
    State { clubs, trees, history: entries, years, discarded: _ } = after

    only_willing = clubs.all_changes(before.clubs, (id, was, now) => {
      reader = private_rows.read_as(id)
      only_in(now?.read(reader), was?.read(reader)).all(joiner => joiner == tx.user_id)
    })

    tx.guard_rule("nobody else can add you to a club", only_willing)

    only_judge_removes = clubs.all_changes(before.clubs, (id, was, now) => {
      reader = private_rows.read_as(id)
      was?.read(reader)?.judge() == tx.user_id
        or only_in(was?.read(reader), now?.read(reader)).all(leaver => leaver == tx.user_id)
    })

    tx.guard_rule("only the judge can remove someone else", only_judge_removes)

    only_judge_plants = trees.all_changes(before.trees, ((club_id, _), was, now) => {
      (was is none) == (now is none)
        or before.clubs.get(club_id)?.read(private_rows.read_as(club_id))?.judge() == tx.user_id
    })

    tx.guard_rule("only the judge can plant or discard a tree", only_judge_plants)

    // This can be broken by saving a tree, or by changing its club.
    in_care = trees.all_changes(before.trees, ((club_id, _), _, now) => {
      reader = private_rows.read_as(club_id)
      now is none or is_in_care(now?.read(reader), clubs.get(club_id)?.read(reader))
    })
      and clubs.all_changes(before.clubs, (id, _, now) => {
        reader = private_rows.read_as(id)
        trees.all().under(id).values().all(row => is_in_care(row.read(reader), now?.read(reader)))
      })

    tx.guard_rule("a tree's caretaker is in its club", in_care)

    _ = trees.all_changes(before.trees, ((club_id, _), old_row, new_row) => {
      reader = private_rows.read_as(club_id)
      if old_row?.read(reader) is some(was) and new_row?.read(reader) is some(now) {
        guard_tree_edit(was, now, clubs.get(club_id)?.read(reader), edit tx)
      }

      true
    })

    // A record can only be added, until its tree is discarded.
    history_is_fixed = entries.all_changes(before.history, ((club_id, tree_id, _, _), was, now) => {
      was is none or (now is none and not trees.has((club_id, tree_id)))
    })

    tx.guard_rule("a limb's history is never rewritten", history_is_fixed)

    years_are_fixed = years.all_changes(before.years, ((club_id, tree_id, _), was, now) => {
      was is none or (now is none and not trees.has((club_id, tree_id)))
    })

    tx.guard_rule("a year's score is final", years_are_fixed)

    // A request may break these quotas, and then gets 409 with the message.
    has_room = trees.all_changes(before.trees, ((id, _), _, _) => trees.count_under(id) <= 24)
    tx.guard_rule("a club has at most 24 trees", has_room, message: "The club has too many trees.")

    within_limit = clubs.count_by(it => it.member, tx.user_id) <= 20
    tx.guard_rule(
      "a member has at most 20 clubs",
      within_limit,
      message: "You're in too many clubs.",
    )
  }
}

// The rules for a tree that a change has edited.
fn guard_tree_edit(was: Bonsai, now: Bonsai, club: read Club?, edit tx: Tx) {
  has_aged = now.tree.age != was.tree.age
  on_time = if has_aged {
    now.tree.age == was.tree.age + 1
      and was.next_season_at <= tx.now
      and now.next_season_at == was.next_season_at + 24h
  } else {
    now.next_season_at == was.next_season_at
  }

  tx.guard_rule("a tree ages one season a day", on_time)

  by_caretaker = if has_aged {
    only_grew(was.tree, now.tree)
  } else {
    now.tree == was.tree or (tx.user_id == was.caretaker and tx.now < was.next_season_at)
  }

  tx.guard_rule("only its caretaker can work on a tree", by_caretaker)

  by_judge = now.shape == was.shape or club?.judge() == tx.user_id
  tx.guard_rule("only the judge can set a tree's shape", by_judge)

  tx.guard_rule("a limb that was cut never comes back", tree_rules.stays_cut(was.tree, now.tree))
  tx.guard_rule(
    "energy comes from leaves, and is spent once",
    tree_rules.energy_is_earned(was.tree, now.tree),
  )
  tx.guard_rule(
    "a bend lasts just if its wire had set",
    tree_rules.bends_are_earned(was.tree, now.tree),
  )
  tx.guard_rule("a scar is for life", tree_rules.scars_last(was.tree, now.tree))

  turn_is_over = (has_aged and now.tree.age % 4 == 0) or club?.has(was.caretaker) != true
  tx.guard_rule(
    "a caretaker has a tree until spring",
    now.caretaker == was.caretaker or turn_is_over,
  )
}

// The ids of those who are members of the first club and not of the second.
fn only_in(first: read Club?, second: read Club?) -> List<Text> {
  club = first else return []
  club.members.map(member => member.id).filter(id => second?.has(id) != true)
}

fn is_in_care(bonsai: read Bonsai?, club: read Club?) -> Bool {
  bonsai is some(found) and club?.has(found.caretaker) == true
}
