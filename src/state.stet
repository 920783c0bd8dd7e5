// The stored data, and the rules that it follows. Each change is synced to a log on disk before its
// response is sent.
import server/private_rows { Private }
import server/saved_state { Tx }
import server/store
import ./bonsai { Bonsai, Step }
import ./club { Club }
import ./history { Event }
import ./records
import ./shape { Score, Shape }
import ./tree { keeps_pinches, only_grew }
import ./tree_rules

pub data ClubIndexes { code: store.Index<Text>, member: store.Index<Text> }

pub ClubIndexes is store.Indexes<Text, Private<Club>> {
  fn add_keys(edit self, _id: Text, stored: Private<Club>) {
    claim every key: Text {
      @member.has(key) == ((old @member).has(key) or stored.read_for_index(@member).has(key))
    }

    @code.add_unique(stored.read_for_index(@code).code)
    for member in stored.read_for_index(@member).members { @member.add(member.id) }
  }
}

// A club's id, and the tree's.
pub type TreeKey = (Text, Text)

pub data TreeIndexes { next_season: store.Due }

pub TreeIndexes is store.Indexes<TreeKey, Private<Bonsai>> {
  fn add_keys(edit self, _key: TreeKey, stored: Private<Bonsai>) {
    @next_season.add(stored.read_for_index(@next_season).next_season_at)
  }
}

// One line of a limb's history. `by` is the member who did it, unless the tree did it by itself.
pub data Entry { age: Int, by: Text?, event: Event }

// A TreeKey, a limb's id, and an id that keeps its entries in order.
pub type EntryKey = (Text, Text, Int, Text)

// How a caretaker left a tree at the end of its winter.
pub data Year { caretaker: Text, shape: Shape, score: Score }

// A TreeKey, and the year's number.
pub type YearKey = (Text, Text, Int)

pub data DiscardIndexes { next_sweep: store.Due }

pub DiscardIndexes is store.Indexes<TreeKey, Moment> {
  fn add_keys(edit self, _key: TreeKey, at: Moment) { @next_sweep.add(at) }
}

// A `Private` row is owned by its club, and can only be looked into through access.stet.
// Whatever grows with time is on disk, or a few accounts could fill the memory.
pub type State {
  pub clubs: store.Table<Text, Private<Club>, store.InMemory, ClubIndexes> = store.Table(),
  pub trees: store.Table<TreeKey, Private<Bonsai>, store.OnDisk, TreeIndexes> = store.Table(),
  pub history: store.Table<EntryKey, Private<Entry>, store.OnDisk> = store.Table(),
  pub years: store.Table<YearKey, Private<Year>, store.OnDisk> = store.Table(),
  // The trees that are gone, and whose records have yet to be removed.
  pub discarded: store.Table<TreeKey, Moment, store.InMemory, DiscardIndexes> = store.Table(),
  // The steps of a plan that the current change has carried out, until it adds their records.
  pub steps_taken: store.Table<TreeKey, List<Step>, store.Unsaved> = store.Table(),
}

pub State is store.Tables

pub const database = saved_state.Database<State>.new()

pub spec fn State.club_at(self, id: Text) -> Club? {
  @clubs.row(id)?.read(private_rows.read_as(id))
}

pub spec fn State.tree_at(self, key: TreeKey) -> Bonsai? {
  @trees.row(key)?.read(private_rows.read_as(key.0))
}

pub spec fn State.record_at(self, key: YearKey) -> Year? {
  @years.row(key)?.read(private_rows.read_as(key.0))
}

pub spec fn State.is_cared_for(self, key: TreeKey) -> Bool {
  @trees.row(key) is none
    or (@tree_at(key) is some(bonsai)
      and @club_at(key.0) is some(club)
      and club.has(bonsai.caretaker))
}

// What a proof may assume of the rows that a change doesn't read. Every change keeps it true.
pub spec fn State.is_valid(self) -> Bool {
  every key: TreeKey { @is_cared_for(key) } and every id: Text {
    if @club_at(id) is some(club) { club.lists_nobody_twice() }
  }
}

pub spec fn edits_trees_of_one_club(before: State, after: State) -> Bool {
  every one: TreeKey {
    every other: TreeKey {
      one.0 == other.0
        or identical(after.trees.row(one), before.trees.row(one))
        or identical(after.trees.row(other), before.trees.row(other))
    }
  }
}

pub proof fn new_state_is_valid() { claim State {}.is_valid() }

pub fn State.plant_tree(edit self, club_id: Str, id: Str, take bonsai: Bonsai) {
  @trees.insert((club_id, id), Private(club_id, bonsai))
}

pub fn State.save_tree(edit self, club_id: Str, id: Str, take bonsai: Bonsai) {
  @trees.put((club_id, id), Private(club_id, bonsai))
}

// An old tree has too many records for one change, so a job removes those afterwards.
pub fn State.discard_tree(edit self, key: TreeKey, now: Moment) {
  @trees.remove(key)
  @discarded.insert(key, now)
}

pub State is saved_state.Stored {
  keeps_members = true

  // Records are added here, so that no route or job can change a tree without them.
  fn add_to_change(before: State, edit after: State, edit tx: Tx) {
    claim records.only_added_to(old after, after)
    claim records.adds_fair_years(before, old after, after)

    var changed = List<TreeKey>()
    _ = after.trees.all_changes(before.trees, (key, _, _) => {
      changed.push(key)
      true
    })

    for key in changed {
      invariant records.adds_fair_years(before, old after, after)

      reader = private_rows.read_as(key.0)
      now = copy after.trees.get(key)?.read(reader) else continue
      records.add(edit after, edit tx, key, copy before.trees.get(key)?.read(reader), now)
    }
  }

  // This runs after every change, whichever route or job made it. If a rule is broken, nothing is
  // saved. All but the quotas are also proved. state.tests breaks each one on purpose.
  fn rules(before: State, after: State, edit tx: Tx) {
    // A new table won't compile until it's listed here.
    State { clubs, trees, history: entries, years, discarded: _, steps_taken: _ } = after

    only_willing = clubs.all_changes(before.clubs, (id, was, now) => {
      reader = private_rows.read_as(id)
      all_are_in(now?.read(reader), was?.read(reader), apart_from: tx.user_id)
    })

    kept_only_willing = tx.keeps_rule("nobody else can add you to a club", only_willing)
    proved require kept_only_willing

    only_judge_removes = clubs.all_changes(before.clubs, (id, was, now) => {
      reader = private_rows.read_as(id)
      was?.read(reader)?.judge() == tx.user_id
        or all_are_in(was?.read(reader), now?.read(reader), apart_from: tx.user_id)
    })

    kept_only_judge_removes =
      tx.keeps_rule("only the judge can remove someone else", only_judge_removes)
    proved require kept_only_judge_removes

    // The order says who the judge is, and whose turn is next.
    in_order = clubs.all_changes(before.clubs, (id, old_row, new_row) => {
      reader = private_rows.read_as(id)
      was = old_row?.read(reader) else return true
      now = new_row?.read(reader) else return true
      now.keeps_order_of(was)
    })

    kept_in_order = tx.keeps_rule("members stay in the order that they joined", in_order)
    proved require kept_in_order

    only_judge_plants = trees.all_changes(before.trees, ((club_id, _), was, now) => {
      (was is none) == (now is none)
        or before.clubs.get(club_id)?.read(private_rows.read_as(club_id))?.judge() == tx.user_id
    })

    kept_only_judge_plants =
      tx.keeps_rule("only the judge can plant or discard a tree", only_judge_plants)
    proved require kept_only_judge_plants

    starts_today = trees.all_changes(before.trees, ((club_id, _), was, now) => {
      planted = now?.read(private_rows.read_as(club_id)) else return true
      was is not none or planted.next_season_at == tx.now + 24h
    })

    kept_starts_today = tx.keeps_rule("a new tree's first season lasts a day", starts_today)
    proved require kept_starts_today

    // This can be broken by saving a tree, or by changing its club.
    in_care = trees.all_changes(before.trees, ((club_id, _), _, now) => {
      reader = private_rows.read_as(club_id)
      now is none or is_in_care(now?.read(reader), clubs.get(club_id)?.read(reader))
    })
      and clubs.all_changes(before.clubs, (id, _, now) => {
        reader = private_rows.read_as(id)
        keys = trees.all().under(id).keys()
        keys.all(key => is_in_care(trees.get(key)?.read(reader), now?.read(reader)))
      })

    tx.guard_rule("a tree's caretaker is in its club", in_care)
    if not tx.skips_proof {
      proved require if before.is_valid() { after.is_valid() }
      proved require if before.is_valid() { in_care }

      // A change holds each tree that it edits in memory, and one club's are as many as a list
      // shows.
      proved require edits_trees_of_one_club(before, after)
    }

    tree_edit_rules(before, after, edit tx)

    // A record can only be added, until its tree is discarded.
    history_is_fixed = entries.all_changes(before.history, ((club_id, tree_id, _, _), was, now) => {
      was is none or (now is none and not trees.has((club_id, tree_id)))
    })

    kept_history_is_fixed = tx.keeps_rule("a limb's history is never rewritten", history_is_fixed)
    proved require kept_history_is_fixed

    years_are_fixed = years.all_changes(before.years, ((club_id, tree_id, _), was, now) => {
      was is none or (now is none and not trees.has((club_id, tree_id)))
    })

    kept_years_are_fixed = tx.keeps_rule("a year's score is final", years_are_fixed)
    proved require kept_years_are_fixed

    fairly_scored = years.all_changes(before.years, ((club_id, tree_id, number), _, row) => {
      if row is none { return true }
      reader = private_rows.read_as(club_id)
      was = before.trees.get((club_id, tree_id))
      now = trees.get((club_id, tree_id))
      is_fair_record(row?.read(reader), number, was?.read(reader), now?.read(reader))
    })

    kept_fairly_scored = tx.keeps_rule("a year is scored on the bends that last", fairly_scored)
    proved require kept_fairly_scored

    // A request may break these quotas, and then gets 409 with the message.
    has_room = trees.all_changes(before.trees, ((id, _), _, _) => trees.count_under(id) <= 24)
    tx.guard_rule("a club has at most 24 trees", has_room, message: "The club has too many trees.")

    within_limit = clubs.count_by(it => it.member, tx.user_id) <= 20
    tx.guard_rule(
      "a member has at most 20 clubs",
      within_limit,
      message: "You're in too many clubs.",
    )
  }
}

// Whether `rule` holds for each tree that a change has edited. It's given the tree as it was, as it
// is now, and its club.
inline fn all_tree_edits(
  before: State,
  after: State,
  rule: fn(Bonsai, Bonsai, read Club?) -> Bool,
) -> Bool {
  after.trees.all_changes(before.trees, ((club_id, _), old_row, new_row) => {
    reader = private_rows.read_as(club_id)
    was = old_row?.read(reader) else return true
    now = new_row?.read(reader) else return true
    rule(was, now, after.clubs.get(club_id)?.read(reader))
  })
}

fn tree_edit_rules(before: State, after: State, edit tx: Tx) {
  on_time = all_tree_edits(before, after, (was, now, _) => {
    if now.tree.age == was.tree.age { return now.next_season_at == was.next_season_at }
    now.tree.age == was.tree.age + 1
      and was.next_season_at <= tx.now
      and now.next_season_at == was.next_season_at + 24h
  })

  kept_on_time = tx.keeps_rule("a tree ages one season a day", on_time)
  proved require kept_on_time

  by_caretaker = all_tree_edits(before, after, (was, now, _) => {
    if now.tree.age != was.tree.age { return only_grew(was.tree, now.tree) }
    now.tree == was.tree or (tx.user_id == was.caretaker and tx.now < was.next_season_at)
  })

  kept_by_caretaker = tx.keeps_rule("only its caretaker can work on a tree", by_caretaker)
  proved require kept_by_caretaker

  by_judge = all_tree_edits(before, after, (was, now, club) => {
    now.shape == was.shape or club?.judge() == tx.user_id
  })

  kept_by_judge = tx.keeps_rule("only the judge can set a tree's shape", by_judge)
  proved require kept_by_judge

  stays_cut =
    all_tree_edits(before, after, (was, now, _) => tree_rules.stays_cut(was.tree, now.tree))
  kept_stays_cut = tx.keeps_rule("a limb that was cut never comes back", stays_cut)
  proved require kept_stays_cut

  energy = all_tree_edits(before, after, (was, now, _) => {
    tree_rules.energy_is_earned(was.tree, now.tree)
  })

  kept_energy = tx.keeps_rule("energy comes from leaves, and is spent once", energy)
  proved require kept_energy

  bends = all_tree_edits(before, after, (was, now, _) => {
    tree_rules.bends_are_earned(was.tree, now.tree)
  })

  kept_bends = tx.keeps_rule("a bend lasts just if its wire had set", bends)
  proved require kept_bends

  scars = all_tree_edits(before, after, (was, now, _) => tree_rules.scars_last(was.tree, now.tree))
  kept_scars = tx.keeps_rule("a scar is for life", scars)
  proved require kept_scars

  pinches = all_tree_edits(before, after, (was, now, _) => keeps_pinches(was.tree, now.tree))
  kept_pinches = tx.keeps_rule("a pinch lasts two years", pinches)
  proved require kept_pinches

  until_spring = all_tree_edits(before, after, (was, now, club) => {
    now.caretaker == was.caretaker or is_new_year(was, now) or club?.has(was.caretaker) != true
  })

  kept_until_spring = tx.keeps_rule("a caretaker has a tree until spring", until_spring)
  proved require kept_until_spring

  passes_on = all_tree_edits(before, after, (was, now, club) => {
    not is_new_year(was, now)
      or (club?.has(was.caretaker) == true and club?.next_after(was.caretaker) == now.caretaker)
  })

  kept_passes_on = tx.keeps_rule("a tree passes to the next member each spring", passes_on)
  proved require kept_passes_on

  revised = all_tree_edits(before, after, (was, now, _) => {
    now.revision > was.revision or Bonsai { ..now, seed: was.seed } == was
  })

  kept_revised = tx.keeps_rule("a tree that changes gets a new revision", revised)
  proved require kept_revised
}

fn is_new_year(was: Bonsai, now: Bonsai) -> Bool {
  now.tree.age != was.tree.age and now.tree.age % 4 == 0
}

// Whether the year with this number has just ended, and has the tree's last `year_score`.
pub fn is_fair_record(
  record: read Year?,
  number: Int,
  was: read Bonsai?,
  now: read Bonsai?,
) -> Bool {
  winter = was else return false
  spring = now else return false
  4 * (number - 1) <= winter.tree.age < 4 * number <= spring.tree.age
    and record?.score == shape.year_score(winter.tree, winter.shape)
}

// Whether every member of the first club is in the second too, with that one exception.
fn all_are_in(first: read Club?, second: read Club?, apart_from: Str) -> Bool {
  club = first else return true
  club.members.all(member => member.id == apart_from or second?.has(member.id) == true)
}

fn is_in_care(bonsai: read Bonsai?, club: read Club?) -> Bool {
  bonsai is some(found) and club?.has(found.caretaker) == true
}
