// The rules about stored trees, which every change has to keep.
//
// A rule belongs here if it's about who may change a tree, or when, or has to hold whichever tree a
// route saves. If that takes a comparison of two trees' limbs, the comparison is in
// tree_changes.stet. What one operation does to a tree, such as which limbs a cut removes, is a
// claim on that operation in tree.stet.
part of state

fn check_planting(before: State, after: State, edit tx: Tx) {
  only_judge_plants = after.trees.all_changes(before.trees, ((club_id, _), was, now) => {
    (was is none) == (now is none)
      or before.clubs.get(club_id)?.read(private_rows.read_as(club_id))?.judge() == tx.user_id
  })

  kept_only_judge_plants =
    tx.keeps_rule("only the judge can plant or discard a tree", only_judge_plants)
  proved require kept_only_judge_plants

  starts_today = after.trees.all_changes(before.trees, ((club_id, _), was, now) => {
    planted = now?.read(private_rows.read_as(club_id)) else return true
    was is not none or planted.next_season_at == tx.now + 24h
  })

  kept_starts_today = tx.keeps_rule("a new tree's first season lasts a day", starts_today)
  proved require kept_starts_today
}

fn check_caretakers(before: State, after: State, edit tx: Tx) {
  // This can be broken by saving a tree, or by changing its club.
  in_care = after.trees.all_changes(before.trees, ((club_id, _), _, now) => {
    reader = private_rows.read_as(club_id)
    now is none or is_in_care(now?.read(reader), after.clubs.get(club_id)?.read(reader))
  })
    and after.clubs.all_changes(before.clubs, (id, _, now) => {
      reader = private_rows.read_as(id)
      keys = after.trees.all().under(id).keys()
      keys.all(key => is_in_care(after.trees.get(key)?.read(reader), now?.read(reader)))
    })

  tx.guard_rule("a tree's caretaker is in its club", in_care)

  // It can only be proved of a change that starts from a valid state, so `keeps_rule` won't do.
  if not tx.skips_proof {
    proved require if before.is_valid() { in_care }
  }
}

fn is_in_care(bonsai: read Bonsai?, club: read Club?) -> Bool {
  bonsai is some(found) and club?.has(found.caretaker) == true
}

// Whether `rule` holds for each tree that a change has edited. It's given the tree as it was, as it
// is now, and its club.
inline fn all_tree_edits(
  before: State,
  after: State,
  rule: fn(Bonsai, Bonsai, read Club?) -> Bool,
) -> Bool {
  after.trees.all_changes(before.trees, ((club_id, _), old_row, new_row) => {
    reader = private_rows.read_as(club_id)
    was = old_row?.read(reader) else return true
    now = new_row?.read(reader) else return true
    rule(was, now, after.clubs.get(club_id)?.read(reader))
  })
}

fn check_tree_edits(before: State, after: State, edit tx: Tx) {
  on_time = all_tree_edits(before, after, (was, now, _) => {
    if now.tree.age == was.tree.age { return now.next_season_at == was.next_season_at }
    now.tree.age == was.tree.age + 1
      and was.next_season_at <= tx.now
      and now.next_season_at == was.next_season_at + 24h
  })

  kept_on_time = tx.keeps_rule("a tree ages one season a day", on_time)
  proved require kept_on_time

  by_caretaker = all_tree_edits(before, after, (was, now, _) => {
    if now.tree.age != was.tree.age { return only_grew(was.tree, now.tree) }
    now.tree == was.tree or (tx.user_id == was.caretaker and tx.now < was.next_season_at)
  })

  kept_by_caretaker = tx.keeps_rule("only its caretaker can work on a tree", by_caretaker)
  proved require kept_by_caretaker

  by_judge = all_tree_edits(before, after, (was, now, club) => {
    now.shape == was.shape or club?.judge() == tx.user_id
  })

  kept_by_judge = tx.keeps_rule("only the judge can set a tree's shape", by_judge)
  proved require kept_by_judge

  stays_cut =
    all_tree_edits(before, after, (was, now, _) => tree_changes.stays_cut(was.tree, now.tree))
  kept_stays_cut = tx.keeps_rule("a limb that was cut never comes back", stays_cut)
  proved require kept_stays_cut

  energy = all_tree_edits(before, after, (was, now, _) => {
    tree_changes.energy_is_earned(was.tree, now.tree)
  })

  kept_energy = tx.keeps_rule("energy comes from leaves, and is spent once", energy)
  proved require kept_energy

  bends = all_tree_edits(before, after, (was, now, _) => {
    tree_changes.bends_are_earned(was.tree, now.tree)
  })

  kept_bends = tx.keeps_rule("a bend lasts just if its wire had set", bends)
  proved require kept_bends

  scars =
    all_tree_edits(before, after, (was, now, _) => tree_changes.scars_last(was.tree, now.tree))
  kept_scars = tx.keeps_rule("a scar is for life", scars)
  proved require kept_scars

  pinches = all_tree_edits(before, after, (was, now, _) => keeps_pinches(was.tree, now.tree))
  kept_pinches = tx.keeps_rule("a pinch lasts two years", pinches)
  proved require kept_pinches

  until_spring = all_tree_edits(before, after, (was, now, club) => {
    now.caretaker == was.caretaker or is_new_year(was, now) or club?.has(was.caretaker) != true
  })

  kept_until_spring = tx.keeps_rule("a caretaker has a tree until spring", until_spring)
  proved require kept_until_spring

  passes_on = all_tree_edits(before, after, (was, now, club) => {
    not is_new_year(was, now)
      or (club?.has(was.caretaker) == true and club?.next_after(was.caretaker) == now.caretaker)
  })

  kept_passes_on = tx.keeps_rule("a tree passes to the next member each spring", passes_on)
  proved require kept_passes_on

  revised = all_tree_edits(before, after, (was, now, _) => {
    now.revision > was.revision or Bonsai { ..now, seed: was.seed } == was
  })

  kept_revised = tx.keeps_rule("a tree that changes gets a new revision", revised)
  proved require kept_revised
}

fn is_new_year(was: Bonsai, now: Bonsai) -> Bool {
  now.tree.age != was.tree.age and now.tree.age % 4 == 0
}
