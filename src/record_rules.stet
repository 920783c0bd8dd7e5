// The rules about limbs' histories and past years, which every change has to keep.
part of state

fn check_records(before: State, after: State, edit tx: Tx) {
  // A record can only be added, until its tree is discarded.
  history_is_fixed = after.history.all_changes(
    before.history,
    ((club_id, tree_id, _, _), was, now) => {
      was is none or (now is none and not after.trees.has((club_id, tree_id)))
    },
  )

  kept_history_is_fixed = tx.keeps_rule("a limb's history is never rewritten", history_is_fixed)
  proved require kept_history_is_fixed

  years_are_fixed = after.years.all_changes(before.years, ((club_id, tree_id, _), was, now) => {
    was is none or (now is none and not after.trees.has((club_id, tree_id)))
  })

  kept_years_are_fixed = tx.keeps_rule("a year's score is final", years_are_fixed)
  proved require kept_years_are_fixed

  fairly_scored = after.years.all_changes(before.years, ((club_id, tree_id, number), _, row) => {
    if row is none { return true }
    reader = private_rows.read_as(club_id)
    was = before.trees.get((club_id, tree_id))
    now = after.trees.get((club_id, tree_id))
    is_fair_record(row?.read(reader), number, was?.read(reader), now?.read(reader))
  })

  kept_fairly_scored = tx.keeps_rule("a year is scored on the bends that last", fairly_scored)
  proved require kept_fairly_scored
}

// Whether the year with this number has just ended, and has the tree's last `year_score`.
pub fn is_fair_record(
  record: read Year?,
  number: Int,
  was: read Bonsai?,
  now: read Bonsai?,
) -> Bool {
  winter = was else return false
  spring = now else return false
  4 * (number - 1) <= winter.tree.age < 4 * number <= spring.tree.age
    and record?.score == shape.year_score(winter.tree, winter.shape)
}
