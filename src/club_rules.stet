// The rules about who is in a club, which every change has to keep.
part of state

fn check_members(before: State, after: State, edit tx: Tx) {
  only_willing = after.clubs.all_changes(before.clubs, (id, was, now) => {
    reader = private_rows.read_as(id)
    all_are_in(now?.read(reader), was?.read(reader), apart_from: tx.user_id)
  })

  kept_only_willing = tx.keeps_rule("nobody else can add you to a club", only_willing)
  proved require kept_only_willing

  only_judge_removes = after.clubs.all_changes(before.clubs, (id, was, now) => {
    reader = private_rows.read_as(id)
    was?.read(reader)?.judge() == tx.user_id
      or all_are_in(was?.read(reader), now?.read(reader), apart_from: tx.user_id)
  })

  kept_only_judge_removes =
    tx.keeps_rule("only the judge can remove someone else", only_judge_removes)
  proved require kept_only_judge_removes

  // The order says who the judge is, and whose turn is next.
  in_order = after.clubs.all_changes(before.clubs, (id, old_row, new_row) => {
    reader = private_rows.read_as(id)
    was = old_row?.read(reader) else return true
    now = new_row?.read(reader) else return true
    now.keeps_order_of(was)
  })

  kept_in_order = tx.keeps_rule("members stay in the order that they joined", in_order)
  proved require kept_in_order
}

// Whether every member of the first club is in the second too, with that one exception.
fn all_are_in(first: read Club?, second: read Club?, apart_from: Str) -> Bool {
  club = first else return true
  club.members.all(member => member.id == apart_from or second?.has(member.id) == true)
}
