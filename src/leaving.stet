// What becomes of a club and its trees when a member leaves.
part of clubs

// Neither the club nor any of its trees has changed.
spec fn is_left_alone(before: State, after: State, id: Text) -> Bool {
  identical(after.clubs.row(id), before.clubs.row(id)) and every key: TreeKey {
    key.0 != id or identical(after.trees.row(key), before.trees.row(key))
  }
}

// The tree is as it was, unless it was the leaver's and has gone to the next member.
spec fn is_handed_on(before: State, after: State, key: TreeKey, leaver: Str) -> Bool {
  was = before.tree_at(key) else return identical(after.trees.row(key), before.trees.row(key))
  now = after.tree_at(key) else return false
  club = before.club_at(key.0) else return false
  identical(now, Bonsai { ..was, caretaker: now.caretaker, revision: now.revision })
    and if was.caretaker == leaver {
      club.is_followed_by(leaver, now.caretaker) and now.revision == was.revision + 1
    } else {
      now.caretaker == was.caretaker and now.revision == was.revision
    }
}

// The club has lost just that member, or has ended, with its trees, if they were the last.
spec fn has_left(before: State, after: State, id: Text, leaver: Str) -> Bool {
  was = before.club_at(id) else return false
  if after.clubs.row(id) is none {
    return every member in was.members { member.id == leaver }
      and every key: TreeKey { key.0 != id or after.trees.row(key) is none }
  }

  now = after.club_at(id) else return false
  every member in now.members { member.id != leaver and was.has(member.id) }
    and every member in was.members { member.id == leaver or now.has(member.id) }
    and now.keeps_order_of(was)
    and (now.lists_nobody_twice() or not was.lists_nobody_twice())
    and every key: TreeKey { key.0 != id or is_handed_on(before, after, key, leaver) }
}

// Takes a deleted account out of one club, since all of its clubs' trees may not fit in memory. The
// library calls it as that member, in one change after another, until it returns false.
pub fn leave_next_club(edit state: State, edit tx: Tx, _member_id: Str) -> Bool {
  claim if succeeds {
    every id: Text {
      is_left_alone(old state, state, id) or has_left(old state, state, id, tx.user_id)
    }
  }

  // It only stops once they're in no club.
  claim if succeeds and not result {
    every id: Text { state.club_at(id)?.has(tx.user_id) != true }
  }

  claim if succeeds and (old state).is_valid() { state.is_valid() }
  claim edits_trees_of_one_club(old state, state)

  ids = state.clubs.all_with_key(it => it.member, tx.user_id).keys()
  id = ids.first() else return false
  remove_member(edit state, access.admit(state, tx.user_id, id), tx.user_id, tx.now)
  true
}

fn remove_member(edit state: State, viewer: Viewer, member_id: Str, now: Moment) {
  proved require state.club_at(viewer.club_id()) == viewer.club
  claim if succeeds { has_left(old state, state, viewer.club_id(), member_id) }
  claim if succeeds and (old state).is_valid() { state.is_valid() }
  claim edits_trees_of_one_club(old state, state)
  claim every other: Text {
    other == viewer.club_id() or is_left_alone(old state, state, other)
  }

  id = viewer.club_id()
  members = viewer.club.members_without(member_id)
  if members.is_empty() {
    discard_trees(edit state, id, now)
    state.clubs.remove(id)
  } else {
    require_trees_up_to_date(state, viewer, now)
    hand_on_trees(edit state, viewer, member_id)

    // The code changes, or the old one would let them back in.
    smaller = Club { ..viewer.club, members, code: new_code() }
    proof leaving_keeps_order(viewer.club, smaller, member_id)
    state.clubs.put(id, Private(id, smaller))
  }
}

spec fn changes_only_trees_of(before: State, after: State, id: Str) -> Bool {
  identical(after.clubs, before.clubs) and every key: TreeKey {
    key.0 == id or identical(after.trees.row(key), before.trees.row(key))
  }
}

fn discard_trees(edit state: State, id: Str, now: Moment) {
  claim changes_only_trees_of(old state, state, id)
  claim every key: TreeKey { key.0 != id or state.trees.row(key) is none }

  keys = state.trees.all().under(id).keys()
  for done, key in keys {
    invariant changes_only_trees_of(old state, state, id)

    // Any tree that the club still has is yet to come.
    invariant every each: TreeKey {
      if each.0 == id and state.trees.row(each) is not none { keys[done..].has(each) }
    }

    state.discard_tree(key, now)
  }
}

fn hand_on_trees(edit state: State, viewer: Viewer, leaver: Str) {
  proved require state.club_at(viewer.club_id()) == viewer.club
  claim changes_only_trees_of(old state, state, viewer.club_id())
  claim if succeeds {
    every key: TreeKey {
      key.0 != viewer.club_id() or is_handed_on(old state, state, key, leaver)
    }
  }

  id = viewer.club_id()
  keys = state.trees.all().under(id).keys()
  prove every each in keys { each.0 == id }

  for done, key in keys {
    invariant every each: TreeKey {
      keys[..done].has(each) or identical(state.trees.row(each), (old state).trees.row(each))
    }

    invariant every i in 0..done { is_handed_on(old state, state, keys[i], leaver) }

    bonsai = viewer.tree(state, key.1)
    prove identical((old state).tree_at(key), some(bonsai))
    if bonsai.caretaker == leaver {
      caretaker = viewer.club.next_after(leaver)
      state.save_tree(id, key.1, Bonsai { ..bonsai, caretaker, revision: bonsai.revision + 1 })
    }
  }
}
