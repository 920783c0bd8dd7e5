// What's done on every change to the stored data, whichever route or job made it: its records are
// added, and then its rules are checked. If one is broken, nothing is saved.
//
// A rule goes in the file for its table, which is club_rules.stet, tree_rules.stet or
// record_rules.stet. The quotas, and what's proved of the state as a whole, are below. state.tests
// breaks each rule on purpose.
//
// Most rules end with two lines:
//
//     kept_on_time = tx.keeps_rule("a tree ages one season a day", on_time)
//     proved require kept_on_time
//
// The first checks the rule as the server runs, and the second has it proved that no route or job
// can break it. They need the variable because a `proved require` never runs, so a call inside it
// wouldn't either.
//
// A change that `skips_proof` is left out of the proofs. `keeps_rule` tests for that by itself, and
// any other `proved require` needs an `if`. Only the tests that break rules on purpose make such a
// change, since package.stet lets no route or job do so.
part of state

pub State is saved_state.Stored {
  keeps_members = true

  // Records are added here, so that no route or job can change a tree without them.
  fn add_to_change(before: State, edit after: State, edit tx: Tx) {
    claim records.only_added_to(old after, after)
    claim records.adds_fair_years(before, old after, after)

    var changed = List<TreeKey>()
    _ = after.trees.all_changes(before.trees, (key, _, _) => {
      changed.push(key)
      true
    })

    for key in changed {
      invariant records.adds_fair_years(before, old after, after)

      reader = private_rows.read_as(key.0)
      now = copy after.trees.get(key)?.read(reader) else continue
      records.add(edit after, edit tx, key, copy before.trees.get(key)?.read(reader), now)
    }
  }

  fn rules(before: State, after: State, edit tx: Tx) {
    // A new table won't compile until it's listed here, as a reminder to give it rules.
    State { clubs: _, trees: _, history: _, years: _, discarded: _, steps_taken: _ } = after

    check_members(before, after, edit tx)
    check_planting(before, after, edit tx)
    check_caretakers(before, after, edit tx)
    check_tree_edits(before, after, edit tx)
    check_records(before, after, edit tx)
    check_quotas(before, after, edit tx)

    // These two are only proved. Because this function has such lines of its own, those in the
    // functions above are left to its callers too, and so are proved for each route and job.
    if not tx.skips_proof {
      proved require if before.is_valid() { after.is_valid() }

      // A change holds each tree that it edits in memory, and one club's are as many as a list
      // shows.
      proved require edits_trees_of_one_club(before, after)
    }
  }
}

// These aren't proved, since a request may break them. It then gets 409 with the message.
fn check_quotas(before: State, after: State, edit tx: Tx) {
  has_room =
    after.trees.all_changes(before.trees, ((id, _), _, _) => after.trees.count_under(id) <= 24)
  tx.guard_rule("a club has at most 24 trees", has_room, message: "The club has too many trees.")

  within_limit = after.clubs.count_by(it => it.member, tx.user_id) <= 20
  tx.guard_rule("a member has at most 20 clubs", within_limit, message: "You're in too many clubs.")
}

pub spec fn State.is_cared_for(self, key: TreeKey) -> Bool {
  @trees.row(key) is none
    or (@tree_at(key) is some(bonsai)
      and @club_at(key.0) is some(club)
      and club.has(bonsai.caretaker))
}

// What a proof may assume of the rows that a change doesn't read. Every change keeps it true.
pub spec fn State.is_valid(self) -> Bool {
  every key: TreeKey { @is_cared_for(key) } and every id: Text {
    if @club_at(id) is some(club) { club.lists_nobody_twice() }
  }
}

pub proof fn new_state_is_valid() { claim State {}.is_valid() }

pub spec fn edits_trees_of_one_club(before: State, after: State) -> Bool {
  every one: TreeKey {
    every other: TreeKey {
      one.0 == other.0
        or identical(after.trees.row(one), before.trees.row(one))
        or identical(after.trees.row(other), before.trees.row(other))
    }
  }
}
