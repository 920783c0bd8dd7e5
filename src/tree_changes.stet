// Comparisons of a tree with the one that it replaces. Tree's own claims can't stop a route from
// saving an older copy of it, or another tree, so the rules in tree_rules.stet ask these. They also
// ask `only_grew` and `keeps_pinches`, which are in tree.stet because Tree's claims use them.
import ./growth { full_yield }
import ./limb { Limb }
import ./tree { Tree, keeps_pinches }

pub fn stays_cut(before: Tree, after: Tree) -> Bool {
  after.next_id >= before.next_id
    and every id, _ in after.limbs { before.limbs.has(id) or id >= before.next_id }
}

// It gains no more than its leaves could yield in a new season, and what it spent stays spent.
pub fn energy_is_earned(before: Tree, after: Tree) -> Bool {
  gained = after.gathered - before.gathered
  most = if after.age == before.age { 0 } else { before.tuft_count() * full_yield(after.age) }
  0 <= gained <= most
    and after.reserve <= before.reserve + gained
    and after.pruned >= before.pruned
    and every id, now in after.limbs {
      if before.limbs.get(id) is some(was) { now.wood >= was.wood } else { true }
    }
}

pub fn bends_are_earned(before: Tree, after: Tree) -> Bool {
  every id, now in after.limbs {
    if before.limbs.get(id) is some(was) {
      bend_is_earned(was, now, before.age)
    } else {
      now.wire is none
    }
  }
}

// Its own angle changes just when a wire that has set comes off, and a new wire starts from today.
fn bend_is_earned(was: Limb, now: Limb, age: Size) -> Bool {
  if now.wire == was.wire { return now.angle == was.angle }
  if now.wire is some(wire)
      and (wire.put_on != age or wire.seasons_to_set != was.seasons_to_set()) {
    return false
  }

  if was.wire is some(wire) and age - wire.put_on >= wire.seasons_to_set {
    now.angle == wire.angle
  } else {
    now.angle == was.angle
  }
}

// A limb has a scar just if it had one, or its wire has now bitten.
pub fn scars_last(before: Tree, after: Tree) -> Bool {
  every id, now in after.limbs {
    now.is_scarred(after.age) == (before.limbs.get(id) is some(was) and was.is_scarred(after.age))
  }
}

// No limb is new, or has more or less wood.
pub spec fn has_not_grown(before: Tree, after: Tree) -> Bool {
  after.age == before.age and every id, now in after.limbs {
    before.limbs.get(id) is some(was) and now.wood == was.wood and now.length == was.length
  }
}

// A plan saves many actions as one change, and these rules only see its two ends.
pub proof fn work_adds_up(first: Tree, second: Tree, third: Tree) {
  require all_hold(first, second), has_not_grown(first, second)
  require all_hold(second, third), has_not_grown(second, third)
  claim all_hold(first, third) and has_not_grown(first, third)
}

pub spec fn all_hold(before: Tree, after: Tree) -> Bool {
  stays_cut(before, after)
    and energy_is_earned(before, after)
    and bends_are_earned(before, after)
    and scars_last(before, after)
    and keeps_pinches(before, after)
}
