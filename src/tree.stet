// A tree's limbs and its energy. Only this module can change them, so the claims on Tree hold
// whatever the growth model or a route asks for. They say what each operation does. The rules about
// saving a tree, such as who may and when, are in tree_rules.stet.
import server/store
import ./limb { Angle, Bud, Length, Limb, Site, Wire, Wood, shoot_area }

pub const trunk = 1

// The pot has no room for the roots of a larger tree.
pub const max_limbs = 400

// The roots can't store more energy than this.
pub const max_reserve = 40_000

// What a seedling starts with. It counts as gathered.
pub const seed_energy = 600

// Any further from upright, and the trunk would lie on the soil.
const max_lean = 70

// How long a pinched bud rests.
const seasons_of_rest = 8

pub type Energy = Int where 0 <= it <= 1 << 60

pub type Tree {
  pub readonly limbs: Map<Int, Limb>,  // By id, oldest first, so a limb comes after its parent.
  pub readonly next_id: Int,
  pub readonly age: Size = 0,     // In seasons.
  pub readonly gathered: Energy,  // In its whole life.
  pub readonly reserve: Energy,
  pub readonly pruned: Energy = 0,  // The wood that has been cut off.
}
  // All of the wood was paid for with energy that the tree had gathered.
  claim @limbs.values().sum(limb => limb.wood) + @pruned + @reserve == @gathered
  claim @reserve <= max_reserve and @limbs.size <= max_limbs
  // Every limb but the trunk grows from an older one that's still there.
  claim @limbs.has(trunk)
  claim every id, limb in @limbs {
    id < @next_id
      and if limb.parent is some(parent) {
        trunk <= parent < id and @limbs.has(parent)
      } else {
        id == trunk
      }
  }
  // A limb that was cut never comes back, and no limb is moved to another parent.
  claim every method {
    @next_id >= old @next_id and every id, limb in @limbs {
      if (old @limbs).get(id) is some(was) { limb.parent == was.parent } else { id >= old @next_id }
    }
  }
  // Only a cut removes a limb.
  claim every method except [cut] {
    every id, _ in old @limbs { @limbs.has(id) }
  }
  // A limb's own angle only changes to that of a wire that has been on for as long as it needed,
  // and no wire is backdated or given less time than its limb needs.
  claim every method {
    every id, limb in @limbs {
      if (old @limbs).get(id) is some(was) {
        bends_fairly(was, limb, old @age)
      } else {
        limb.wire is none
      }
    }
  }
  // A scar never heals, and only comes from a wire that was left on too long.
  claim every method {
    every id, limb in @limbs {
      limb.is_scarred(@age) == ((old @limbs).get(id) is some(was) and was.is_scarred(@age))
    }
  }
  // Only these four do what a tree couldn't do by itself. A strip does no more than shade can.
  claim every method except [cut, pinch, wire, unwire] { only_grew(old self, self) }
  // Nothing ends a pinched bud's rest early, unless its limb is cut away.
  claim every method { keeps_pinches(old self, self) }
  // Wood that was cut off stays cut off.
  claim every method { @pruned >= old @pruned }
  // Energy only comes with a new season.
  claim every method { @gathered == old @gathered or @age == old @age + 1 }

pub Tree is store.Row

spec fn bends_fairly(was: Limb, now: Limb, age: Int) -> Bool {
  has_set =
    was.wire is some(wire) and age - wire.put_on >= wire.seasons_to_set and now.angle == wire.angle
  is_honest = if now.wire is some(wire) and now.wire != was.wire {
    wire.put_on == age and was.needs_wire_for(wire.seasons_to_set)
  } else {
    true
  }

  (now.angle == was.angle or has_set) and is_honest
}

// Whether the tree could have changed like this with nobody's hand on it: nothing was cut, pinched,
// wired, unwired, bent or moved, and no wood was lost.
pub fn only_grew(before: Tree, after: Tree) -> Bool {
  keeps_every_limb = every id, was in before.limbs {
    after.limbs.get(id) is some(now) and is_untouched(was, now)
  }

  adds_only_shoots = every id, limb in after.limbs {
    before.limbs.has(id) or (id >= before.next_id and is_pristine(limb))
  }

  keeps_every_limb
    and adds_only_shoots
    and after.next_id >= before.next_id
    and after.pruned == before.pruned
}

fn is_untouched(was: Limb, now: Limb) -> Bool {
  now.parent == was.parent
    and now.site == was.site
    and now.angle == was.angle
    and now.length == was.length
    and now.born == was.born
    and now.wire == was.wire
    and now.has_old_scar == was.has_old_scar
    and now.wood >= was.wood
    and every i in 0..3 { now.buds[i] is not :pinched(_) or now.buds[i] == was.buds[i] }
}

fn is_pristine(limb: Limb) -> Bool {
  limb.wire is none
    and not limb.has_old_scar
    and every i in 0..3 { limb.buds[i] is not :pinched(_) }
}

// Whether each bud that should still be resting is as it was.
pub fn keeps_pinches(before: Tree, after: Tree) -> Bool {
  every id, now in after.limbs {
    if before.limbs.get(id) is some(was) {
      every i in 0..3 {
        not was.buds[i].rests_at(after.age) or now.buds[i] == was.buds[i]
      }
    } else {
      true
    }
  }
}

pub fn seedling(angle: Angle) -> Tree {
  stem = Limb { parent: none, site: :tip, angle, length: 40, wood: 40 * shoot_area, born: 0 }
  var limbs = Map<Int, Limb>()
  limbs[trunk] = stem
  Tree { limbs, next_id: trunk + 1, gathered: seed_energy, reserve: seed_energy - stem.wood }
}

// The age at which its next year begins.
pub fn Tree.next_spring(self) -> Int { (@age / 4 + 1) * 4 }

// How many of its buds have leaves.
pub fn Tree.tuft_count(self) -> Int {
  claim never panics

  @limbs.values().sum(limb => limb.tuft_count())
}

// Ages the tree by a season, in which it gathers as much of `sunlight` as it can store.
pub fn Tree.begin_season(edit self, sunlight: Size) {
  claim @age == old @age + 1 and identical(@limbs, old @limbs)
  claim @gathered - old @gathered == min(sunlight, max_reserve - old @reserve)

  stored = min(sunlight, max_reserve - @reserve)
  @gathered += stored
  @reserve += stored
  @age += 1
}

pub fn Tree.can_sprout(self, length: Length) -> Bool {
  length * shoot_area <= @reserve and @limbs.size < max_limbs
}

// Grows a bud into a new limb.
pub fn Tree.sprout(edit self, parent: Int, site: Site, angle: Angle, length: Length) {
  proved require @can_sprout(length)
  require @limbs.has(parent) and @limbs[parent].bud(site) is :awake

  wood = length * shoot_area
  @limbs[parent].buds[Int(site)] = :grown
  @limbs[@next_id] = Limb { parent, site, angle, length, wood, born: @age }
  @next_id += 1
  @reserve -= wood
}

pub fn Tree.thicken(edit self, id: Int, wood: Wood) {
  proved require wood <= @reserve
  require @limbs.has(id)

  @limbs[id].wood += wood
  @reserve -= wood
}

// Wakes a bud, or lets it sleep.
pub fn Tree.set_bud(edit self, id: Int, site: Site, bud: Bud) {
  require @limbs.has(id) and @limbs[id].bud(site) is not :grown and bud is :awake | :dormant
  proved require not @limbs[id].bud(site).rests_at(@age)

  @limbs[id].buds[Int(site)] = bud
}

// Why a caretaker can't do something.
pub type Refusal =
  | no_such_limb
  | cuts_trunk
  | strips_trunk
  | bud_not_awake
  | already_wired
  | bend_too_sharp
  | not_wired
  | no_leaves

// Whether the limb `id` is `base`, or grows from it through any number of others.
spec fn is_in_branch(limbs: Map<Int, Limb>, id: Int, base: Int) -> Bool {
  decreases max(id - base, 0)

  if id <= base { return id == base }
  parent = limbs.get(id)?.parent else return false
  parent < id and is_in_branch(limbs, parent, base)
}

fn Tree.branch(self, base: Int) -> Set<Int> {
  require @limbs.has(base)
  claim every id, _ in @limbs { result.has(id) == is_in_branch(@limbs, id, base) }

  var ids = Set<Int>()
  for id, _ in @limbs {
    var at = id
    while at > base {
      invariant @limbs.has(at) and is_in_branch(@limbs, at, base) == is_in_branch(@limbs, id, base)

      at = @limbs[at].parent else break
    }

    if at == base { ids.add(id) }
  }

  ids
}

pub spec fn Tree.can_cut(self, base: Int) -> Bool { @limbs.has(base) and base != trunk }

// Exactly that branch is gone. What's left is as it was, apart from its buds, and the cut wood
// isn't turned back into energy.
pub spec fn was_cut(before: Tree, after: Tree, base: Int) -> Bool {
  is_exact = every id: Int {
    after.limbs.has(id) == (before.limbs.has(id) and not is_in_branch(before.limbs, id, base))
  }

  rest_is_kept = every id, limb in after.limbs {
    before.limbs.get(id) is some(was) and Limb { ..was, buds: limb.buds } == limb
  }

  is_exact and rest_is_kept and after.reserve == before.reserve and after.age == before.age
}

// Removes a branch. The dormant buds on the two limbs below it stir, as does one at the cut itself,
// so even a bare stump recovers.
pub fn Tree.cut(edit self, base: Int) {
  claim succeeds == (old self).can_cut(base)
  claim if succeeds { was_cut(old self, self, base) } else { identical(self, old self) }

  Limb { parent, site, .. } = @limbs.get(base) else fail Refusal.no_such_limb
  stump = parent else fail Refusal.cuts_trunk
  if @limbs[stump].bud(site) is not :grown { panic("a limb grows from a bud that has grown") }

  branch = @branch(base)
  prove every id, limb in @limbs {
    if limb.parent is some(below) and branch.has(below) { branch.has(id) }
  }

  wood_before = @limbs.values().sum(limb => limb.wood)
  @limbs.retain((id, _) => not branch.has(id))
  prove every id: Int {
    @limbs.has(id) == ((old @limbs).has(id) and not branch.has(id))
  }

  prove every id, limb in @limbs { (old @limbs).get(id) == limb }
  prove every _, limb in @limbs {
    if limb.parent is some(below) { @limbs.has(below) }
  }

  @pruned += wood_before - @limbs.values().sum(limb => limb.wood)

  @limbs[stump].buds[Int(site)] = :dormant
  @limbs[stump].stir_dormant_buds()
  if @limbs[stump].parent is some(below) { @limbs[below].stir_dormant_buds() }
}

spec fn differs_only_at(before: Tree, after: Tree, id: Int) -> Bool {
  after.age == before.age and after.reserve == before.reserve and every other: Int {
    other == id or after.limbs.get(other) == before.limbs.get(other)
  }
}

pub spec fn Tree.can_pinch(self, id: Int, site: Site) -> Bool {
  @limbs.get(id) is some(limb) and limb.bud(site) is :awake
}

// That bud rests for two years, the dormant ones beside it stir, and nothing else has changed.
pub spec fn was_pinched(before: Tree, after: Tree, id: Int, site: Site) -> Bool {
  was = before.limbs.get(id) else return false
  now = after.limbs.get(id) else return false
  differs_only_at(before, after, id) and now == Limb { ..was, buds: now.buds } and every i in 0..3 {
    if i == Int(site) {
      now.buds[i] is :pinched(until) and until == before.age + 8
    } else {
      now.buds[i] == if was.buds[i] is :dormant { Bud.stirring } else { was.buds[i] }
    }
  }
}

pub fn Tree.pinch(edit self, id: Int, site: Site) {
  claim succeeds == (old self).can_pinch(id, site)
  claim if succeeds { was_pinched(old self, self, id, site) } else { identical(self, old self) }

  edit limb = @limbs.get(id) else fail Refusal.no_such_limb
  if limb.bud(site) is not :awake { fail Refusal.bud_not_awake }
  limb.buds[Int(site)] = :pinched(@age + seasons_of_rest)
  limb.stir_dormant_buds()
}

pub spec fn Tree.can_strip(self, id: Int) -> Bool {
  id != trunk and @limbs.get(id) is some(limb) and any i in 0..3 { limb.buds[i] is :awake }
}

// That limb's awake buds are dormant, and nothing else has changed.
pub spec fn was_stripped(before: Tree, after: Tree, id: Int) -> Bool {
  was = before.limbs.get(id) else return false
  now = after.limbs.get(id) else return false
  differs_only_at(before, after, id)
    and (after.gathered, after.pruned, after.next_id)
      == (before.gathered, before.pruned, before.next_id)
    and now == Limb { ..was, buds: now.buds }
    and every i in 0..3 {
      now.buds[i] == if was.buds[i] is :awake { Bud.dormant } else { was.buds[i] }
    }
}

// Pulls off a limb's leaves. A pinched bud keeps its own, since nothing may end its rest early.
pub fn Tree.strip(edit self, id: Int) {
  claim succeeds == (old self).can_strip(id)
  claim if succeeds { was_stripped(old self, self, id) } else { identical(self, old self) }

  edit limb = @limbs.get(id) else fail Refusal.no_such_limb
  if id == trunk { fail Refusal.strips_trunk }
  if not limb.buds.has(:awake) { fail Refusal.no_leaves }
  limb.put_awake_buds_to_sleep()
}

pub type Bend = Int where -90 <= it <= 90 and it != 0

pub spec fn Tree.can_wire(self, id: Int, bend: Int) -> Bool {
  limb = @limbs.get(id) else return false
  furthest = if id == trunk { 70 } else { 120 }
  limb.wire is none and bend.abs() <= limb.max_bend() and (limb.angle + bend).abs() <= furthest
}

// That limb has a wire with that bend, dated today, and nothing else has changed.
pub spec fn was_wired(before: Tree, after: Tree, id: Int, bend: Int) -> Bool {
  was = before.limbs.get(id) else return false
  now = after.limbs.get(id) else return false
  wire = now.wire else return false
  differs_only_at(before, after, id)
    and now == Limb { ..was, wire }
    and wire.angle == was.angle + bend
    and wire.put_on == before.age
    and was.needs_wire_for(wire.seasons_to_set)
}

// Holds a limb, and so all that grows from it, `bend` degrees further clockwise.
pub fn Tree.wire(edit self, id: Int, bend: Bend) {
  claim succeeds == (old self).can_wire(id, bend)
  claim if succeeds { was_wired(old self, self, id, bend) } else { identical(self, old self) }

  edit limb = @limbs.get(id) else fail Refusal.no_such_limb
  if limb.wire is not none { fail Refusal.already_wired }
  if bend.abs() > limb.max_bend() { fail Refusal.bend_too_sharp }
  angle = Angle.of(limb.angle + bend) else fail Refusal.bend_too_sharp
  if id == trunk and angle.abs() > max_lean { fail Refusal.bend_too_sharp }
  limb.wire = Wire { angle, put_on: @age, seasons_to_set: limb.seasons_to_set() }
}

pub spec fn Tree.can_unwire(self, id: Int) -> Bool { @limbs.get(id)?.wire is not none }

// That limb has lost its wire, and has the wire's angle only if it was on for long enough. Nothing
// else has changed, except that it now bears any scar by itself.
pub spec fn was_unwired(before: Tree, after: Tree, id: Int) -> Bool {
  was = before.limbs.get(id) else return false
  wire = was.wire else return false
  angle = if before.age - wire.put_on >= wire.seasons_to_set { wire.angle } else { was.angle }
  differs_only_at(before, after, id)
    and after.limbs.get(id)
      == Limb { ..was, wire: none, angle, has_old_scar: was.is_scarred(before.age) }
}

// Takes a wire off. If that's too soon, the limb springs all the way back.
pub fn Tree.unwire(edit self, id: Int) {
  claim succeeds == (old self).can_unwire(id)
  claim if succeeds { was_unwired(old self, self, id) } else { identical(self, old self) }

  edit limb = @limbs.get(id) else fail Refusal.no_such_limb
  wire = limb.wire else fail Refusal.not_wired
  if @age >= wire.sets_at() { limb.angle = wire.angle }
  limb.has_old_scar = limb.is_scarred(@age)
  limb.wire = none
}

// The limb, without its wire unless that has had its time by this age.
spec fn settled_by(limb: Limb, age: Int) -> Limb {
  is_late = limb.wire is some(wire) and age - wire.put_on < wire.seasons_to_set
  if is_late { Limb { ..limb, wire: none } } else { limb }
}

// A copy to score, in which each limb whose wire won't have set by next spring has sprung back.
pub fn with_lasting_bends(tree: Tree) -> Tree {
  spec spring = tree.age + 4 - tree.age % 4
  claim result.age == tree.age and result.limbs.keys() == tree.limbs.keys()
  claim every id, limb in tree.limbs { result.limbs.get(id) == settled_by(limb, spring) }

  var judged = copy tree
  for _, edit limb in judged.limbs {
    if limb.wire is some(wire) and wire.sets_at() > tree.next_spring() { limb.wire = none }
  }

  judged
}

// Whichever wire the next caretaker takes off as spring begins, its limb stays where it was judged.
pub proof fn judged_bends_last(winter: Tree, spring: Tree, freed: Tree, id: Int) {
  require winter.age % 4 == 3, spring.age == winter.age + 1, only_grew(winter, spring)
  require was_unwired(spring, freed, id)
  claim freed.limbs[id].held_angle() == with_lasting_bends(winter).limbs[id].held_angle()
}
