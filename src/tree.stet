// A tree's limbs and its energy. Only this module can change them, so the claims on Tree hold
// whatever the growth model or a route asks for.
import ./limb { Angle, Bud, Length, Limb, Site, Wood, shoot_area }

pub const trunk = 1

// The pot has no room for the roots of a larger tree.
pub const max_limbs = 400

// The roots can't store more energy than this.
pub const max_reserve = 40_000

// What a seedling starts with. It counts as gathered.
pub const seed_energy = 600

pub type Energy = Int where 0 <= it <= 1 << 60

pub type Tree {
  pub readonly limbs: Map<Int, Limb>,  // By id, oldest first, so a limb comes after its parent.
  pub readonly next_id: Int,
  pub readonly age: Size = 0,     // In seasons.
  pub readonly gathered: Energy,  // In its whole life.
  pub readonly reserve: Energy,
}
  // All of the wood was paid for with energy that the tree had gathered.
  claim @limbs.values().sum(limb => limb.wood) + @reserve == @gathered
  claim @reserve <= max_reserve and @limbs.size <= max_limbs
  // Every limb but the trunk grows from an older one that's still there.
  claim @limbs.has(trunk)
  claim every id, limb in @limbs {
    id < @next_id
      and if limb.parent is some(parent) { parent < id and @limbs.has(parent) } else { id == trunk }
  }
  // Energy only comes with a new season.
  claim every method { @gathered == old @gathered or @age == old @age + 1 }

pub fn seedling(angle: Angle) -> Tree {
  stem = Limb { parent: none, site: :tip, angle, length: 40, wood: 40 * shoot_area, born: 0 }
  var limbs = Map<Int, Limb>()
  limbs[trunk] = stem
  Tree { limbs, next_id: trunk + 1, gathered: seed_energy, reserve: seed_energy - stem.wood }
}

// Ages the tree by a season, in which it gathers as much of `sunlight` as it can store.
pub fn Tree.begin_season(edit self, sunlight: Size) {
  claim @age == old @age + 1 and identical(@limbs, old @limbs)
  claim @gathered - old @gathered == min(sunlight, max_reserve - old @reserve)

  stored = min(sunlight, max_reserve - @reserve)
  @gathered += stored
  @reserve += stored
  @age += 1
}

pub fn Tree.can_sprout(self, length: Length) -> Bool {
  length * shoot_area <= @reserve and @limbs.size < max_limbs
}

// Grows a bud into a new limb.
pub fn Tree.sprout(edit self, parent: Int, site: Site, angle: Angle, length: Length) {
  proved require @can_sprout(length)
  require @limbs.has(parent) and @limbs[parent].bud(site) is :awake

  wood = length * shoot_area
  @limbs[parent].buds[Int(site)] = :grown
  @limbs[@next_id] = Limb { parent, site, angle, length, wood, born: @age }
  @next_id += 1
  @reserve -= wood
}

pub fn Tree.thicken(edit self, id: Int, wood: Wood) {
  proved require wood <= @reserve
  require @limbs.has(id)

  @limbs[id].wood += wood
  @reserve -= wood
}

// Wakes a bud, or lets it sleep.
pub fn Tree.set_bud(edit self, id: Int, site: Site, bud: Bud) {
  require @limbs.has(id) and @limbs[id].bud(site) is not :grown and bud is not :grown

  @limbs[id].buds[Int(site)] = bud
}
