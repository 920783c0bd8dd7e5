// One straight piece of wood, and the buds on it. Lengths are in millimetres, and angles are in
// degrees, clockwise.

// The places on a limb that have a bud. `along` is the percentage of the way to its end.
pub table Site | along: Int {
  tip          | 100
  upper        | 70
  lower        | 40
}

// A `stirring` bud wakes at the next change of season. One that's `awake` has leaves and may grow,
// one that's `pinched` keeps its leaves but rests until the tree is that age, and one that has
// `grown` is now a limb.
pub type Bud = dormant | stirring | awake | pinched(Int) | grown

pub fn Bud.rests_at(self, age: Int) -> Bool { self is :pinched(until) and age < until }

// Wood is measured in cubic millimetres, and each takes one unit of energy to grow.
pub type Wood = Int where 0 <= it <= 1_000_000_000

pub const shortest_shoot = 12
pub const longest_shoot = 40

// The cross-section of a new shoot, in square millimetres.
pub const shoot_area = 3

pub type Length = Int where shortest_shoot <= it <= longest_shoot
pub type Angle = Int where -120 <= it <= 120

pub const fewest_seasons_to_set = 2

// How many seasons a wire can stay on once its bend has set, before it bites into the bark.
const seasons_of_grace = 4

// `angle` is where it holds the limb, and `put_on` is the tree's age at the time.
pub data Wire { angle: Angle, put_on: Size, seasons_to_set: Size }
  where seasons_to_set >= fewest_seasons_to_set

// The age from which the limb would keep its bend.
pub fn Wire.sets_at(self) -> Int { @put_on + @seasons_to_set }

// The age at which it scars the limb.
pub fn Wire.bites_at(self) -> Int { @sets_at() + seasons_of_grace }

pub data Limb {
  parent: Int?,  // Only the trunk has none.
  site: Site,    // Where it grows from its parent.
  angle: Angle,  // From its parent's direction, or for the trunk, from straight up, with no wire.
  length: Length,
  wood: Wood,
  born: Int,                                      // The tree's age at the time.
  buds: [Bud; 3] = [:awake, :dormant, :dormant],  // One for each Site.
  wire: Wire? = none,
  has_old_scar: Bool = false,  // From a wire that has since been taken off.
} where wood >= length * shoot_area

pub fn Limb.bud(self, site: Site) -> Bud { @buds[Int(site)] }

pub fn Limb.tuft_count(self) -> Int { @buds.count(bud => bud is :awake | :pinched(_)) }

// It has no leaves, and no branch.
pub fn Limb.is_bare_twig(self) -> Bool { @buds.all(bud => bud is :dormant | :stirring) }

// In square millimetres. It isn't rounded, so use this to compare limbs.
pub fn Limb.cross_section(self) -> F64 { F64(@wood) / F64(@length) }

// Whether it has the wood for a cylinder of this diameter. 355 / 113 stands for pi.
pub spec fn Limb.is_as_thick_as(self, diameter: Int) -> Bool {
  355 * diameter * diameter * @length <= 113 * 4 * @wood
}

// Its diameter, in whole millimetres.
pub fn Limb.thickness(self) -> Size {
  claim @is_as_thick_as(result) and not @is_as_thick_as(result + 1)

  (4 * @wood * 113 / (@length * 355)).isqrt()
}

// The angle that it stands at now.
pub fn Limb.held_angle(self) -> Angle { @wire?.angle else @angle }

// Thick wood bends less.
pub fn Limb.max_bend(self) -> Int {
  // No limb is too old to be wired.
  claim 15 <= result <= 90

  max(90 - 3 * @thickness(), 15)
}

// A wire needs two seasons, and one more for each whole 6 mm of thickness. This shares nothing with
// `seasons_to_set`, so that a slip there can't change the rule too.
pub spec fn Limb.needs_wire_for(self, seasons: Int) -> Bool {
  seasons >= 2 and @is_as_thick_as(6 * (seasons - 2)) and not @is_as_thick_as(6 * (seasons - 1))
}

pub fn Limb.seasons_to_set(self) -> Size {
  claim @needs_wire_for(result)
  claim every seasons: Int {
    if @needs_wire_for(seasons) { seasons == result }
  }

  fewest_seasons_to_set + @thickness() / 6
}

pub fn Limb.is_scarred(self, age: Int) -> Bool {
  claim result
    == (@has_old_scar or (@wire is some(wire) and age - wire.put_on >= wire.seasons_to_set + 4))

  @has_old_scar or (@wire is some(wire) and age >= wire.bites_at())
}

pub fn Limb.stir_dormant_buds(edit self) {
  claim self == Limb { ..old self, buds: @buds }
  claim every i in 0..3 {
    @buds[i] == if (old @buds)[i] is :dormant { Bud.stirring } else { (old @buds)[i] }
  }

  for edit bud in @buds {
    if bud is :dormant { bud = :stirring }
  }
}

pub fn Limb.put_awake_buds_to_sleep(edit self) {
  claim self == Limb { ..old self, buds: @buds }
  claim every i in 0..3 {
    @buds[i] == if (old @buds)[i] is :awake { Bud.dormant } else { (old @buds)[i] }
  }

  for edit bud in @buds {
    if bud is :awake { bud = :dormant }
  }
}
