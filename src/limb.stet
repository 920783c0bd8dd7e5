// One straight piece of wood, and the buds on it. Lengths are in millimetres, and angles are in
// degrees, clockwise.
import math { pi }

// The places on a limb that have a bud. `along` is the percentage of the way to its end.
pub table Site | along: Int {
  tip          | 100
  upper        | 70
  lower        | 40
}

// A `stirring` bud wakes at the next change of season. One that's `awake` has leaves and may grow,
// and one that has `grown` is now a limb.
pub type Bud = dormant | stirring | awake | grown

// Wood is measured in cubic millimetres, and each takes one unit of energy to grow.
pub type Wood = Int where 0 <= it <= 1_000_000_000

pub const shortest_shoot = 12
pub const longest_shoot = 48

// The cross-section of a new shoot, in square millimetres.
pub const shoot_area = 3

pub type Length = Int where shortest_shoot <= it <= longest_shoot
pub type Angle = Int where -120 <= it <= 120

pub data Limb {
  parent: Int?,  // Only the trunk has none.
  site: Site,    // Where it grows from its parent.
  angle: Angle,  // From its parent's direction, or for the trunk, from straight up.
  length: Length,
  wood: Wood,
  born: Int,                                      // The tree's age at the time.
  buds: [Bud; 3] = [:awake, :dormant, :dormant],  // One for each Site.
} where wood >= length * shoot_area

pub fn Limb.bud(self, site: Site) -> Bud { @buds[Int(site)] }

pub fn Limb.diameter(self) -> F64 { (F64(@wood) / F64(@length) * 4.0 / pi).sqrt() }

pub fn Limb.stir_dormant_buds(edit self) {
  claim self == Limb { ..old self, buds: @buds }
  claim every i in 0..3 {
    @buds[i] == if (old @buds)[i] is :dormant { Bud.stirring } else { (old @buds)[i] }
  }

  for edit bud in @buds {
    if bud is :dormant { bud = :stirring }
  }
}
