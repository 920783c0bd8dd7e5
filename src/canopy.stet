// Where a tree's limbs and leaves are, and how much light reaches them. The tree is flat, as if
// seen from the front of its pot.
import ./limb { Site }
import ./tree { Tree }

// In millimetres, right and up from the foot of the trunk.
pub data Point { x: F64, y: F64 }

pub fn Point.is_within(self, distance: F64, other: Point) -> Bool {
  (@x - other.x).powi(2) + (@y - other.y).powi(2) <= distance.powi(2)
}

// `heading` is in degrees, clockwise from straight up.
pub data Segment { start: Point, end: Point, heading: Int }

pub fn Segment.at(self, site: Site) -> Point {
  part = F64(site.along) / 100.0
  Point { x: @start.x + (@end.x - @start.x) * part, y: @start.y + (@end.y - @start.y) * part }
}

// The leaves around one bud.
pub data Tuft { limb: Int, site: Site, at: Point }

pub const tuft_radius = 16.0

// `segments` has one for each limb, by its id.
pub data Canopy { segments: Map<Int, Segment>, tufts: List<Tuft> }

// The same direction, from -180 to 179.
fn normalized(heading: Int) -> Int { (heading + 180).floor_mod(360) - 180 }

spec fn is_in_leaf(tree: Tree, tuft: Tuft) -> Bool {
  tree.limbs.get(tuft.limb) is some(limb) and limb.bud(tuft.site) is :awake | :pinched(_)
}

pub fn Canopy.new(tree: Tree) -> Canopy {
  // There's one tuft for each bud in leaf, and no others.
  claim result.tufts.size == tree.tuft_count()
  claim every tuft in result.tufts { is_in_leaf(tree, tuft) }

  var segments = Map<Int, Segment>(), tufts = List<Tuft>()
  for id, limb in tree.limbs {
    invariant tufts.size + _rest.entry_list().sum(entry => entry.value.tuft_count())
      == tree.tuft_count()
    invariant every tuft in tufts { is_in_leaf(tree, tuft) }

    (start, parent_heading) = if limb.parent is some(parent) {
      (segments[parent].at(limb.site), segments[parent].heading)
    } else {
      (Point { x: 0.0, y: 0.0 }, 0)
    }

    heading = normalized(parent_heading + limb.held_angle())
    (radians, length) = (F64(heading).to_radians(), F64(limb.length))
    end = Point { x: start.x + length * radians.sin(), y: start.y + length * radians.cos() }
    segment = Segment { start, end, heading }
    segments[id] = segment
    spec earlier = tufts.size
    for i, site in Site.all {
      invariant tufts.size == earlier + limb.buds[..i].count(bud => bud is :awake | :pinched(_))
      invariant every tuft in tufts { is_in_leaf(tree, tuft) }

      if limb.bud(site) is :awake | :pinched(_) {
        tufts.push(Tuft { limb: id, site, at: segment.at(site) })
      }
    }
  }

  Canopy { segments, tufts }
}

pub type Percent = Int where 0 <= it <= 100

// How far below a tuft its shadow reaches.
const shadow_depth = 110.0

// Heights that are closer than this are level, since rounding alone can set them apart.
const least_drop = 0.001

// From 0 to 1. A shadow widens and fades on its way down.
fn shade_from(tuft: Point, point: Point) -> F64 {
  drop = tuft.y - point.y
  is_beneath =
    least_drop <= drop < shadow_depth and (tuft.x - point.x).abs() < tuft_radius + drop / 3.0
  if is_beneath { 1.0 - drop / shadow_depth } else { 0.0 }
}

spec fn is_above(tuft: Tuft, point: Point) -> Bool { tuft.at.y - point.y >= 0.001 }

pub fn Canopy.light_at(self, point: Point) -> Percent {
  // Shade only falls downward, and not from a tuft that's level.
  claim if every tuft in @tufts { not is_above(tuft, point) } { result == 100 }

  var light = 100.0
  for tuft in @tufts {
    invariant if every each in @tufts { not is_above(each, point) } { light == 100.0 }

    light *= 1.0 - 0.3 * shade_from(tuft.at, point)
  }

  light.round().to_int(0, 100) else panic("shade only dims the light")
}

pub fn millimetres(distance: F64) -> Int {
  distance.round().to_int() else panic("a tree's size is bounded")
}
