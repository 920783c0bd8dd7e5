// The shape that a judge asks for, and how closely a tree matches it.
import json { Json }
import ./canopy { Canopy, Percent, Point, Tuft, millimetres, tuft_radius }
import ./tree { Tree, trunk, with_lasting_bends }

// `lean` is how far the trunk should be from upright, in degrees clockwise.
pub table Style | lean: Int {
  upright       | 0
  broom         | 0
  slanting      | 30
  windswept     | -40
  cascade       | 60
}

// In millimetres. It's the height of the shape, or for a cascade, its reach.
pub type ShapeSize = Int where 150 <= it <= 450

pub data Shape is Json { style: Style, size: ShapeSize }

// An ellipse that should be full of leaves, by its centre and its two radii.
pub data Pad is Json { x: Int, y: Int, rx: Int, ry: Int }

// Each pad's x, y, rx and ry, as percentages of the shape's size.
table outline(style: Style) -> List<(Int, Int, Int, Int)> {
  :upright   => [(-27, 42, 24, 12), (25, 58, 23, 12), (0, 85, 22, 15)]
  :broom     => [(0, 70, 50, 30)]
  :slanting  => [(-10, 50, 22, 12), (56, 52, 22, 12), (42, 85, 26, 15)]
  :windswept => [(-60, 45, 34, 13), (-72, 84, 38, 16)]
  :cascade   => [(22, 42, 26, 15), (66, 14, 22, 15), (80, -22, 20, 16)]
}

pub fn Shape.pads(self) -> List<Pad> {
  outline(@style).map(((x, y, rx, ry)) => {
    Pad { x: x * @size / 100, y: y * @size / 100, rx: rx * @size / 100, ry: ry * @size / 100 }
  })
}

fn Pad.holds(self, point: Point) -> Bool {
  ((point.x - F64(@x)) / F64(@rx)).powi(2) + ((point.y - F64(@y)) / F64(@ry)).powi(2) <= 1.0
}

// An even grid of points inside the pad.
fn Pad.samples(self) -> List<Point> {
  var points = List<Point>()
  for x in @x - @rx..=@x + @rx by 10 {
    for y in @y - @ry..=@y + @ry by 10 {
      point = Point { x: F64(x), y: F64(y) }
      if @holds(point) { points.push(point) }
    }
  }

  points
}

pub data Score is Json {
  total: Percent,
  fill: Percent,      // How much of the pads is covered by leaves.
  neatness: Percent,  // How many of the tufts are inside a pad. A bare twig counts as one outside.
  lean: Percent,      // How well the trunk leans.
  scars: Size,        // How many limbs a wire has bitten into.
}

fn percent(part: Size, whole: Size) -> Percent {
  require part <= whole

  if whole == 0 { 0 } else { part * 100 / whole }
}

// Leaves count for most, but only if they both fill the pads and keep to them.
fn total(fill: Percent, neatness: Percent, lean: Percent, scars: Size) -> Percent {
  claim (result == 100) == (fill == 100 and neatness == 100 and lean == 100 and scars == 0)

  for_leaves = (fill * neatness).isqrt()
  max((4 * for_leaves + lean) / 5 - 3 * scars, 0)
}

// The trunk's lean is that of a line from its foot to the end of its third limb, following the
// thickest at each fork.
pub fn trunk_lean(tree: Tree, canopy: Canopy) -> Int {
  var id = trunk
  for _ in 0..2 {
    children = tree.limbs.keys().filter(child => tree.limbs[child].parent == id)
    id = children.max_by(child => tree.limbs[child].cross_section()) else break
  }

  end = canopy.segments[id].end
  end.x.atan2(end.y).to_degrees().round().to_int() else panic("an angle is finite")
}

fn is_inside(tuft: Tuft, pads: [Pad]) -> Bool { pads.any(pad => pad.holds(tuft.at)) }

// What each limb counts against neatness, by its id: its tufts outside the pads, or 1 if it's bare.
pub fn strays(tree: Tree, canopy: Canopy, pads: [Pad]) -> Map<Int, Int> {
  var counts = Map<Int, Int>()
  for id, limb in tree.limbs {
    counts[id] = if limb.is_bare_twig() { 1 } else { 0 }
  }

  for tuft in canopy.tufts {
    if not is_inside(tuft, pads) { counts[tuft.limb] += 1 }
  }

  counts
}

fn score_with_scars(tree: Tree, shape: Shape, scars: Size) -> Score {
  canopy = Canopy(tree)
  pads = shape.pads()
  samples = pads.flat_map(pad => pad.samples())
  covered = samples.count(point => canopy.tufts.any(tuft => tuft.at.is_within(tuft_radius, point)))
  inside = canopy.tufts.count(tuft => is_inside(tuft, pads))
  bare_twigs = tree.limbs.count((_, limb) => limb.is_bare_twig())

  fill = percent(covered, samples.size)
  neatness = percent(inside, canopy.tufts.size + bare_twigs)
  lean = max(100 - 3 * (trunk_lean(tree, canopy) - shape.style.lean).abs(), 0)
  Score { total: total(fill, neatness, lean, scars), fill, neatness, lean, scars }
}

// How many limbs have a scar at this age, if no wire comes off first.
fn scars_at(tree: Tree, age: Int) -> Size { tree.limbs.count((_, limb) => limb.is_scarred(age)) }

pub fn score(tree: Tree, shape: Shape) -> Score {
  score_with_scars(tree, shape, scars_at(tree, tree.age))
}

// What today's tree would score for its year, in which only the bends that last count.
pub fn year_score(tree: Tree, shape: Shape) -> Score {
  // It's charged once for each limb that would be handed on with a scar.
  spec spring = tree.age + 4 - tree.age % 4
  claim result.scars == tree.limbs.count((_, limb) => limb.is_scarred(spring))

  score_with_scars(with_lasting_bends(tree), shape, scars_at(tree, tree.next_spring()))
}
