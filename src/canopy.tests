import ./tree { seedling, trunk }

fn rounded(point: Point) -> (Int, Int) { (millimetres(point.x), millimetres(point.y)) }

// A trunk 40 high, with a side branch 20 long that points right from 16 up.
fn with_side_branch() -> Tree {
  var tree = seedling(0)
  tree.set_bud(trunk, :lower, :awake)
  tree.sprout(trunk, :lower, 90, 20)
  tree
}

test "a limb starts at its bud, and leaves grow where buds are awake" {
  canopy = Canopy(with_side_branch())
  expect rounded(canopy.segments[2].start) == (0, 16)
  expect canopy.tufts.map(tuft => rounded(tuft.at)) == [(0, 40), (20, 16)]
}

test "a wire carries along all that grows from its limb" {
  var tree = with_side_branch()
  tree.wire(trunk, -30)
  branch = Canopy(tree).segments[2]
  expect branch.heading == 60
    and rounded(branch.start) == (-8, 14)
    and rounded(branch.end) == (9, 24)
}

fn light_near_seedling(x: F64, y: F64) -> Int { Canopy(seedling(0)).light_at(Point { x, y }) }

// Its one tuft is at (0, 40).
test light_near_seedling {
  0.0, 40.0    => 100
  0.0, 41.0    => 100
  0.0, 39.9991 => 100
  0.0, 39.9989 => 70
  0.0, 29.0    => 73
  0.0, -15.0   => 85
  0.0, -70.0   => 100
  19.0, 29.0   => 73
  20.0, 29.0   => 100
}

test "a level limb's tufts are in full light, whatever the trunk's lean" {
  (lean, side) = (each(-30..=70), each(1, -1))
  var tree = seedling(lean * side)
  tree.sprout(trunk, :tip, (90 - lean) * side, 40)
  for site in Site.all { tree.set_bud(2, site, :awake) }
  canopy = Canopy(tree)
  expect canopy.tufts.map(tuft => canopy.light_at(tuft.at)) == [100, 100, 100]
}
