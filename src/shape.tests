import ./growth
import ./limb { Length }
import ./tree { seedling }

test total {
  100, 100, 100, 0 => 100
  100, 100, 100, 2 => 94
  100, 25, 100, 0  => 60
  0, 100, 100, 0   => 20
  10, 10, 0, 9     => 0
}

const broom = Shape { style: :broom, size: 200 }

test "a seedling scores only for its lean, which a wire changes and can scar" {
  var tree = seedling(0)
  slanting = Shape { style: :slanting, size: 200 }
  expect score(tree, broom) == Score { total: 20, fill: 0, neatness: 0, lean: 100, scars: 0 }
  expect score(tree, slanting).lean == 10

  tree.wire(trunk, 30)
  expect score(tree, slanting).total == 20
  for _ in 0..6 { tree.begin_season(0) }
  expect score(tree, slanting) == Score { total: 17, fill: 0, neatness: 0, lean: 100, scars: 1 }
}

test "one tuft in a pad is neat, but hardly fills it" {
  var tree = seedling(0)
  for parent in 1..=2 { tree.sprout(parent, :tip, 0, 40) }

  // The tuft covers the nine points around (0, 120), of some 190 in the pad.
  expect score(tree, broom) == Score { total: 36, fill: 4, neatness: 100, lean: 100, scars: 0 }
}

test "a tree with no leaves has a score" (shape: Shape) {
  var tree = seedling(0)
  tree.sprout(trunk, :tip, 0, 40)
  tree.cut(2)
  expect score(tree, shape).fill == 0 and score(tree, shape).neatness == 0
}

test "a bare twig is untidy" {
  var tree = seedling(0)
  for parent in 1..=2 { tree.sprout(parent, :tip, 0, 40) }
  tree.set_bud(3, :lower, :awake)
  tree.sprout(3, :lower, 40, 20)
  expect score(tree, broom).neatness == 100
  tree.set_bud(4, :tip, :dormant)
  expect score(tree, broom).neatness == 50
}

fn strays_of(tree: Tree) -> List<Int> { strays(tree, Canopy(tree), broom.pads()).values() }

test "a limb's strays are its own tufts outside the pads, or 1 for a bare twig" {
  // The pad begins at a height of 80, and limb 3 runs from 60 to 84.
  var tree = seedling(0)
  tree.sprout(1, :tip, 0, 20)
  tree.sprout(2, :tip, 0, 24)
  tree.set_bud(3, :upper, :awake)
  tree.set_bud(3, :lower, :awake)
  expect strays_of(tree) == [0, 0, 2] and score(tree, broom).neatness == 33
  tree.pinch(3, :lower)
  expect strays_of(tree) == [0, 0, 2]

  tree.sprout(3, :tip, 0, 40)
  expect strays_of(tree) == [0, 0, 2, 0]
  tree.set_bud(4, :tip, :dormant)
  expect strays_of(tree) == [0, 0, 2, 1]
  tree.cut(2)
  expect strays_of(tree) == [1]
}

test "the strays account for a tree's neatness" (seed: u64, shape: Shape, cuts: [u8; 20]) {
  var tree = seedling(0)
  for choice in cuts {
    growth.advance(edit tree, seed)
    tree.cut(Int(choice)) catch :no_such_limb | :cuts_trunk {}

    canopy = Canopy(tree)
    inside = canopy.tufts.count(tuft => shape.pads().any(pad => pad.holds(tuft.at)))
    in_all = strays(tree, canopy, shape.pads()).values().sum()
    expect score(tree, shape).neatness == 100 * inside / (inside + in_all)
  }
}

// Cuts every branch that has no leaves in a pad.
fn trim(edit tree: Tree, shape: Shape) {
  canopy = Canopy(tree)
  var wanted = Set.of([trunk])
  for tuft in canopy.tufts {
    if shape.pads().any(pad => pad.holds(tuft.at)) { wanted.add(tuft.limb) }
  }

  for id in reverse tree.limbs.keys() {
    if not wanted.has(id) {
      tree.cut(id)
    } else if tree.limbs[id].parent is some(parent) {
      wanted.add(parent)
    }
  }
}

test "a tree that's trimmed scores well above one that's neglected" {
  var trimmed = seedling(0), neglected = seedling(0)
  for _ in 0..40 {
    growth.advance(edit trimmed, 1)
    growth.advance(edit neglected, 1)
    if trimmed.age >= 12 { trim(edit trimmed, broom) }
  }

  expect score(trimmed, broom).total >= score(neglected, broom).total + 20
}

// The lean that a tree would have if this were its third limb.
fn lean_to(tree: Tree, id: Int) -> Int? {
  end = Canopy(tree).segments[id].end
  end.x.atan2(end.y).to_degrees().round().to_int()
}

test "the lean follows the thicker of the shoots that grow back after a cut" {
  var tree = seedling(0)
  for _ in 0..18 {
    if tree.age == 12 { tree.cut(3) }
    growth.advance(edit tree, 24)
  }

  shoots = tree.limbs.keys().filter(id => tree.limbs[id].parent == 2)
  expect shoots.map(id => tree.limbs[id].thickness()) == [2, 2, 3]
  expect trunk_lean(tree, Canopy(tree)) == lean_to(tree, shoots[2])
}

test "at any fork, the lean follows the limb with more wood for its length" (
  left: Length,
  right: Length,
) {
  var tree = seedling(0)
  tree.begin_season(1_000)
  fork = each(trunk, trunk + 1)
  if fork != trunk { tree.sprout(trunk, :tip, 0, 40) }
  tree.set_bud(fork, :upper, :awake)
  tree.sprout(fork, :tip, -45, left)
  tree.sprout(fork, :upper, 45, right)

  // The thinner limb gains the least wood that it can, so the lead is slight, and keeps changing.
  for _ in 0..100 {
    lead = tree.limbs[fork + 2].wood * left - tree.limbs[fork + 1].wood * right
    if lead != 0 { expect trunk_lean(tree, Canopy(tree)).sign() == lead.sign() }
    tree.thicken(if lead > 0 { fork + 1 } else { fork + 2 }, min(tree.reserve, 1))
  }
}

test "a year counts a wire that sets by spring, and scores any other as if it weren't there" {
  var tree = seedling(0)
  for _ in 0..each(12..=15) { tree.begin_season(0) }
  straight = score(tree, broom)
  tree.wire(trunk, 30)
  expect score(tree, broom) != straight and tree.limbs[trunk].seasons_to_set() == 2
  expect year_score(tree, broom) == if tree.age <= 14 { score(tree, broom) } else { straight }
}

test "a limb that's scored as sprung back still has its scar" {
  var tree = seedling(0)
  tree.wire(trunk, 10)
  for _ in 0..7 { tree.begin_season(0) }
  expect year_score(tree, broom).scars == 1
  tree.unwire(trunk)
  tree.wire(trunk, -10)
  expect year_score(tree, broom) == Score { total: 11, fill: 0, neatness: 0, lean: 70, scars: 1 }
}
