test "a shoot and a ring of wood are paid for from the reserve" {
  var tree = seedling(0)
  expect tree.gathered == 600 and tree.reserve == 480
  tree.sprout(trunk, :tip, 10, 20)
  expect tree.reserve == 420 and tree.limbs[2].wood == 60 and tree.limbs[2].parent == trunk
  expect tree.limbs[trunk].bud(:tip) is :grown
  tree.thicken(trunk, 384)
  expect tree.reserve == 36 and tree.limbs[trunk].wood == 504 and tree.gathered == 600
  expect tree.can_sprout(12) and not tree.can_sprout(13)
}

test "a tree gathers only what it can store" {
  var tree = seedling(0)
  tree.begin_season(100)
  expect tree.age == 1 and tree.reserve == 580 and tree.gathered == 700
  tree.begin_season(1_000_000)
  expect tree.age == 2 and tree.reserve == 40_000 and tree.gathered == 40_120
}

// Limbs 1, 2, 4 and 6 run end to end. 3 is a side branch of 1 that ends in 7, and 5 is one of 4.
fn forked() -> Tree {
  var tree = seedling(0)
  for (parent, site) in [(1, Site.tip), (1, :lower), (2, :tip), (4, :upper), (4, :tip), (3, :tip)] {
    tree.set_bud(parent, site, :awake)
    tree.sprout(parent, site, 10, 12)
  }

  tree
}

fn left_after_cut(base: Int) -> List<Int> {
  var tree = forked()
  tree.cut(base)
  tree.limbs.keys()
}

test left_after_cut {
  2 => [1, 3, 7]
  3 => [1, 2, 4, 5, 6]
  4 => [1, 2, 3, 7]
  5 => [1, 2, 3, 4, 6, 7]
}

expect left_after_cut(1) fails :cuts_trunk
expect left_after_cut(8) fails :no_such_limb

test "a cut stirs the dormant buds on the two limbs below it, and no others" {
  var tree = forked()
  tree.cut(6)
  expect tree.limbs[4].buds == [:stirring, :grown, :stirring]
  expect tree.limbs[2].buds == [:grown, :stirring, :stirring]
  for id in [1, 3, 5, 7] { expect tree.limbs[id] == forked().limbs[id] }
  expect tree.pruned == 36
}

test "what grows in place of a cut limb is a new limb" {
  var tree = forked()
  tree.cut(7)
  tree.set_bud(3, :tip, :awake)
  tree.sprout(3, :tip, 10, 12)
  expect tree.limbs.has(8) and tree.cut(7) fails :no_such_limb
}

test "a pinched bud rests for two years, and stirs its neighbours" {
  var tree = seedling(0)
  expect tree.pinch(trunk, :upper) fails :bud_not_awake
  expect tree.pinch(2, :tip) fails :no_such_limb
  tree.pinch(trunk, :tip)
  expect tree.limbs[trunk].buds == [:pinched(8), :stirring, :stirring]
  expect tree.pinch(trunk, :tip) fails :bud_not_awake
}

test "a strip puts a limb's awake buds to sleep, and leaves the rest as they are" {
  var tree = forked()
  tree.cut(6)
  tree.set_bud(4, :lower, :awake)
  tree.strip(4)
  expect tree.limbs[4].buds == [:stirring, :grown, :dormant]
  expect tree.strip(4) fails :no_leaves
  expect tree.strip(6) fails :no_such_limb
}

test "the trunk can't be stripped, with or without leaves" {
  var tree = each(seedling(0), forked())
  expect tree.strip(trunk) fails :strips_trunk
}

test "a pinched bud keeps its leaves through a strip" {
  var tree = forked()
  tree.pinch(7, :tip)
  expect tree.strip(7) fails :no_leaves
  tree.set_bud(7, :lower, :awake)
  tree.strip(7)
  expect tree.limbs[7].buds == [:pinched(8), :stirring, :dormant]
}

// Bends a trunk of this thickness from 5 degrees to 20, and takes the wire off after `seasons`.
// Returns its angle then, and whether it's scarred.
fn after_wiring(thickness: Int, seasons: Int) -> (Int, Bool) {
  var tree = seedling(5)
  tree.begin_season(max_reserve)
  while tree.limbs[trunk].thickness() < thickness and tree.reserve >= 10 { tree.thicken(trunk, 10) }
  tree.wire(trunk, 15)
  expect tree.limbs[trunk].held_angle() == 20
  for _ in 0..seasons { tree.begin_season(0) }
  tree.unwire(trunk)
  (tree.limbs[trunk].held_angle(), tree.limbs[trunk].is_scarred(tree.age))
}

test after_wiring {
  2, 0  => (5, false)
  2, 1  => (5, false)
  2, 2  => (20, false)
  2, 5  => (20, false)
  2, 6  => (20, true)
  5, 2  => (20, false)
  6, 2  => (5, false)
  6, 3  => (20, false)
  24, 5 => (5, false)
  24, 6 => (20, false)
}

test "time under separate wires doesn't add up" {
  var tree = seedling(0)
  for _ in 0..5 {
    tree.wire(trunk, 30)
    tree.begin_season(0)
    tree.unwire(trunk)
  }

  expect tree.limbs[trunk].held_angle() == 0
}

test "a limb takes one wire, and only bends so far" {
  var tree = forked()
  expect tree.unwire(2) fails :not_wired
  expect tree.wire(2, 88) fails :bend_too_sharp
  expect tree.wire(trunk, -71) fails :bend_too_sharp
  tree.wire(2, 87)
  expect tree.wire(2, 5) fails :already_wired
  for _ in 0..2 { tree.begin_season(0) }
  tree.unwire(2)
  expect tree.wire(2, 24) fails :bend_too_sharp
  expect tree.wire(2, 23) succeeds
}
