test "a shoot and a ring of wood are paid for from the reserve" {
  var tree = seedling(0)
  expect tree.gathered == 600 and tree.reserve == 480
  tree.sprout(trunk, :tip, 10, 20)
  expect tree.reserve == 420 and tree.limbs[2].wood == 60 and tree.limbs[2].parent == trunk
  expect tree.limbs[trunk].bud(:tip) is :grown
  tree.thicken(trunk, 384)
  expect tree.reserve == 36 and tree.limbs[trunk].wood == 504 and tree.gathered == 600
  expect tree.can_sprout(12) and not tree.can_sprout(13)
}

test "a tree gathers only what it can store" {
  var tree = seedling(0)
  tree.begin_season(100)
  expect tree.age == 1 and tree.reserve == 580 and tree.gathered == 700
  tree.begin_season(1_000_000)
  expect tree.age == 2 and tree.reserve == 40_000 and tree.gathered == 40_120
}
