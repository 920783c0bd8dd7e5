import ./limb { Bud }
import ./tree { max_limbs, seedling }

fn grown(seed: u64, seasons: Int) -> Tree {
  var tree = seedling(0)
  for _ in 0..seasons { advance(edit tree, seed) }
  tree
}

fn wood_of(tree: Tree) -> Int { tree.limbs.values().sum(limb => limb.wood) }

fn child_at(tree: Tree, parent: Int, site: Site) -> Int? {
  tree.limbs.keys()
    .first_where(id => tree.limbs[id].parent == parent and tree.limbs[id].site == site)
}

test "shoots grow in spring and summer, wood thickens in autumn, and winter is a rest" {
  var tree = grown(1, 7)
  for season in Season.all {
    before = copy tree
    advance(edit tree, 1)
    expect season_at(tree.age) == season and year_at(tree.age) == 3
    expect (tree.limbs.size > before.limbs.size) == (season is :spring | :summer)
    expect (tree.limbs[trunk].wood > before.limbs[trunk].wood) == (season is :autumn)
    expect (tree.gathered > before.gathered) == (season is not :winter)
  }
}

test "the seed decides how a tree grows" {
  expect grown(1, 12) == grown(1, 12) and grown(1, 12) != grown(2, 12)
}

test "every bit of the seed counts" { expect grown(u64(1) << each(0..64), 12) != grown(0, 12) }

// A trunk with a short shoot to each side, whose buds are the only ones awake. Limb 2 points up and
// right, and limb 3 has the given angle. Returns how much each then grows in a small flush.
fn rival_shoots(angle: Angle) -> (Int, Int) {
  var tree = seedling(0)
  tree.set_bud(trunk, :upper, :awake)
  tree.sprout(trunk, :tip, 30, 12)
  tree.sprout(trunk, :upper, angle, 12)
  canopy = Canopy(tree)
  var rng = random.new(1)
  grow_shoots(edit tree, 150, canopy, lit_tufts(canopy), edit rng)
  length_on = [2, 3].map(id => tree.limbs[child_at(tree, id, :tip) else panic("it grew")].length)
  (length_on[0], length_on[1])
}

test "a bud gets a smaller share in the shade, or on a limb that droops" {
  (sunny, shaded) = rival_shoots(30)
  expect sunny > shaded
  (upright, drooping) = rival_shoots(-110)
  expect upright > sunny and drooping < shaded
}

test "only the wood that feeds leaves thickens" {
  var tree = seedling(0)
  tree.set_bud(trunk, :lower, :awake)
  tree.sprout(trunk, :tip, 0, 12)
  tree.sprout(trunk, :lower, 90, 12)
  tree.set_bud(3, :tip, :dormant)
  tree.begin_season(0)
  advance(edit tree, 1)
  expect tree.limbs[trunk].wood > 120 and tree.limbs[2].wood > 36 and tree.limbs[3].wood == 36
}

test "a pinched bud doesn't grow for two years, and then does" {
  var tree = seedling(0)
  tree.pinch(trunk, :tip)
  for _ in 0..7 {
    advance(edit tree, 1)
    expect tree.limbs[trunk].bud(:tip) == Bud.pinched(8)
  }

  for _ in 0..2 { advance(edit tree, 1) }
  expect tree.limbs[trunk].bud(:tip) is :grown
}

test "a tree that's cut back to a stump wakes its buds, and grows again" (seed: u64) {
  var tree = grown(seed, 11)
  for site in Site.all {
    if child_at(tree, trunk, site) is some(id) { tree.cut(id) }
  }

  advance(edit tree, seed)
  expect tree.limbs[trunk].buds == [:awake, :awake, :awake]
  for _ in 0..4 { advance(edit tree, seed) }
  expect tree.limbs.size >= 4
}

test "a tree that's stripped of every leaf gathers nothing, and grows again after a cut" (
  seed: u64,
) {
  var tree = grown(seed, 12)

  // Young wood wakes by itself, so this takes more than one go.
  for _ in 0..12 {
    for id in tree.limbs.keys()[1..] {
      tree.strip(id) catch :no_leaves {}
    }

    gathered = tree.gathered
    advance(edit tree, seed)
    expect tree.gathered == gathered
  }

  expect tree.tuft_count() == 0
  tree.cut(pick(tree, 1 + u8(seed % 3)))
  first_new = tree.next_id
  for _ in 0..4 { checked_advance(edit tree, seed) }
  expect tree.limbs.has(first_new)
}

test "a neglected tree fills its pot, and stays alive" {
  tree = grown(3, 160)
  expect tree.limbs.size == max_limbs and not Canopy(tree).tufts.is_empty()
}

type Move = season | year | cut(u8) | pinch(u8, Site) | wire(u8, tree.Bend) | unwire(u8)
type Moves = List<Move> where it.size <= 24

fn pick(tree: Tree, choice: u8) -> Int { tree.limbs.key_at(Int(choice) % tree.limbs.size) }

// No leaves could gather more than this, in a season of full sun with nothing in their way.
fn checked_advance(edit tree: Tree, seed: u64) {
  before = copy tree
  advance(edit tree, seed)
  in_leaf = before.limbs.values().sum(limb => limb.buds.count(bud => bud is :awake | :pinched(_)))
  expect wood_of(tree) - wood_of(before) <= before.reserve + 240 * in_leaf
  expect not Canopy(tree).tufts.is_empty()
}

test "however it's treated, a tree keeps some leaves and grows only as they allow" (
  seed: u64,
  moves: Moves,
) {
  var tree = grown(seed, 8)
  for move in moves {
    match move {
      :season => checked_advance(edit tree, seed)
      :year => for _ in 0..4 { checked_advance(edit tree, seed) }
      :cut(choice) => tree.cut(pick(tree, choice)) catch _ {}
      :pinch(choice, site) => tree.pinch(pick(tree, choice), site) catch _ {}
      :wire(choice, bend) => tree.wire(pick(tree, choice), bend) catch _ {}
      :unwire(choice) => tree.unwire(pick(tree, choice)) catch _ {}
    }

    // A bud has grown exactly where there's a limb.
    var taken = Set<(Int?, Site)>()
    for _, limb in tree.limbs { expect taken.add((limb.parent, limb.site)) }
    for id, limb in tree.limbs {
      expect Site.all.all(site => (limb.bud(site) is :grown) == taken.has((id, site)))
    }
  }
}

test "a sapling has a clear trunk" (seed: u64) {
  expect grown(seed, 12).limbs[trunk].buds == [:grown, :dormant, :dormant]
}

test "winter puts to sleep just the buds in deep shade that aren't pinched" (seed: u64) {
  var tree = grown(seed, 22)
  canopy = Canopy(tree)
  are_pinched = each(false, true)
  if are_pinched {
    for tuft in canopy.tufts { tree.pinch(tuft.limb, tuft.site) }
  }

  advance(edit tree, seed)
  for tuft in canopy.tufts {
    by_light: Bud = if canopy.light_at(tuft.at) < 25 { :dormant } else { :awake }
    expect bud_of(tree, tuft) == if are_pinched { Bud.pinched(30) } else { by_light }
  }
}

fn light_on(tree: Tree, tuft: Tuft) -> Percent { Canopy(tree).light_at(tuft.at) }

fn bud_of(tree: Tree, tuft: Tuft) -> Bud { tree.limbs[tuft.limb].bud(tuft.site) }

fn in_deep_shade(tree: Tree) -> List<Tuft> {
  Canopy(tree).tufts.filter(tuft => light_on(tree, tuft) < 25)
}

fn first_child(tree: Tree, parent: Int) -> Int? {
  tree.limbs.keys().first_where(id => tree.limbs[id].parent == parent)
}

test "a bud that's pinched in deep shade rests through winter, and through a cut beside it" {
  var tree = grown(3, 18)
  [resting, unpinched, ..] = in_deep_shade(tree) else panic("this tree is dense")
  tree.pinch(resting.limb, resting.site)
  advance(edit tree, 3)
  expect bud_of(tree, resting) == Bud.pinched(26) and bud_of(tree, unpinched) is :dormant

  tree.cut(first_child(tree, resting.limb) else panic("that limb has a branch"))
  for _ in 19..=25 {
    expect bud_of(tree, resting) == Bud.pinched(26)
    advance(edit tree, 3)
  }

  expect tree.age == 26 and bud_of(tree, resting) is :awake
}

test "a bud whose rest ends as winter begins can be put to sleep then" {
  var tree = grown(0, 19)
  resting = Canopy(tree).tufts.min_by(tuft => light_on(tree, tuft)) else panic("it has leaves")
  tree.pinch(resting.limb, resting.site)
  for (autumn, in_winter) in [(22, Bud.pinched(27)), (26, :dormant)] {
    while tree.age < autumn { advance(edit tree, 0) }
    expect light_on(tree, resting) < 25
    advance(edit tree, 0)
    expect bud_of(tree, resting) == in_winter
  }
}
