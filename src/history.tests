import ./tree { Refusal, seedling, trunk }

// Makes a change, and describes what happened, as in "3 cut, 2 lost_branch 3".
fn told(edit tree: Tree, change: fn(edit Tree) fails Refusal) -> Text {
  before = copy tree
  change(edit tree)
  between(before, tree).map(each => "{each.limb} {describe(each.event)}").join(", ")
}

fn describe(event: Event) -> Text {
  json.parse(json.encode(event))
    .root()
    .entries()
    .map(member => member.value.json().replace(`"`, ""))
    .join(" ")
}

test "a limb's life, from its bud to its cut" {
  var tree = seedling(0)
  expect told(edit tree, t => t.sprout(trunk, :tip, 0, 20)) == "2 sprouted 20, 1 branched 2"
  for parent in 2..=3 { tree.sprout(parent, :tip, 0, 12) }
  expect told(edit tree, t => t.thicken(2, 1)) == ""
  expect told(edit tree, t => t.thicken(2, 100)) == "2 thickened 3"
  expect told(edit tree, t => t.pinch(4, :tip)) == "4 pinched tip"
  expect told(edit tree, t => t.set_bud(4, :upper, :awake)) == "4 bud_woke upper"
  expect told(edit tree, t => t.set_bud(4, :upper, :dormant)) == "4 bud_slept upper"
  expect told(edit tree, t => t.cut(2)) == "2 cut, 1 lost_branch 2, 3 fell_with 2, 4 fell_with 2"
}

test "a strip's buds are told from the tip down" {
  var tree = seedling(0)
  tree.sprout(trunk, :tip, 0, 20)
  for site in [Site.lower, :upper] { tree.set_bud(2, site, :awake) }
  expect told(edit tree, t => t.strip(2)) == "2 bud_slept tip, 2 bud_slept upper, 2 bud_slept lower"
}

test "a wire's life" {
  var tree = seedling(10)
  expect told(edit tree, t => t.wire(trunk, -25)) == "1 wired -25"
  expect told(edit tree, t => t.unwire(trunk)) == "1 sprang_back -25"
  tree.wire(trunk, 30)
  for _ in 0..5 { expect told(edit tree, t => t.begin_season(0)) == "" }
  expect told(edit tree, t => t.begin_season(0)) == "1 scarred"
  expect told(edit tree, t => t.unwire(trunk)) == "1 kept_bend 30"
}

test "a new tree's limbs are dated from when they grew" {
  var tree = seedling(0)
  tree.begin_season(0)
  tree.sprout(trunk, :tip, 0, 20)
  tree.begin_season(0)
  expect of_new_tree(tree).map(each => (each.limb, each.age)) == [(1, 0), (2, 1), (1, 1)]
}
