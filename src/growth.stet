// What a tree does by itself, a season at a time. This only decides where energy goes: tree.stet
// keeps the accounts.
import random { Rng }
import ./canopy { Canopy, Percent, Tuft }
import ./limb { Angle, Length, Site, longest_shoot, shoot_area, shortest_shoot }
import ./tree { Tree, keeps_pinches, only_grew, trunk }

// `sun` is the energy that a tuft gathers in full light. `flush` is the most that goes into shoots,
// which leaves a vigorous tree something for its trunk, and lets a caretaker keep up with it.
pub table Season | sun: Int | flush: Size {
  spring         | 160      | 700
  summer         | 240      | 400
  autumn         | 160      | 0
  winter         | 0        | 0
}

pub fn season_at(age: Size) -> Season { Season.all[age % 4] }

// The first year is 1.
pub fn year_at(age: Size) -> Int { age / 4 + 1 }

data LitTuft { tuft: Tuft, light: Percent }

fn lit_tufts(canopy: Canopy) -> List<LitTuft> {
  claim result.size == canopy.tufts.size
  claim every i, tuft in canopy.tufts { result[i].light == canopy.light_at(tuft.at) }

  canopy.tufts.map(tuft => LitTuft { tuft, light: canopy.light_at(tuft.at) })
}

// What a tuft in full light yields as a tree reaches this age. It doesn't read the table above, so
// that a slip there can't change the rule too.
pub fn full_yield(age: Int) -> Int {
  match age % 4 {
    1 => 240
    3 => 0
    else => 160
  }
}

// Moves a tree on to its next season. The same tree and seed always give the same result.
pub fn advance(edit tree: Tree, seed: u64) {
  claim tree.age == (old tree).age + 1 and only_grew(old tree, tree)
  claim keeps_pinches(old tree, tree)

  // It gathers what the leaves that it had yield in their light, as far as it can store that.
  claim if lit_tufts(Canopy(old tree)) returns leaves {
    offered = leaves.sum(lit => lit.light) * full_yield(tree.age) / 100
    tree.gathered - (old tree).gathered == min(offered, 40_000 - (old tree).reserve)
  }

  // However light is worked out, nothing comes in winter, or from a bud with no leaves.
  claim 0 <= tree.gathered - (old tree).gathered <= (old tree).tuft_count() * full_yield(tree.age)
  claim tree.reserve - (old tree).reserve <= tree.gathered - (old tree).gathered

  canopy = Canopy(tree)
  tufts = lit_tufts(canopy)
  season = season_at(tree.age + 1)
  tree.begin_season(tufts.sum(lit => lit.light) * season.sun / 100)
  spec at_dawn = tree

  var rng = random.stream(seed, tree.age)
  match season {
    :spring | :summer => {
      grow_shoots(edit tree, season.flush, canopy, tufts, edit rng)
      spec with_shoots = tree
      wake_sunny_buds(edit tree, canopy, edit rng)
      proof growth_adds_up(at_dawn, with_shoots, tree)
    }
    :autumn => thicken_wood(edit tree, tufts)
    :winter => drop_shaded_leaves(edit tree, tufts)
  }

  spec at_dusk = tree

  // This comes last, so that the caretaker sees a bud awake before it grows.
  wake_waiting_buds(edit tree)
  proof growth_adds_up(at_dawn, at_dusk, tree)
}

// What each part of a season may do, once the tree has aged and gathered its energy.
spec fn grew_in_season(before: Tree, after: Tree) -> Bool {
  only_grew(before, after)
    and keeps_pinches(before, after)
    and after.age == before.age
    and after.gathered == before.gathered
    and after.reserve <= before.reserve
}

proof fn growth_adds_up(first: Tree, second: Tree, third: Tree) {
  require grew_in_season(first, second), grew_in_season(second, third)
  claim grew_in_season(first, third)
}

fn share_of(energy: Size, part: Int, whole: Int) -> Int {
  require 0 < part <= whole
  claim 0 <= result <= energy

  energy * part / whole
}

// A bud's claim on the season's growth. Besides light, it favours the ends of limbs, and limbs that
// point up.
fn vigour(lit: LitTuft, canopy: Canopy) -> Int {
  for_site = if lit.tuft.site is :tip { 3 } else { 2 }
  for_heading = 240 - canopy.segments[lit.tuft.limb].heading.abs()
  (lit.light + 1) * for_site * for_heading
}

// Shares a flush of growth among the awake buds, strongest first. What one can't use goes to the
// rest, and when there isn't enough for all of them, the weakest wait.
fn grow_shoots(edit tree: Tree, flush: Size, canopy: Canopy, tufts: [LitTuft], edit rng: Rng) {
  claim grew_in_season(old tree, tree)

  buds = tufts
    .filter(lit => tree.limbs[lit.tuft.limb].bud(lit.tuft.site) is :awake)
    .sorted_by(lit => -vigour(lit, canopy))

  var budget = min(tree.reserve, flush), vigour_left = buds.sum(lit => vigour(lit, canopy))
  for lit in buds {
    invariant grew_in_season(old tree, tree)

    share = share_of(budget, vigour(lit, canopy), vigour_left)
    vigour_left -= vigour(lit, canopy)
    length: Length = (share / shoot_area).clamp(shortest_shoot, longest_shoot)
    angle = shoot_angle(lit.tuft, canopy.segments[lit.tuft.limb].heading, edit rng)
    if length * shoot_area > budget or not tree.can_sprout(length) { break }
    budget -= length * shoot_area
    spec earlier = tree
    tree.sprout(lit.tuft.limb, lit.tuft.site, angle, length)
    proof growth_adds_up(old tree, earlier, tree)
  }
}

// A limb's two side buds face opposite ways. Every shoot wanders a little, and turns toward the
// sky.
fn shoot_angle(bud: Tuft, parent_heading: Int, edit rng: Rng) -> Angle {
  side = if bud.limb % 2 == 0 { 1 } else { -1 }
  facing = match bud.site {
    :tip => 0
    :upper => 50 * side
    :lower => -60 * side
  }

  facing + rng.between(-14, 14) - parent_heading / 10
}

// Some of the side buds on young wood wake by themselves, and more of them in good light. Those
// on the trunk wait for a cut, since their shoots would trail in the pot.
fn wake_sunny_buds(edit tree: Tree, canopy: Canopy, edit rng: Rng) {
  claim grew_in_season(old tree, tree)

  for id, segment in canopy.segments {
    invariant grew_in_season(old tree, tree)

    if id == trunk or tree.age - tree.limbs[id].born > 4 { continue }
    for site in Site.all {
      if tree.limbs[id].bud(site) is :dormant
          and rng.below(220) < canopy.light_at(segment.at(site)) {
        spec earlier = tree
        tree.set_bud(id, site, :awake)
        proof growth_adds_up(old tree, earlier, tree)
      }
    }
  }
}

// The cross-section of wood that a tuft in full light calls for, in square millimetres.
const area_per_tuft = 40

// Each limb grows a ring that takes it a sixth of the way to the size that its leaves call for. If
// the reserve can't pay for that, all of the rings are thinner.
fn thicken_wood(edit tree: Tree, tufts: [LitTuft]) {
  claim grew_in_season(old tree, tree)

  var light_fed = Map.of(tree.limbs.keys(), id => (id, 0))
  for lit in tufts { light_fed[lit.tuft.limb] += lit.light }
  for id in reverse tree.limbs.keys() {
    if tree.limbs[id].parent is some(parent) { light_fed[parent] += light_fed[id] }
  }

  rings = tree.limbs.map((id, limb) => {
    full_size = limb.length * light_fed[id] * area_per_tuft / 100
    (id, max(full_size - limb.wood, 0) / 6)
  })

  var wanted = rings.sum(((_, ring)) => ring)
  for (id, ring) in rings {
    invariant grew_in_season(old tree, tree)

    if ring <= 0 { continue }
    tree.thicken(id, min(ring, share_of(tree.reserve, ring, wanted)))
    wanted -= ring
  }
}

// A bud with less light than this loses its leaves in winter and goes dormant, unless it's resting.
const least_light = 25

fn drop_shaded_leaves(edit tree: Tree, tufts: [LitTuft]) {
  claim grew_in_season(old tree, tree)

  for lit in tufts {
    invariant grew_in_season(old tree, tree)

    bud = tree.limbs[lit.tuft.limb].bud(lit.tuft.site)
    if bud is :pinched(until) and until > tree.age { continue }
    if lit.light < least_light { tree.set_bud(lit.tuft.limb, lit.tuft.site, :dormant) }
  }
}

fn wake_waiting_buds(edit tree: Tree) {
  claim grew_in_season(old tree, tree)

  for id in tree.limbs.keys() {
    invariant grew_in_season(old tree, tree)

    for site in Site.all {
      invariant grew_in_season(old tree, tree)

      bud = tree.limbs[id].bud(site)
      if bud is :stirring or (bud is :pinched(until) and until <= tree.age) {
        tree.set_bud(id, site, :awake)
      }
    }
  }
}
