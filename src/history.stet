// What has happened to each limb. It's worked out by comparing a tree before and after a change, so
// nothing that changes a tree has to remember to record it.
import json { Json }
import ./limb { Bud, Limb, Site }
import ./tree { Tree }

pub data Sprouted { length: Int }
pub data Branch { branch: Int }
pub data Thickened { thickness: Int }
pub data AtBud { site: Site }
pub data Bent { bend: Int }

pub type Event =
  | sprouted(Sprouted)
  | branched(Branch)
  | thickened(Thickened)
  | bud_woke(AtBud)
  | bud_slept(AtBud)
  | pinched(AtBud)
  | wired(Bent)
  | kept_bend(Bent)
  | sprang_back(Bent)
  | scarred
  | lost_branch(Branch)
  | cut
  | fell_with(Branch)

pub Event is Json { tag = :member("kind") }

// `age` is the tree's.
pub data Happening { limb: Int, age: Int, event: Event }

// All that's known of a tree's time in the nursery is when each limb grew.
pub fn of_new_tree(tree: Tree) -> List<Happening> {
  tree.limbs.keys().flat_map(id => birth(id, tree.limbs[id]))
}

pub fn between(before: Tree, after: Tree) -> List<Happening> {
  var found = List<Happening>()
  for id, was in before.limbs {
    if after.limbs.get(id) is some(now) {
      for event in changes(was, now) { found.push(Happening { limb: id, age: after.age, event }) }
      if now.is_scarred(after.age) and not was.is_scarred(before.age) {
        found.push(Happening { limb: id, age: after.age, event: :scarred })
      }
    } else {
      found.append(loss(id, before, after))
    }
  }

  for id, limb in after.limbs {
    if not before.limbs.has(id) { found.append(birth(id, limb)) }
  }

  found
}

fn birth(id: Int, limb: Limb) -> List<Happening> {
  sprouted = Happening {
    limb: id,
    age: limb.born,
    event: :sprouted(Sprouted { length: limb.length }),
  }

  parent = limb.parent else return [sprouted]
  [sprouted, Happening { limb: parent, age: limb.born, event: :branched(Branch { branch: id }) }]
}

fn loss(id: Int, before: Tree, after: Tree) -> List<Happening> {
  var branch = id
  loop {
    parent = before.limbs[branch].parent else panic("the trunk is never cut")
    if not after.limbs.has(parent) {
      branch = parent
    } else if branch == id {
      lost = Happening { limb: parent, age: after.age, event: :lost_branch(Branch { branch }) }
      return [Happening { limb: id, age: after.age, event: :cut }, lost]
    } else {
      return [Happening { limb: id, age: after.age, event: :fell_with(Branch { branch }) }]
    }
  }
}

fn changes(was: Limb, now: Limb) -> List<Event> {
  var events = Site.all.filter_map(site => bud_change(was.bud(site), now.bud(site), AtBud { site }))
  if now.thickness() > was.thickness() {
    events.push(:thickened(Thickened { thickness: now.thickness() }))
  }

  if was.wire is some(wire) and now.wire != wire {
    bent = Bent { bend: wire.angle - was.angle }
    events.push(if now.angle == wire.angle { :kept_bend(bent) } else { :sprang_back(bent) })
  }

  if now.wire is some(wire) and was.wire != wire {
    events.push(:wired(Bent { bend: wire.angle - now.angle }))
  }

  events
}

// A bud that grows is recorded as a branch, and one that stirs is recorded when it wakes.
fn bud_change(was: Bud, now: Bud, at: AtBud) -> Event? {
  if was == now { return none }
  match now {
    :awake => :bud_woke(at)
    :dormant => :bud_slept(at)
    :pinched(_) => :pinched(at)
    :stirring | :grown => none
  }
}
