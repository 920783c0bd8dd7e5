// Plays drawn games, rebuilds each limb from its history, and compares that with the limb itself.
import json { Json }
import server/scenarios { TestClient, kill, start }
import ./bonsai
import ./growth
import ./history { Event }
import ./limb { Site }
import ./playing { look, send_alone, step_for }
import ./scenes { ann_and_bob, days_pass, log_in, with_server }
import ./tree { Bend, Tree }
import /test/api { ShownLimb, ShownPerson, ShownTree }

type Leaves = bare | awake | pinched(until: Int)
data Wired { bend: Int, put_on: Int }

// All that a member can see of a limb. `angle` is its own, without the wire.
data Sight {
  parent: Int?,
  site: Site,
  born: Int,
  length: Int,
  angle: Int,
  thickness: Int = 1,
  leaves: List<Leaves> = [:awake, :bare, :bare],
  wire: Wired? = none,
  is_scarred: Bool = false,
}

type Sights = Map<Int, Sight>

data Line is Json { age: Int, event: Event, by: ShownPerson? = none }

const planted_at = 12

// What a witness remembers: each limb as it first was, and the age and the cut at which it went.
data Witness { first: Sights, standing: Sights, lost: Map<Int, (Int, Int)> = Map() }

fn Witness.look(edit self, now: Sights, age: Int, limb_named: Int = 0) {
  for id, sight in now { _ = @first.get_or_insert(id, sight) }
  for id, _ in @standing {
    if not now.has(id) { @lost[id] = (age, limb_named) }
  }

  @standing = now
}

data Retold { sight: Sight, branches: List<Int> = [], lost: (Int, Int)? = none }

// Each line also has to make sense after those before it.
fn Retold.follow(edit self, id: Int, line: Line) {
  expect @lost is none
  match line.event {
    :sprouted(_) => panic("a limb sprouts only once")
    :branched(it) => @branches.push(it.branch)
    :lost_branch(it) => {
      _ = @branches.remove(@branches.find(it.branch) else panic("it had that branch"))
    }
    :thickened(it) => {
      expect replace(edit @sight.thickness, it.thickness) < it.thickness
    }
    :bud_woke(it) => { expect @set_leaves(it.site, :awake) is not :awake }
    :bud_slept(it) => { expect @set_leaves(it.site, :bare) is not :bare }
    :pinched(it) => {
      expect @set_leaves(it.site, :pinched(line.age + 8)) is :awake
    }
    :wired(it) => {
      expect replace(edit @sight.wire, Wired { bend: it.bend, put_on: line.age }) is none
    }
    :sprang_back(it) => { expect @sight.wire.take()?.bend == it.bend }
    :kept_bend(it) => {
      expect @sight.wire.take()?.bend == it.bend
      @sight.angle += it.bend
    }
    :scarred => {
      expect @sight.wire is not none and not replace(edit @sight.is_scarred, true)
    }
    :cut => @lost = (line.age, id)
    :fell_with(it) => {
      expect it.branch != id
      @lost = (line.age, it.branch)
    }
  }
}

// Returns what was there.
fn Retold.set_leaves(edit self, site: Site, leaves: Leaves) -> Leaves {
  replace(edit @sight.leaves[Int(site)], leaves)
}

fn Witness.check(self, id: Int, lines: [Line]) {
  :sprouted(shoot) = lines[0].event else panic("a limb's history begins as it sprouts")
  expect lines.map(line => line.age).is_sorted()

  // A history doesn't say where a shoot grew, or how it thickened and woke in the nursery.
  Sight { parent, site, angle, thickness, leaves, .. } = @first[id]
  var told = Retold {
    sight: Sight { parent, site, angle, born: lines[0].age, length: shoot.length },
  }

  if lines[0].age <= planted_at { told.sight = Sight { ..told.sight, thickness, leaves } }
  for line in lines[1..] {
    told.follow(id, line)
    if line.event is :branched(it) and line.age > planted_at {
      expect told.set_leaves(@first[it.branch].site, :bare) is :awake
    }
  }

  expect told.lost == @lost.get(id)
  if @standing.get(id) is some(sight) {
    expect told.sight == sight
    expect told.branches == @standing.keys().filter(child => @standing[child].parent == id)
  }
}

// A limb is chosen among those that could take the action, so that most are accepted.
type Move = season | year | cut(u8) | pinch(u8, Site) | wire(u8, Bend) | unwire(u8) | strip(u8)

fn Witness.choose(self, choice: u8, suits: fn(Sight) -> Bool) -> Int {
  ids = @standing.keys().filter(id => suits(@standing[id])).reversed()
  if ids.is_empty() { tree.trunk } else { ids[Int(choice) % ids.size] }
}

// The number of seasons that a move waits, and then the action that it tries, if any.
fn Witness.plan(self, move: Move) -> (Int, (Int, bonsai.Action)?) {
  match move {
    :season => (1, none)
    :year => (4, none)
    :cut(choice) => (0, (@choose(choice, _ => true), :cut))
    :pinch(choice, site) =>
      (0, (@choose(choice, sight => sight.leaves[Int(site)] is :awake), :pinch(site)))
    :wire(choice, bend) => (0, (@choose(choice, sight => sight.wire is none), :wire(bend)))
    :unwire(choice) => (0, (@choose(choice, sight => sight.wire is not none), :unwire))
    :strip(choice) => (0, (@choose(choice, sight => sight.leaves.has(:awake)), :strip))
  }
}

fn sights_of(elm: Tree) -> Sights {
  Map.of_pairs(
    elm.limbs.map(
      (id, limb) => (
        id,
        Sight {
          parent: limb.parent,
          site: limb.site,
          born: limb.born,
          length: limb.length,
          angle: limb.angle,
          thickness: limb.thickness(),
          leaves: limb.buds.map(bud => match bud {
            :awake => Leaves.awake
            :pinched(until) => :pinched(until)
            :dormant | :stirring | :grown => :bare
          }),
          wire: limb.wire.map(wire => Wired { bend: wire.angle - limb.angle, put_on: wire.put_on }),
          is_scarred: limb.is_scarred(elm.age),
        },
      )
    )
  )
}

type LongGame = List<Move> where it.size <= 40

test "however a tree is treated, each limb's history accounts for it" (seed: u64, moves: LongGame) {
  var elm = bonsai.from_nursery(seed)
  var happenings = history.of_new_tree(elm)
  var witness = Witness { first: sights_of(elm), standing: sights_of(elm) }
  for move in moves {
    (seasons, work) = witness.plan(move)
    for _ in 0..seasons {
      before = copy elm
      growth.advance(edit elm, seed)
      happenings.append(history.between(before, elm))
      witness.look(sights_of(elm), elm.age)
    }

    (id, action) = work else continue
    before = copy elm
    {
      match action {
        :cut => elm.cut(id)
        :pinch(site) => elm.pinch(id, site)
        :wire(bend) => elm.wire(id, bend)
        :unwire => elm.unwire(id)
        :strip => elm.strip(id)
      }
    } catch _ {}

    happenings.append(history.between(before, elm))
    witness.look(sights_of(elm), elm.age, id)
  }

  by_limb = happenings.group_by(each => each.limb)
  expect by_limb.size == witness.first.size
  for id, own in by_limb {
    witness.check(id, own.map(each => Line { age: each.age, event: each.event }))
  }
}

data Page is Json { entries: List<Line>, next: Text? }

fn ShownLimb.leaves_at(self, site: Site) -> Leaves {
  bud = @buds.first_where(each => each.site == site) else return :bare
  if bud.rests_until is some(until) {
    :pinched(until)
  } else if bud.state == "awake" {
    :awake
  } else {
    :bare
  }
}

fn ShownTree.sights(self) -> Sights {
  Map.of(@limbs, limb => {
    ShownLimb { id, parent, site, born, length, thickness, is_scarred, .. } = limb
    wire = limb.wire.map(shown => Wired { bend: shown.bend, put_on: shown.put_on })
    (angle, leaves) = (limb.angle - (wire?.bend else 0), Site.all.map(each => limb.leaves_at(each)))
    (id, Sight { parent, site, born, length, angle, thickness, leaves, wire, is_scarred })
  })
}

fn read_history(client: TestClient, limb: Str) -> List<Line> {
  var lines = List<Line>(), from = ""
  loop {
    page = json.decode<Page>(client.get("{limb}/history?limit=5&from={from}").body)
    lines.extend(page.entries)
    from = page.next else return lines
  }
}

// Ann has the tree in its first year, and then she and Bob take turns.
fn who_did(line: Line, was_stripped: Bool) -> Text? {
  if line.event is :sprouted(_) | :branched(_) | :thickened(_) | :bud_woke(_) | :scarred {
    return none
  }

  if line.event is :bud_slept(_) and not was_stripped { return none }

  if (line.age - planted_at) % 8 < 4 { "ann" } else { "bob" }
}

type ShortGame = List<Move> where it.size <= 12

test "the history that's served accounts for each limb, and says who did what" (moves: ShortGame)
    with scenarios {
  with_server(() => {
    var (ann, bob, elm) = ann_and_bob()
    var shown = look(ann, elm)
    var witness = Witness { first: shown.sights(), standing: shown.sights() }
    var stripped = Set<(Int, Int, Site)>()  // Each tuft that was pulled off, by its limb and age.
    for move in moves {
      (seasons, work) = witness.plan(move)
      if seasons > 0 {
        days_pass(seasons)
        (ann, bob) = (log_in("ann"), log_in("bob"))  // A session lasts 30 days.
      }

      if work is some((id, action)) {
        caretaker = if shown.caretaker.name == "ann" { ann } else { bob }
        expect send_alone(caretaker, elm, step_for(id, action)).status() is 200 | 409
        if action is :strip and id != tree.trunk {
          in_leaf = Site.all.filter(site => witness.standing[id].leaves[Int(site)] is :awake)
          stripped.extend(in_leaf.map(site => (id, shown.age, site)))
        }
      }

      shown = look(ann, elm)
      witness.look(shown.sights(), shown.age, work?.0 else 0)
    }

    kill()
    start([])
    for id, _ in witness.first {
      lines = read_history(bob, "{elm}/limbs/{id}")
      witness.check(id, lines)
      for line in lines {
        was_stripped = line.event is :bud_slept(it) and stripped.has((id, line.age, it.site))
        expect line.by.map(person => person.name else "a leaver") == who_did(line, was_stripped)

        // Nothing else but winter takes a bud's leaves.
        if line.event is :bud_slept(_) { expect was_stripped or line.age % 4 == 3 }
      }
    }
  })
}
