import server/scenarios { Reply, TestClient }
import ./playing { try_steps }
import ./scenes {
  ann_and_bob, club_of, days_pass, found_club, member_path, new_member, new_tree, sign_up,
  with_server,
}
import ./tree { Bend, Tree, seedling, trunk }
import /test/api { unwire }

with scenarios

test "a limb's history begins in the nursery, and goes on between visits" {
  with_server(() => {
    ann = sign_up("ann")
    tree = new_tree(ann, found_club(ann))
    first = ann.get("{tree}/limbs/1/history?limit=1")
    expect first.json_at("entries")
      == `[{"age":0,"year":1,"season":"spring","event":{"kind":"sprouted","length":40}}]`
    second = ann.get("{tree}/limbs/1/history?limit=1&from={first.text_at("next")}")
    expect second.json_at("entries.0.event") == `{"kind":"branched","branch":2}`

    days_pass(2)
    thickness = ann.get(tree).int_at("limbs.0.thickness")
    expect ann.get("{tree}/limbs/1/history").body
      .contains(`"season":"autumn","event":{"kind":"thickened","thickness":` + "{thickness}\}\}")
    for limb in [0, 1000] {
      expect ann.get("{tree}/limbs/{limb}/history").status() == 404
    }
  })
}

test "each year keeps its caretaker, and the score that they left against the shape of the time" {
  with_server(() => {
    (ann, bob, tree) = ann_and_bob()
    days_pass(3)
    in_winter = ann.get(tree).json_at("score")
    expect ann.get("{tree}/years").int_at("years.size") == 0

    days_pass(1)
    cascade = `{"style":"cascade","size":300}`
    expect bob.put("{tree}/shape", cascade).text_at("error") == "not_judge"
    expect ann.put("{tree}/shape", cascade).json_at("shape") == cascade
    days_pass(4)

    years = bob.get("{tree}/years")
    expect years.int_at("years.size") == 2 and years.int_at("years.0.year") == 4
    expect years.text_at("years.0.caretaker.name") == "ann"
    expect years.text_at("years.0.shape.style") == "broom"
    expect years.json_at("years.0.score") == in_winter
    expect years.text_at("years.1.caretaker.name") == "bob"
    expect years.json_at("years.1.shape") == cascade

    // The record outlasts its caretaker's membership, but their name doesn't.
    expect bob.delete(member_path(bob, club_of(tree), 1)).status() == 204
    later = ann.get("{tree}/years")
    expect later.int_at("years.size") == 2 and not later.contains(`"bob"`)
  })
}

// The years on a page, as in "4 ann".
fn years_on(page: Reply) -> List<Text> {
  List.filled_by(page.int_at("years.size"), i => {
    "{page.int_at("years.{i}.year")} {page.text_at("years.{i}.caretaker.name")}"
  })
}

test "a tree's years come in pages of 1 to 500" {
  with_server(() => {
    (ann, _, tree) = ann_and_bob()
    days_pass(12)
    first = ann.get("{tree}/years?limit=2")
    expect years_on(first) == ["4 ann", "5 bob"]
    second = ann.get("{tree}/years?limit=2&from={first.text_at("next")}")
    expect years_on(second) == ["6 ann"] and not second.contains(`"next"`)

    statuses = [500, 0, 501].map(limit => ann.get("{tree}/years?limit={limit}").status())
    expect statuses == [200, 400, 400]
  })
}

test "a wire that's put on in winter changes the score, but not the year's" {
  with_server(() => {
    ann = sign_up("ann")
    club = found_club(ann)
    tree = new_tree(ann, club)
    days_pass(3)
    untouched = ann.get(tree).json_at("score")

    reply = ann.post("{tree}/limbs/1/wire", `{"bend":30}`)
    (shown, listed) = (ann.get(tree), ann.get("{club}/trees"))
    expect reply.json_at("score") != untouched
    for (seen, at) in [(reply, ""), (shown, ""), (listed, "trees.0.")] {
      expect seen.json_at("{at}score") == reply.json_at("score")
      expect seen.json_at("{at}year_score") == untouched
    }

    days_pass(1)
    years = ann.get("{tree}/years")
    expect years.int_at("years.0.year") == 4 and years.json_at("years.0.score") == untouched
    expect ann.get(tree).json_at("limbs.0.wire") == shown.json_at("limbs.0.wire")
  })
}

// Wires the oldest limb of an uncut tree whose thickness suits, and returns its place in `limbs`.
fn wire_limb(client: TestClient, tree: Str, suits: fn(Int) -> Bool) -> Int {
  seen = client.get(tree)
  var at = 0
  while not suits(seen.int_at("limbs.{at}.thickness")) { at += 1 }
  expect client.post("{tree}/limbs/{at + 1}/wire", `{"bend":40}`).status() == 200
  at
}

test "of two wires put on in autumn, the year counts the one that sets by spring" {
  with_server(() => {
    (ann, bob, tree) = ann_and_bob()
    days_pass(2)
    untouched = ann.get(tree)

    thin = wire_limb(ann, tree, mm => mm < 6)
    one = ann.get(tree)
    expect one.int_at("limbs.{thin}.wire.sets_at") == 16
    expect one.json_at("score") != untouched.json_at("score")
    expect one.json_at("year_score") == one.json_at("score")

    thick = wire_limb(ann, tree, mm => 6 <= mm <= 11)
    both = ann.get(tree)
    expect both.int_at("limbs.{thick}.wire.sets_at") == 17
    expect both.json_at("score") != one.json_at("score")
    expect both.json_at("year_score") == one.json_at("score")

    // Winter drops some leaves, so one run takes the second wire off to see what the first earns.
    days_pass(1)
    earned = ann.get(tree).json_at("year_score")
    if each(true, false) {
      expect ann.delete("{tree}/limbs/{thick + 1}/wire").json_at("score") == earned
      return
    }

    days_pass(1)
    expect ann.get("{tree}/years").json_at("years.0.score") == earned

    // Both set within Bob's year, but he takes the second off too soon.
    spring = bob.get(tree)
    for at in [thin, thick] {
      expect spring.json_at("limbs.{at}.wire") == both.json_at("limbs.{at}.wire")
    }

    // The first would bite as his year ends.
    today = json.decode<Score>(spring.json_at("score"))
    expect json.decode<Score>(spring.json_at("year_score"))
      == Score { ..today, total: today.total - 3, scars: 1 }
    freed = bob.delete("{tree}/limbs/{thick + 1}/wire")
    expect freed.text_at("changes.0.event.kind") == "sprang_back"
    expect bob.get(tree).int_at("limbs.{thick}.angle") == untouched.int_at("limbs.{thick}.angle")
  })
}

// Ann wires a thin limb at this age. Returns Bob and Cy, who are next, the tree, and the limb's id.
fn wired_at(age: Int) -> (TestClient, TestClient, Text, Int) {
  ann = sign_up("ann")
  club = found_club(ann)
  (bob, cy) = (new_member(ann, club, "bob"), new_member(ann, club, "cy"))
  tree = new_tree(ann, club)
  days_pass(age - 12)
  at = wire_limb(ann, tree, mm => mm < 6)
  expect ann.get(tree).int_at("limbs.{at}.wire.bites_at") == age + 6
  (bob, cy, tree, at + 1)
}

fn scars_in(reply: Reply, at: Str = "") -> (Int, Int) {
  (reply.int_at("{at}score.scars"), reply.int_at("{at}year_score.scars"))
}

test "a wire that bites as spring begins is a scar in the year that's ending" {
  with_server(() => {
    (bob, _, tree, limb) = wired_at(14)
    for age in 14..=20 {
      if age > 14 { days_pass(1) }
      seen = bob.get(tree)
      expect seen.int_at("age") == age
      expect scars_in(seen) == if age < 16 { (0, 0) } else if age < 20 { (0, 1) } else { (1, 1) }
      expect seen.json_at("limbs.{limb - 1}.is_scarred") == "{age == 20}"
      cost = if 16 <= age < 20 { 3 } else { 0 }
      expect seen.int_at("year_score.total") == max(seen.int_at("score.total") - cost, 0)
    }

    years = bob.get("{tree}/years")
    expect years.int_at("years.0.score.scars") == 0 and years.int_at("years.1.score.scars") == 1
    expect years.int_at("years.1.year") == 5 and years.text_at("years.1.caretaker.name") == "bob"
  })
}

test "taking a wire off before it bites takes its scar out of the year" {
  with_server(() => {
    (bob, _, tree, limb) = wired_at(14)
    days_pass(5)  // It's 19, and the wire bites at 20.
    tried = try_steps(bob, tree, [unwire(limb)])
    expect scars_in(tried, "tree.") == (0, 0) and scars_in(tried, "results.0.") == (0, 0)
    expect scars_in(bob.get(tree)) == (0, 1)

    freed = bob.delete("{tree}/limbs/{limb}/wire")
    expect freed.text_at("changes.0.event.kind") == "kept_bend" and scars_in(freed) == (0, 0)
    days_pass(1)
    expect bob.get("{tree}/years").int_at("years.1.score.scars") == 0
    expect bob.get(tree).json_at("limbs.{limb - 1}.is_scarred") == "false"
  })
}

test "a wire that bites after spring begins is the next year's scar, and a limb counts once" {
  with_server(() => {
    (_, cy, tree, limb) = wired_at(15)
    days_pass(5)  // It's 20, and the wire bites at 21.
    expect cy.get("{tree}/years").int_at("years.1.score.scars") == 0
    expect scars_in(cy.get(tree)) == (0, 1)
    days_pass(1)
    expect scars_in(cy.get(tree)) == (1, 1)

    expect scars_in(cy.delete("{tree}/limbs/{limb}/wire")) == (1, 1)
    expect scars_in(cy.post("{tree}/limbs/{limb}/wire", `{"bend":-10}`)) == (1, 1)
    for _ in 22..=cy.get(tree).int_at("limbs.{limb - 1}.wire.bites_at") {
      days_pass(1)
      expect scars_in(cy.get(tree)) == (1, 1)
    }
  })
}

const slanting = Shape { style: :slanting, size: 220 }

// The score that's recorded as this tree's winter ends.
fn recorded(winter: Tree) -> Score {
  was = Bonsai {
    name: "Elm",
    shape: slanting,
    tree: winter,
    seed: 1,
    caretaker: "ann",
    next_season_at: Moment.epoch(),
  }

  var now = copy was, state = State {}, tx = saved_state.fake_tx("", Moment.epoch())
  growth.advance(edit now.tree, now.seed)
  state.plant_tree("moss", "elm", now)
  add(edit state, edit tx, ("moss", "elm"), was, now)
  row = state.years.get(("moss", "elm", year_at(winter.age)))
  row?.read(private_rows.read_as("moss"))?.score else panic("the year is over")
}

test "a year counts the bend that a limb has kept, under a new wire that hasn't set" {
  var elm = seedling(0)
  for _ in 0..15 {
    if elm.age == 12 { elm.wire(trunk, 20) }
    growth.advance(edit elm, 1)
  }

  elm.unwire(trunk)
  expect elm.limbs[trunk].held_angle() == 20
  at_20 = shape.score(elm, slanting)
  elm.wire(trunk, 15)
  expect elm.limbs[trunk].held_angle() == 35 and shape.score(elm, slanting) != at_20
  expect shape.year_score(elm, slanting) == at_20 and recorded(elm) == at_20
}

// The limbs that are wired in each season of a year, in place of any wire that they had.
type YearOfWires = [List<(u8, Bend)>; 4]

test "however a tree is wired, its year has the shape that's left if spring takes every wire off" (
  seed: u64,
  wiring: YearOfWires,
) {
  var elm = bonsai.from_nursery(seed)
  for season, wires in wiring {
    if season > 0 { growth.advance(edit elm, seed) }
    for (choice, bend) in wires {
      id = elm.limbs.key_at(Int(choice) % elm.limbs.size)
      elm.unwire(id) catch :not_wired {}
      elm.wire(id, bend) catch :bend_too_sharp {}
    }
  }

  var freed = copy elm
  freed.begin_season(0)
  for id, _ in elm.limbs {
    freed.unwire(id) catch :not_wired {}
  }

  expect recorded(elm) == shape.score(freed, slanting)
}

// Each season's wires, with no bend for one that only comes off.
type Years = [List<(u8, Bend?)>; 12]

test "however a tree is wired, no caretaker is handed a scar that the year before wasn't charged" (
  seed: u64,
  years: Years,
) {
  var elm = bonsai.from_nursery(seed)
  for wires in years {
    for (choice, bend) in wires {
      id = elm.limbs.key_at(Int(choice) % elm.limbs.size)
      elm.unwire(id) catch :not_wired {}
      if bend is some(degrees) {
        elm.wire(id, degrees) catch :bend_too_sharp {}
      }
    }

    was = copy elm
    growth.advance(edit elm, seed)
    if elm.age % 4 == 0 {
      expect recorded(was).scars == shape.score(elm, slanting).scars
    }
  }
}

test "another club can't see a tree's years" {
  with_server(() => {
    (ann, cy) = (sign_up("ann"), sign_up("cy"))
    (moss, fern) = (found_club(ann), found_club(cy, "Fern"))
    years = "{new_tree(ann, moss)}/years"
    days_pass(4)
    expect ann.get(years).int_at("years.size") == 1
    expect cy.get(years).status() == 404 and cy.get(years.replace(moss, fern)).status() == 404
  })
}

test "sweeping removes all of a discarded tree's records, and no other tree's" {
  var state = State {}, tx = saved_state.fake_tx("", Moment.epoch())
  shape = Shape { style: :broom, size: 200 }
  year = Year {
    caretaker: "ann",
    shape,
    score: Score { total: 0, fill: 0, neatness: 0, lean: 0, scars: 0 },
  }

  for tree in ["elm", "elm2"] {
    state.years.insert(("moss", tree, 4), Private("moss", year))
    for limb in 0..=sweep_size {
      state.history.insert(("moss", tree, limb, ""), Private("moss", Entry {
        age: 0,
        by: none,
        event: :cut,
      }))
    }
  }

  state.discard_tree(("moss", "elm"), Moment.epoch())
  for _ in 0..3 { sweep(edit state, edit tx, ("moss", "elm")) }
  expect state.discarded.size() == 0
  expect state.history.size() == sweep_size + 1
    and state.years.keys_in(:all) == [("moss", "elm2", 4)]
  expect state.history.count_under(("moss", "elm2")) == sweep_size + 1
}
