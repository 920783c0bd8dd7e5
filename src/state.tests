// These tests break each rule in `State.rules` on purpose. The routes never do, so nothing else
// would notice if a rule were weakened or removed.
import ./club { Member }
import ./limb { Bud }
import ./shape { Shape }
import ./tree { Refusal, Tree, seedling, trunk }
import ./canopy
import ./growth

fn put_club(edit state: State, id: Str, member_ids: [Str]) {
  members = member_ids.map(member_id => Member { id: member_id, name: member_id })
  state.clubs.put(id, Private(id, Club { name: "Moss", code: id, members }))
}

fn pruned_sapling() -> Tree {
  var sapling = bonsai.from_nursery(1)
  sapling.cut(sapling.next_id - 1) catch _ { panic("that's a twig") }
  sapling
}

fn put_tree(edit state: State, id: Str, caretaker: Str, due_in: Duration = 24h) {
  state.save_tree("moss", id, Bonsai {
    name: "Elm",
    shape: Shape { style: :broom, size: 200 },
    tree: pruned_sapling(),
    seed: 1,
    caretaker,
    next_season_at: Moment.epoch() + due_in,
  })
}

fn put_entry(edit state: State, id: Str, event: Event) {
  state.history.put(("moss", "elm", 1, id), Private("moss", Entry { age: 12, by: none, event }))
}

fn put_year(edit state: State, year: Int, caretaker: Str) {
  broom = Shape { style: :broom, size: 200 }
  score = shape.score(pruned_sapling(), broom)
  state.years.put(("moss", "elm", year), Private("moss", Year { caretaker, shape: broom, score }))
}

fn edit_elm(edit state: State, change: fn(edit Bonsai)) {
  row = state.trees.get(("moss", "elm")) else panic("it was planted")
  var elm = copy row.read(private_rows.read_as("moss")) else panic("it's the club's")
  elm.revision += 1
  change(edit elm)
  state.save_tree("moss", "elm", elm)
}

fn leave_alone(edit _state: State) {}

// Returns the name of the rule that stops `user_id` from making this edit, if one does. It starts
// from a club "moss", in which Ann is the judge, and Di cares for the tree "elm". Bo is a member
// too. `prepare` changes that starting point.
fn broken_rule(
  user_id: Str,
  make_edit: fn(edit State),
  after_time: Duration = 0s,
  prepare: fn(edit State) = leave_alone,
) -> Text? {
  var before = State {}
  put_club(edit before, "moss", ["ann", "bo", "di"])
  put_tree(edit before, "elm", "di", due_in: 1h)
  put_entry(edit before, "first", :scarred)
  put_year(edit before, 3, "ann")
  prepare(edit before)
  var after = copy before, tx = saved_state.fake_tx(user_id, Moment.epoch() + after_time)
  make_edit(edit after)
  saved_state.run_rules(before, after, edit tx)
  tx.broken_rule.map(e => "{e.text()}")
}

test "nobody else can add you to a club" {
  rule = "nobody else can add you to a club"
  expect broken_rule("cy", state => put_club(edit state, "fern", ["cy"])) is none
  expect broken_rule("cy", state => put_club(edit state, "moss", ["ann", "bo", "di", "cy"])) is none
  expect broken_rule("cy", state => put_club(edit state, "fern", ["bo", "cy"])) == rule
  expect broken_rule("ann", state => put_club(edit state, "moss", ["ann", "bo", "di", "cy"]))
    == rule
}

test "a member has at most 20 clubs" {
  expect broken_rule("bo", state => for i in 1..20 { put_club(edit state, "{i}", ["bo"]) }) is none
  expect broken_rule("bo", state => for i in 0..20 { put_club(edit state, "{i}", ["bo"]) })
    == "You're in too many clubs."
}

test "only the judge can remove someone else" {
  rule = "only the judge can remove someone else"
  expect broken_rule("ann", state => put_club(edit state, "moss", ["ann", "di"])) is none
  expect broken_rule("bo", state => put_club(edit state, "moss", ["ann", "di"])) is none
  expect broken_rule("bo", state => put_club(edit state, "moss", ["bo", "di"])) == rule
  expect broken_rule("bo", state => state.clubs.remove("moss")) == rule
}

test "members stay in the order that they joined" {
  rule = "members stay in the order that they joined"
  expect broken_rule("bo", state => put_club(edit state, "moss", ["bo", "ann", "di"])) == rule
  expect broken_rule("ann", state => put_club(edit state, "moss", ["di", "bo"])) == rule
  expect broken_rule("cy", state => put_club(edit state, "moss", ["cy", "ann", "bo", "di"])) == rule
  expect broken_rule("cy", state => put_club(edit state, "moss", ["ann", "bo", "cy", "di"])) == rule
}

test "only the judge can plant or discard a tree" {
  rule = "only the judge can plant or discard a tree"
  expect broken_rule("ann", state => put_tree(edit state, "yew", "bo")) is none
  expect broken_rule("bo", state => put_tree(edit state, "yew", "bo")) == rule
  expect broken_rule("di", state => state.trees.remove(("moss", "elm"))) == rule
}

test "a tree's caretaker is in its club" {
  rule = "a tree's caretaker is in its club"
  expect broken_rule("ann", state => put_tree(edit state, "yew", "cy")) == rule
  expect broken_rule("ann", state => put_club(edit state, "moss", ["ann", "bo"])) == rule
  expect broken_rule("ann", state => state.clubs.remove("moss")) == rule
}

test "a club has at most 24 trees" {
  expect broken_rule("ann", state => for i in 1..24 { put_tree(edit state, "{i}", "bo") }) is none
  expect broken_rule("ann", state => for i in 0..24 { put_tree(edit state, "{i}", "bo") })
    == "The club has too many trees."
}

fn age_elm(edit state: State, seasons: Int, by_time: Duration) {
  edit_elm(edit state, elm => {
    for _ in 0..seasons { elm.tree.begin_season(0) }
    elm.next_season_at += by_time
  })
}

test "a tree ages one season a day" {
  rule = "a tree ages one season a day"
  expect broken_rule("", state => age_elm(edit state, 1, 24h), 1h) is none
  expect broken_rule("", state => age_elm(edit state, 1, 24h), 1h - 1ms) == rule
  expect broken_rule("", state => age_elm(edit state, 2, 24h), 1h) == rule
  expect broken_rule("", state => age_elm(edit state, 1, 25h), 1h) == rule
  expect broken_rule("di", state => age_elm(edit state, 0, 24h), 1h) == rule
}

test "a new tree's first season lasts a day" {
  due_in = each(-240h, 24h - 1ms, 24h + 1ms)
  expect broken_rule("ann", state => put_tree(edit state, "yew", "bo", due_in))
    == "a new tree's first season lasts a day"
}

test "a caretaker has a tree until spring" {
  rule = "a caretaker has a tree until spring"
  expect broken_rule("ann", state => edit_elm(edit state, elm => elm.caretaker = "bo")) == rule
  in_summer = broken_rule("", after_time: 1h, make_edit: state => {
    age_elm(edit state, 1, 24h)
    edit_elm(edit state, elm => elm.caretaker = "bo")
  })

  expect in_summer == rule
}

// The rule that stops Di's tree from going to this member as its winter ends.
fn broken_by_passing_to(member_id: Str) -> Text? {
  broken_rule(
    "",
    after_time: 1h,
    prepare: state => age_elm(edit state, 3, 0s),
    make_edit: state => {
      age_elm(edit state, 1, 24h)
      edit_elm(edit state, elm => elm.caretaker = member_id)
    },
  )
}

test "a tree passes to the next member each spring" {
  expect broken_by_passing_to("ann") is none
  expect broken_by_passing_to(each("bo", "di")) == "a tree passes to the next member each spring"
}

test "a limb's history is never rewritten" {
  rule = "a limb's history is never rewritten"
  expect broken_rule("di", state => put_entry(edit state, "second", :cut)) is none
  expect broken_rule("di", state => put_entry(edit state, "first", :cut)) == rule
  expect broken_rule("di", state => state.history.remove(("moss", "elm", 1, "first"))) == rule
}

fn cut_elm(edit state: State) {
  edit_elm(edit state, elm => elm.tree.cut(2) catch _ { panic("it has that limb") })
}

test "only its caretaker can work on a tree" {
  expect broken_rule("di", cut_elm) is none
  expect broken_rule(each("ann", "bo", ""), cut_elm) == "only its caretaker can work on a tree"
}

test "a limb that was cut never comes back" {
  expect broken_rule("di", state => edit_elm(edit state, elm => elm.tree = bonsai.from_nursery(1)))
    == "a limb that was cut never comes back"
}

test "a year's score is final" {
  expect broken_by_passing_to("ann") is none  // That adds year 4.
  expect broken_rule("di", state => put_year(edit state, 3, "di")) == "a year's score is final"
}

test "only the judge can set a tree's shape" {
  expect broken_rule("ann", state => edit_elm(edit state, elm => elm.shape.size = 300)) is none
  expect broken_rule("di", state => edit_elm(edit state, elm => elm.shape.size = 300))
    == "only the judge can set a tree's shape"
}

test "a tree that changes gets a new revision" {
  rule = "a tree that changes gets a new revision"
  expect broken_rule("di", state => edit_elm(edit state, elm => elm.revision = 0)) is none
  unrevised = broken_rule(each("ann", "di"), state => edit_elm(edit state, elm => {
    elm.revision = 0
    elm.actions_this_season += 1
  }))

  expect unrevised == rule
  cut_unrevised = broken_rule("di", state => {
    cut_elm(edit state)
    edit_elm(edit state, elm => elm.revision = 0)
  })

  expect cut_unrevised == rule
  wound_back =
    broken_rule("di", state => edit_elm(edit state, elm => elm.revision = 0), prepare: cut_elm)

  expect wound_back == rule
}

// The rule that stops Di from saving `now` over `was`. If it has aged, that's when its season is
// due.
fn broken_by_saving(was: Tree, now: Tree) -> Text? {
  has_aged = now.age != was.age
  broken_rule(
    "di",
    state => edit_elm(edit state, elm => {
      elm.tree = now
      if has_aged { elm.next_season_at += 24h }
    }),
    after_time: if has_aged { 1h } else { 0s },
    prepare: state => edit_elm(edit state, elm => elm.tree = was),
  )
}

fn changed(take start: Tree, change: fn(edit Tree) fails Refusal) -> Tree {
  change(edit start)
  start
}

fn aged(take start: Tree, seasons: Int, sunlight: Size = 0) -> Tree {
  for _ in 0..seasons { start.begin_season(sunlight) }
  start
}

test "nobody can work on a tree under cover of its season" {
  was = changed(pruned_sapling(), t => t.wire(2, 10))
  in_leaf = canopy.Canopy(was).tufts[0]
  expect broken_by_saving(was, changed(was, t => growth.advance(edit t, 1))) is none
  for worked in [
    changed(was, t => t.cut(3)),
    changed(was, t => t.pinch(in_leaf.limb, in_leaf.site)),
    changed(was, t => t.wire(3, 10)),
    changed(was, t => t.unwire(2)),
  ] {
    expect broken_by_saving(was, worked) is none
    expect broken_by_saving(was, aged(worked, 1)) == "only its caretaker can work on a tree"
  }

  expect broken_rule("di", cut_elm, after_time: 1h) == "only its caretaker can work on a tree"
}

test "energy comes from leaves, and is spent once" {
  rule = "energy comes from leaves, and is spent once"
  in_spring = seedling(0)
  expect broken_by_saving(in_spring, aged(in_spring, 1, sunlight: 240)) is none
  expect broken_by_saving(in_spring, aged(in_spring, 1, sunlight: 241)) == rule
  expect broken_by_saving(aged(in_spring, 2), aged(aged(in_spring, 2), 1, sunlight: 1)) == rule
  expect broken_by_saving(aged(in_spring, 1), aged(in_spring, 1, sunlight: 1)) == rule
  expect broken_by_saving(aged(in_spring, 1, sunlight: 1), aged(in_spring, 1)) == rule

  // Wood goes back to the reserve, to another limb, or from the floor to the tree.
  forked = changed(in_spring, t => t.sprout(trunk, :tip, 0, 12))
  (stout_trunk, stout_twig) =
    (changed(forked, t => t.thicken(trunk, 9)), changed(forked, t => t.thicken(2, 9)))
  expect broken_by_saving(stout_trunk, forked) == rule
  expect broken_by_saving(stout_trunk, stout_twig) == rule
  expect broken_by_saving(stout_twig, changed(forked, t => t.cut(2))) == rule
  expect broken_by_saving(changed(stout_twig, t => t.cut(2)), changed(stout_trunk, t => t.cut(2)))
    == rule
}

fn wired(start: Tree) -> Tree { changed(start, t => t.wire(trunk, 30)) }
fn unwired(start: Tree) -> Tree { changed(start, t => t.unwire(trunk)) }

test "a bend lasts just if its wire had set" {
  rule = "a bend lasts just if its wire had set"
  (straight, set) = (aged(seedling(0), 2), aged(wired(seedling(0)), 2))
  not_set = aged(wired(aged(seedling(0), 1)), 1)
  expect broken_by_saving(set, unwired(set)) is none
  expect broken_by_saving(not_set, unwired(not_set)) is none

  expect broken_by_saving(not_set, unwired(set)) == rule
  expect broken_by_saving(straight, unwired(set)) == rule
  expect broken_by_saving(straight, set) == rule
  expect broken_by_saving(set, straight) == rule
  expect broken_by_saving(unwired(set), straight) == rule
  expect broken_by_saving(unwired(not_set), not_set) == rule
}

test "thick wood can't be given a thin limb's wire" {
  thin = aged(seedling(0), 1, sunlight: 2_000)
  expect broken_by_saving(
    changed(thin, t => t.thicken(trunk, 2_000)),
    changed(wired(thin), t => t.thicken(trunk, 2_000)),
  ) == "a bend lasts just if its wire had set"
}

test "a scar is for life" {
  bitten = aged(wired(seedling(0)), 6)
  freed_in_time = aged(unwired(aged(wired(seedling(0)), 5)), 1)
  expect broken_by_saving(aged(wired(seedling(0)), 5), bitten) is none
  expect broken_by_saving(bitten, unwired(bitten)) is none
  expect broken_by_saving(each(bitten, unwired(bitten)), freed_in_time) == "a scar is for life"
  expect broken_by_saving(freed_in_time, unwired(bitten)) == "a scar is for life"
}

// The rule that stops a bud from becoming `bud` over `seasons`, when it was pinched in a summer
// `since` seasons ago.
fn broken_by_unpinching(since: Int, seasons: Int, bud: Bud) -> Text? {
  was = aged(changed(aged(seedling(0), 1), t => t.pinch(trunk, :tip)), since)
  never_pinched = aged(seedling(0), was.age + seasons)
  broken_by_saving(was, changed(never_pinched, t => t.set_bud(trunk, :tip, bud)))
}

test "a pinch lasts two years" {
  rule = "a pinch lasts two years"
  bud = each(Bud.awake, Bud.dormant)
  expect broken_by_unpinching(7, 1, bud) is none

  expect broken_by_saving(changed(seedling(0), t => t.pinch(trunk, :tip)), seedling(0)) == rule
  for since in 0..7 {
    expect broken_by_unpinching(since, 1, bud) == rule
    expect broken_by_unpinching(since + 1, 0, bud) == rule
  }
}

// Whether this year may have the score of `scored_as`, as `was` goes into its next season.
fn may_record(year: Int, was: Tree, scored_as: Tree) -> Bool {
  broom = Shape { style: :broom, size: 200 }
  elm = Bonsai {
    name: "Elm",
    shape: broom,
    tree: was,
    seed: 1,
    caretaker: "di",
    next_season_at: Moment.epoch(),
  }

  record = Year { caretaker: "di", shape: broom, score: shape.score(scored_as, broom) }
  is_fair_record(record, year, elm, Bonsai { ..elm, tree: aged(was, 1) })
}

test "a year is scored on the bends that last" {
  expect broken_rule("", state => put_year(edit state, 4, "di"))
    == "a year is scored on the bends that last"

  (autumn, winter) = (aged(pruned_sapling(), 2), aged(pruned_sapling(), 3))
  (posed, trained) = (wired(winter), aged(wired(pruned_sapling()), 3))
  expect may_record(4, posed, scored_as: winter) and may_record(4, trained, scored_as: trained)
  expect not may_record(4, posed, scored_as: posed)
  expect not may_record(4, trained, scored_as: winter)
  expect not may_record(4, autumn, scored_as: autumn)
  expect not may_record(each(3, 5), winter, scored_as: winter)
}
