import server/scenarios { Reply, TestClient, day, kill, main_host, start, wait }
import ./scenes {
  expect_numbered, found_club, limb_in_leaf, member_path, new_member, new_tree, sign_up,
  with_server,
}

with scenarios

// Ann has the tree first, and Bob is next.
fn ann_and_bob() -> (TestClient, TestClient, Text) {
  ann = sign_up("ann")
  club = found_club(ann)
  (ann, new_member(ann, club, "bob"), new_tree(ann, club))
}

fn club_of(tree: Str) -> Str { tree.cut_text("/trees/").0 }
fn days_pass(days: Int) { wait(day * days + 1m, jumps: 2 * days) }

fn cut(limb: Int) -> SentStep { :cut(AtLimb { limb }) }
fn pinch(limb: Int, site: Site = :tip) -> SentStep { :pinch(Pinch { limb, site }) }
fn wire(limb: Int, bend: Bend) -> SentStep { :wire(Wiring { limb, bend }) }
fn unwire(limb: Int) -> SentStep { :unwire(AtLimb { limb }) }

fn try_steps(client: TestClient, tree: Str, steps: [SentStep], suffix: Str = "") -> Reply {
  client.post("{tree}/trial{suffix}", json.object().put("steps", steps).finish())
}

fn version(client: TestClient, tree: Str) -> Text {
  try_steps(client, tree, [wire(2, 1)]).text_at("version")
}

fn send_plan(client: TestClient, tree: Str, steps: [SentStep], tried_on: Str) -> Reply {
  client.post("{tree}/plan", json.object().put("steps", steps).put("version", tried_on).finish())
}

// Sends a step as its single action.
fn send_alone(client: TestClient, tree: Str, step: SentStep) -> Reply {
  match step {
    :cut(at) => client.post("{tree}/limbs/{at.limb}/cut", "")
    :pinch(at) =>
      client.post("{tree}/limbs/{at.limb}/pinch", json.object().put("site", at.site.name).finish())
    :wire(at) =>
      client.post("{tree}/limbs/{at.limb}/wire", json.object().put("bend", at.bend).finish())
    :unwire(at) => client.delete("{tree}/limbs/{at.limb}/wire")
  }
}

// Describes a refusal, as in "404 not_found at 2".
fn refusal(reply: Reply) -> Text {
  place = if reply.contains(`"step":`) { " at {reply.int_at("step")}" } else { "" }
  "{reply.status()} {reply.text_at("error")}{place}"
}

// The history of every limb that the tree has ever had, by its id less one.
fn histories(client: TestClient, tree: Str) -> List<Text> {
  var pages = List<Text>()
  loop {
    page = client.get("{tree}/limbs/{pages.size + 1}/history?limit=500")
    if page.status() == 404 { return pages }
    pages.push(page.body)
  }
}

// The end of a limb's history, as in "wired 20 by ann, cut by ann".
fn last_events(client: TestClient, tree: Str, limb: Int, count: Size) -> Text {
  page = json.parse(client.get("{tree}/limbs/{limb}/history?limit=500").body)
  lines = page.at("entries").items().map(entry => {
    event = entry.at("event")
    bend = if event.at("bend").opt_int() is some(degrees) { " {degrees}" } else { "" }
    "{event.at("kind").text()}{bend} by {entry.at("by").at("name").opt_text() else "itself"}"
  })

  lines.last_items(count).join(", ")
}

// All that a member can see of a tree.
fn everything(client: TestClient, tree: Str) -> List<Text> {
  [client.get(tree).body, client.get("{tree}/picture").body] + histories(client, tree)
}

test "any member's trial gives the single actions' replies, and changes nothing" {
  with_server(() => {
    (ann, bob, tree) = ann_and_bob()
    twig = limb_in_leaf(ann, tree)
    steps = [pinch(twig), wire(1, 20), cut(5), unwire(1), wire(1, -10)]
    before = everything(ann, tree)
    tried = try_steps(bob, tree, steps)
    expect tried.status() == 200 and tried.int_at("results.size") == 5
    expect everything(ann, tree) == before and try_steps(ann, tree, steps).body == tried.body

    for i, step in steps {
      expect send_alone(ann, tree, step).body == tried.json_at("results.{i}")
    }

    expect ann.get(tree).body == tried.json_at("tree")
  })
}

test "a trial's picture is the one that its steps would leave, with or without numbers" {
  with_server(() => {
    (ann, bob, tree) = ann_and_bob()
    steps = [wire(1, 20), cut(5)]
    before = everything(ann, tree)
    plain = try_steps(bob, tree, steps, "/picture")
    numbered = try_steps(bob, tree, steps, "/picture?numbers=true")
    expect plain.header("content-type") == "image/svg+xml; charset=utf-8"
    expect_numbered(numbered, try_steps(bob, tree, steps).json_at("tree"))
    expect numbered.body.contains(">4</text>") and not numbered.body.contains(">5</text>")
    expect everything(ann, tree) == before

    for step in steps { expect send_alone(ann, tree, step).status() == 200 }
    expect ann.get("{tree}/picture").body == plain.body
    expect ann.get("{tree}/picture?numbers=true").body == numbered.body
  })
}

test "a trial works when the disk is full" {
  with_server(() => {
    (_, bob, tree) = ann_and_bob()
    main_host().edit_disk(disk => disk.free_bytes = 0)
    expect try_steps(bob, tree, [cut(2)]).status() == 200
  })
}

test "the first step that can't be done gets its single action's refusal" {
  with_server(() => {
    (ann, _, tree) = ann_and_bob()
    good = [wire(2, 10), cut(5)]
    bad = [cut(5), cut(0), cut(1), pinch(1), wire(2, 10), wire(1, 90), unwire(1)]
    suffix = each("", "/picture")
    replies = bad.map(step => try_steps(ann, tree, good + [step, cut(1)], suffix))
    for step in good { expect send_alone(ann, tree, step).status() == 200 }
    for i, step in bad {
      usual = send_alone(ann, tree, step)
      expect refusal(replies[i]) == "{refusal(usual)} at 3"
      expect replies[i].text_at("message") == usual.text_at("message")
    }
  })
}

// Lists of steps that are empty, too long or malformed.
fn bad_lists() -> List<Text> {
  [
    "[]",
    json.encode(List.filled(201, cut(2))),
    "null",
    `[{"do":"water","limb":1}]`,
    `[{"limb":2}]`,
    `[{"do":"cut"}]`,
    `[{"do":"cut","limb":2,"bend":10}]`,
    `[{"do":"wire","limb":1}]`,
    `[{"do":"cut","limb":1},{"do":"wire","limb":1,"bend":0}]`,
    `[{"do":"wire","limb":1,"bend":91}]`,
    `[{"do":"pinch","limb":1,"site":"root"}]`,
  ]
}

test "a trial takes 1 to 200 well-formed steps" {
  with_server(() => {
    (ann, _, tree) = ann_and_bob()
    path = "{tree}/{each("trial", "trial/picture")}"
    expect ann.post(path, `{"steps":[{"do":"cut","limb":2}]}`).status() == 200
    expect ann.post(path, `{}`).status() == 400
    for list in bad_lists() {
      expect ann.post(path, "\{\"steps\":{list}\}").status() == 400
    }
  })
}

test "a version changes with the tree, never comes back, and outlasts a restart" {
  with_server(() => {
    (ann, bob, tree) = ann_and_bob()
    club = club_of(tree)
    var seen = Set.of([version(ann, tree)])
    for step in [wire(1, 10), unwire(1), cut(5), pinch(limb_in_leaf(ann, tree))] {
      expect send_alone(ann, tree, step).status() == 200 and seen.add(version(ann, tree))
    }

    for size in [300, 220] {
      shape = json.object().put("style", "broom").put("size", size).finish()
      expect ann.put("{tree}/shape", shape).status() == 200 and seen.add(version(ann, tree))
      expect ann.put("{tree}/shape", shape).status() == 200 and seen.has(version(ann, tree))
    }

    days_pass(1)
    expect seen.add(version(ann, tree))

    // Nothing that happens to the club matters, until the caretaker leaves it.
    last = version(ann, tree)
    cy = new_member(ann, club, "cy")
    expect cy.delete(member_path(ann, club, 2)).status() == 204
    kill()
    start([])
    expect version(bob, tree) == last
    expect ann.delete(member_path(ann, club, 0)).status() == 204 and seen.add(version(bob, tree))
  })
}

// A full disk keeps the season from turning.
test "an overdue season gets the usual 503, before any other refusal" {
  with_server(() => {
    (_, bob, tree) = ann_and_bob()
    main_host().edit_disk(disk => disk.free_bytes = 0)
    days_pass(1)
    late = each(
      try_steps(bob, tree, [cut(1)]),
      try_steps(bob, tree, [cut(1)], "/picture"),
      send_plan(bob, tree, [cut(1)], "stale"),
    )

    usual = send_alone(bob, tree, cut(1))
    expect late.status() == 503 and late.body == usual.body and late.header("retry-after") == "1"
  })
}

test "what Bob has tried, Ann can carry out after a restart, and Eve gets 404" {
  with_server(() => {
    (ann, bob, tree) = ann_and_bob()
    steps = [cut(5), pinch(limb_in_leaf(ann, tree)), wire(1, 20)]
    before = everything(ann, tree)
    (tried, drawn) = (try_steps(bob, tree, steps), try_steps(bob, tree, steps, "/picture"))
    expect tried.int_at("results.size") == 3 and try_steps(bob, tree, steps).body == tried.body
    kept = tried.text_at("version")
    expect refusal(send_plan(bob, tree, steps, each(kept, "stale"))) == "403 not_caretaker"

    eve = sign_up("eve")
    for reply in [
      try_steps(eve, tree, steps),
      try_steps(eve, tree, steps, "/picture"),
      send_plan(eve, tree, steps, kept),
    ] {
      expect reply.status() == 404 and reply.body == eve.get(tree).body
    }

    expect everything(ann, tree) == before

    kill()
    start([])
    done = send_plan(ann, tree, steps, kept)
    expect done.status() == 200 and done.json_at("results") == tried.json_at("results")
    expect done.json_at("tree") == tried.json_at("tree")
      and ann.get(tree).body == tried.json_at("tree")
    expect ann.get("{tree}/picture").body == drawn.body
  })
}

test "a step on a limb that an earlier one cut refuses them all, and the other order is recorded" {
  with_server(() => {
    (ann, _, tree) = ann_and_bob()
    twig = limb_in_leaf(ann, tree)
    parent = ann.get(tree).int_at("limbs.{twig - 1}.parent")
    (kept, before, steps) = (version(ann, tree), everything(ann, tree), [cut(parent), cut(twig)])
    for reply in [
      try_steps(ann, tree, steps),
      try_steps(ann, tree, steps, "/picture"),
      send_plan(ann, tree, steps, kept),
    ] {
      expect refusal(reply) == "404 not_found at 2"
    }

    expect everything(ann, tree) == before
    expect send_plan(ann, tree, [pinch(twig), cut(twig), cut(parent)], kept).status() == 200
    expect last_events(ann, tree, twig, 2) == "pinched by ann, cut by ann"
    expect last_events(ann, tree, parent, 2) == "lost_branch by ann, cut by ann"
    expect not ann.get("{tree}/limbs/{twig}/history").contains("fell_with")
  })
}

test "a wire that a later step undoes is in the history" {
  with_server(() => {
    (ann, _, tree) = ann_and_bob()
    angle = ann.get(tree).int_at("limbs.0.angle")
    done = send_plan(ann, tree, [wire(1, 20), unwire(1), wire(1, 10)], version(ann, tree))
    expect done.status() == 200 and ann.get(tree).int_at("limbs.0.angle") == angle + 10
    expect refusal(try_steps(ann, tree, [wire(1, 10)])) == "409 already_wired at 1"

    // The next change isn't taken for those steps again.
    expect send_alone(ann, tree, unwire(1)).status() == 200
    expect last_events(ann, tree, 1, 5)
      == "branched by itself, wired 20 by ann, sprang_back 20 by ann, "
        + "wired 10 by ann, sprang_back 10 by ann"
  })
}

test "a plan can keep a bend that has set, and wire the limb further" {
  with_server(() => {
    (ann, _, tree) = ann_and_bob()
    angle = ann.get(tree).int_at("limbs.0.angle")
    expect send_alone(ann, tree, wire(1, 20)).status() == 200
    expect ann.get(tree).int_at("limbs.0.wire.sets_at") == 15
    days_pass(3)
    done = send_plan(ann, tree, [unwire(1), wire(1, 15)], version(ann, tree))
    expect last_events(ann, tree, 1, 2) == "kept_bend 20 by ann, wired 15 by ann"
    at_20 = done.json_at("results.0.score")
    expect done.json_at("results.0.year_score") == at_20
    expect done.json_at("results.1.year_score") == at_20
      and done.json_at("results.1.score") != at_20
    expect ann.get(tree).int_at("limbs.0.angle") == angle + 35
  })
}
