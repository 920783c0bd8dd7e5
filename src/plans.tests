import server/scenarios { Reply, TestClient, day, kill, main_host, start, wait }
import ./scenes {
  expect_numbered, found_club, limb_in_leaf, member_path, new_member, new_tree, sign_up,
  with_server,
}

with scenarios

// Ann has the tree first, and Bob is next.
fn ann_and_bob() -> (TestClient, TestClient, Text) {
  ann = sign_up("ann")
  club = found_club(ann)
  (ann, new_member(ann, club, "bob"), new_tree(ann, club))
}

fn club_of(tree: Str) -> Str { tree.cut_text("/trees/").0 }
fn days_pass(days: Int) { wait(day * days + 1m, jumps: 2 * days) }

fn cut(limb: Int) -> SentStep { :cut(AtLimb { limb }) }
fn pinch(limb: Int, site: Site = :tip) -> SentStep { :pinch(Pinch { limb, site }) }
fn wire(limb: Int, bend: Bend) -> SentStep { :wire(Wiring { limb, bend }) }
fn unwire(limb: Int) -> SentStep { :unwire(AtLimb { limb }) }

fn try_steps(client: TestClient, tree: Str, steps: [SentStep], suffix: Str = "") -> Reply {
  client.post("{tree}/trial{suffix}", json.object().put("steps", steps).finish())
}

fn version(client: TestClient, tree: Str) -> Text {
  try_steps(client, tree, [wire(2, 1)]).text_at("version")
}

// Sends a step as its single action.
fn send_alone(client: TestClient, tree: Str, step: SentStep) -> Reply {
  match step {
    :cut(at) => client.post("{tree}/limbs/{at.limb}/cut", "")
    :pinch(at) =>
      client.post("{tree}/limbs/{at.limb}/pinch", json.object().put("site", at.site.name).finish())
    :wire(at) =>
      client.post("{tree}/limbs/{at.limb}/wire", json.object().put("bend", at.bend).finish())
    :unwire(at) => client.delete("{tree}/limbs/{at.limb}/wire")
  }
}

// Describes a refusal, as in "404 not_found at 2".
fn refusal(reply: Reply) -> Text {
  place = if reply.contains(`"step":`) { " at {reply.int_at("step")}" } else { "" }
  "{reply.status()} {reply.text_at("error")}{place}"
}

// The history of every limb that the tree has ever had, by its id less one.
fn histories(client: TestClient, tree: Str) -> List<Text> {
  var pages = List<Text>()
  loop {
    page = client.get("{tree}/limbs/{pages.size + 1}/history?limit=500")
    if page.status() == 404 { return pages }
    pages.push(page.body)
  }
}

// All that a member can see of a tree.
fn everything(client: TestClient, tree: Str) -> List<Text> {
  [client.get(tree).body, client.get("{tree}/picture").body] + histories(client, tree)
}

test "any member's trial gives the single actions' replies, and changes nothing" {
  with_server(() => {
    (ann, bob, tree) = ann_and_bob()
    twig = limb_in_leaf(ann, tree)
    steps = [pinch(twig), wire(1, 20), cut(5), unwire(1), wire(1, -10)]
    before = everything(ann, tree)
    tried = try_steps(bob, tree, steps)
    expect tried.status() == 200 and tried.int_at("results.size") == 5
    expect everything(ann, tree) == before and try_steps(ann, tree, steps).body == tried.body

    for i, step in steps {
      expect send_alone(ann, tree, step).body == tried.json_at("results.{i}")
    }

    expect ann.get(tree).body == tried.json_at("tree")
  })
}

test "a trial's picture is the one that its steps would leave, with or without numbers" {
  with_server(() => {
    (ann, bob, tree) = ann_and_bob()
    steps = [wire(1, 20), cut(5)]
    before = everything(ann, tree)
    plain = try_steps(bob, tree, steps, "/picture")
    numbered = try_steps(bob, tree, steps, "/picture?numbers=true")
    expect plain.header("content-type") == "image/svg+xml; charset=utf-8"
    expect_numbered(numbered, try_steps(bob, tree, steps).json_at("tree"))
    expect numbered.body.contains(">4</text>") and not numbered.body.contains(">5</text>")
    expect everything(ann, tree) == before

    for step in steps { expect send_alone(ann, tree, step).status() == 200 }
    expect ann.get("{tree}/picture").body == plain.body
    expect ann.get("{tree}/picture?numbers=true").body == numbered.body
  })
}

test "a trial works when the disk is full" {
  with_server(() => {
    (_, bob, tree) = ann_and_bob()
    main_host().edit_disk(disk => disk.free_bytes = 0)
    expect try_steps(bob, tree, [cut(2)]).status() == 200
  })
}

test "the first step that can't be done gets its single action's refusal" {
  with_server(() => {
    (ann, _, tree) = ann_and_bob()
    good = [wire(2, 10), cut(5)]
    bad = [cut(5), cut(0), cut(1), pinch(1), wire(2, 10), wire(1, 90), unwire(1)]
    suffix = each("", "/picture")
    replies = bad.map(step => try_steps(ann, tree, good + [step, cut(1)], suffix))
    for step in good { expect send_alone(ann, tree, step).status() == 200 }
    for i, step in bad {
      usual = send_alone(ann, tree, step)
      expect refusal(replies[i]) == "{refusal(usual)} at 3"
      expect replies[i].text_at("message") == usual.text_at("message")
    }
  })
}

// Lists of steps that are empty, too long or malformed.
fn bad_lists() -> List<Text> {
  [
    "[]",
    json.encode(List.filled(201, cut(2))),
    "null",
    `[{"do":"water","limb":1}]`,
    `[{"limb":2}]`,
    `[{"do":"cut"}]`,
    `[{"do":"cut","limb":2,"bend":10}]`,
    `[{"do":"wire","limb":1}]`,
    `[{"do":"cut","limb":1},{"do":"wire","limb":1,"bend":0}]`,
    `[{"do":"wire","limb":1,"bend":91}]`,
    `[{"do":"pinch","limb":1,"site":"root"}]`,
  ]
}

test "a trial takes 1 to 200 well-formed steps" {
  with_server(() => {
    (ann, _, tree) = ann_and_bob()
    path = "{tree}/{each("trial", "trial/picture")}"
    expect ann.post(path, `{"steps":[{"do":"cut","limb":2}]}`).status() == 200
    expect ann.post(path, `{}`).status() == 400
    for list in bad_lists() {
      expect ann.post(path, "\{\"steps\":{list}\}").status() == 400
    }
  })
}

test "a version changes with the tree, never comes back, and outlasts a restart" {
  with_server(() => {
    (ann, bob, tree) = ann_and_bob()
    club = club_of(tree)
    var seen = Set.of([version(ann, tree)])
    for step in [wire(1, 10), unwire(1), cut(5), pinch(limb_in_leaf(ann, tree))] {
      expect send_alone(ann, tree, step).status() == 200 and seen.add(version(ann, tree))
    }

    for size in [300, 220] {
      shape = json.object().put("style", "broom").put("size", size).finish()
      expect ann.put("{tree}/shape", shape).status() == 200 and seen.add(version(ann, tree))
      expect ann.put("{tree}/shape", shape).status() == 200 and seen.has(version(ann, tree))
    }

    days_pass(1)
    expect seen.add(version(ann, tree))

    // Nothing that happens to the club matters, until the caretaker leaves it.
    last = version(ann, tree)
    cy = new_member(ann, club, "cy")
    expect cy.delete(member_path(ann, club, 2)).status() == 204
    kill()
    start([])
    expect version(bob, tree) == last
    expect ann.delete(member_path(ann, club, 0)).status() == 204 and seen.add(version(bob, tree))
  })
}

// A full disk keeps the season from turning.
test "a trial doesn't look ahead of an overdue season" {
  with_server(() => {
    (_, bob, tree) = ann_and_bob()
    main_host().edit_disk(disk => disk.free_bytes = 0)
    days_pass(1)
    late = try_steps(bob, tree, [cut(1)], each("", "/picture"))
    usual = send_alone(bob, tree, cut(1))
    expect late.status() == 503 and late.body == usual.body and late.header("retry-after") == "1"
  })
}
