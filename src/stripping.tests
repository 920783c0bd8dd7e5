// Strips limbs through the server, on trees that it has grown by itself.
import json { Json }
import tasks
import server/scenarios { Reply, TestClient, kill, start }
import ./limb { Site }
import ./scenes { days_pass, found_club, new_member, new_tree, sign_up, with_server }

with scenarios

data Bud is Json { site: Site, state: Text, rests_until: Int? }
data Wire is Json { bend: Int, put_on: Int, sets_at: Int, bites_at: Int }

data Limb is Json {
  id: Int,
  parent: Int?,
  born: Int,
  length: Int,
  thickness: Int,
  angle: Int,
  buds: List<Bud>,
  wire: Wire?,
  strays: Int,
}

data Seen is Json { age: Int, season: Text, limbs: List<Limb> }

fn Limb.sites(self, state: Str) -> List<Site> {
  @buds.filter(bud => bud.state == state).map(bud => bud.site)
}

fn Seen.branches(self, id: Int) -> List<Limb> { @limbs.filter(limb => limb.parent == id) }

// Ann is the tree's caretaker, and Bob is another member. `p` is the limb that the scene is about.
data Scene { ann: TestClient, bob: TestClient, tree: Text, p: Int }

// Lets some trees grow until one of them has a limb that suits.
fn scene_with(suits: fn(Seen, Limb) -> Bool) -> Scene {
  ann = sign_up("ann")
  club = found_club(ann)
  trees = List.filled_by(6, _ => new_tree(ann, club))
  for _ in 0..20 {
    for tree in trees {
      seen = json.decode<Seen>(ann.get(tree).body)
      p = seen.limbs[1..].first_where(limb => suits(seen, limb)) else continue
      return Scene { ann, bob: new_member(ann, club, "bob"), tree, p: p.id }
    }

    days_pass(1)
  }

  panic("some tree grows such a limb")
}

// It carries a twig, and its one tuft is at `upper`, outside every pad.
fn has_stray_tuft(seen: Seen, limb: Limb) -> Bool {
  limb.sites("awake") == [:upper] and limb.strays == 1 and not seen.branches(limb.id).is_empty()
}

fn has_two_tufts(_: Seen, limb: Limb) -> Bool { limb.sites("awake").size == 2 }

fn Scene.look(self) -> Seen { json.decode<Seen>(@bob.get(@tree).body) }

fn Scene.limb(self) -> Limb {
  @look().limbs.first_where(limb => limb.id == @p) else panic("it's still there")
}

fn Scene.act(self, limb: Int, action: Str, body: Str = "") -> Reply {
  @ann.post("{@tree}/limbs/{limb}/{action}", body)
}

fn Scene.strip(self) -> Reply { @act(@p, "strip") }

// A body whose steps are these actions on P.
fn Scene.steps(self, actions: [Str], version: Text? = none) -> Text {
  steps = actions.map(action => Step { do: action, limb: @p })
  json.encode(Steps { steps, version })
}

data Step is Json { do: Text, limb: Int, bend: Int? = none }
data Steps is Json { steps: List<Step>, version: Text? = none }

fn Scene.version(self) -> Text {
  @bob.post("{@tree}/trial", @steps(["cut"])).text_at("version")
}

// The end of P's history, as in "bud_slept tip by ann, cut by ann".
fn Scene.last_events(self, count: Size) -> Text {
  page = json.parse(@bob.get("{@tree}/limbs/{@p}/history").body)
  lines = page.at("entries").items().map(entry => {
    who = entry.at("by").at("name").opt_text() else "itself"
    "{describe(entry.at("event"))} by {who}"
  })

  lines.last_items(count).join(", ")
}

fn describe(event: json.Node) -> Text {
  "{event.at("kind").text()} {event.at("site").opt_text() else ""}".trim()
}

// What an action's reply says has changed, as in "9 bud_slept tip".
fn changes(reply: Reply) -> List<Text> {
  json.parse(reply.body)
    .at("changes")
    .items()
    .map(change => "{change.at("limb").int()} {describe(change.at("event"))}")
}

fn refusal(reply: Reply) -> Text { "{reply.status()} {reply.text_at("error")}" }

// The tree, its picture, and the histories of P and the trunk.
fn Scene.everything(self) -> List<Text> {
  ["", "/picture", "/limbs/1/history", "/limbs/{@p}/history"].map(
    path => @bob.get("{@tree}{path}").body
  )
}

test "stripping a stray tuft makes the tree neater, changes nothing else, and outlasts a restart" {
  with_server(() => {
    scene = scene_with(has_stray_tuft)
    Scene { bob, tree, p, .. } = scene
    (before, energy) = (scene.look(), bob.get(tree).json_at("energy"))
    ellipses = bob.get("{tree}/picture").body.count("<ellipse")
    strays = before.limbs.sum(limb => limb.strays)
    inside = before.limbs.sum(limb => max(limb.sites("awake").size - limb.strays, 0))
    expect inside > 0

    reply = scene.strip()
    expect reply.status() == 200 and changes(reply) == ["{p} bud_slept upper"]
    expect reply.int_at("score.neatness") == 100 * inside / (inside + strays - 1)
    var limbs = copy before.limbs
    for edit limb in limbs {
      if limb.id != p { continue }
      limb.strays = 0
      for edit bud in limb.buds {
        if bud.site is :upper { bud.state = "dormant" }
      }
    }

    for _ in 0..2 {
      expect scene.look().limbs == limbs and bob.get(tree).json_at("energy") == energy
      for field in ["score", "year_score"] {
        expect bob.get(tree).json_at(field) == reply.json_at(field)
      }

      expect bob.get("{tree}/picture").body.count("<ellipse") == ellipses - 1
      expect scene.last_events(1) == "bud_slept upper by ann"
      kill()
      start([])
    }
  })
}

test "a wired twig that's stripped is a bare twig, and keeps its wire" {
  with_server(() => {
    scene = scene_with((seen, limb) => {
      limb.sites("awake") == [:tip, :lower]
        and limb.strays == 0
        and seen.branches(limb.id).is_empty()
    })

    expect scene.act(scene.p, "wire", `{"bend":1}`).status() == 200
    before = scene.limb()
    expect before.strays == 0 and before.wire is not none
    expect changes(scene.strip()) == ["{scene.p} bud_slept tip", "{scene.p} bud_slept lower"]
    expect scene.last_events(2) == "bud_slept tip by ann, bud_slept lower by ann"
    expect scene.limb() == Limb { ..before, buds: scene.limb().buds, strays: 1 }
    expect refusal(scene.strip()) == "409 no_leaves"
  })
}

test "a strip that's refused changes nothing" {
  with_server(() => {
    scene = scene_with(has_stray_tuft)
    Scene { bob, tree, p, .. } = scene
    twig = scene.look().branches(p)[0].id
    expect scene.act(twig, "cut").status() == 200
    (before, version, eve) = (scene.everything(), scene.version(), sign_up("eve"))
    for limb in [p, 1] {
      expect refusal(bob.post("{tree}/limbs/{limb}/strip", "")) == "403 not_caretaker"
      expect refusal(eve.post("{tree}/limbs/{limb}/strip", "")) == "404 not_found"
    }

    expect refusal(scene.act(1, "strip")) == "409 is_trunk"
    expect refusal(scene.act(twig, "strip")) == "404 not_found"
    expect scene.everything() == before and scene.version() == version
  })
}

test "the trunk can't be stripped when it has leaves either" {
  with_server(() => {
    scene = scene_with((seen, limb) => seen.age == 12 and limb.id == 2)
    expect scene.act(2, "cut").status() == 200
    days_pass(1)
    before = scene.everything()
    expect not scene.look().limbs[0].sites("awake").is_empty()
    expect refusal(scene.act(1, "strip")) == "409 is_trunk" and scene.everything() == before
  })
}

test "a stripped bud on old wood sleeps until a cut wakes it" {
  with_server(() => {
    scene = scene_with((seen, limb) => {
      has_stray_tuft(seen, limb) and seen.season == "spring" and seen.age - limb.born > 4
    })

    branches = scene.look().branches(scene.p).map(limb => limb.id)
    expect scene.strip().status() == 200
    days_pass(1)
    expect scene.limb().sites("dormant").has(:upper)
    expect scene.look().branches(scene.p).map(limb => limb.id) == branches

    expect scene.act(branches[0], "cut").status() == 200
    expect refusal(scene.strip()) == "409 no_leaves" and scene.limb().sites("stirring").has(:upper)
    days_pass(1)
    expect scene.look().season == "autumn" and scene.limb().sites("awake").has(:upper)
  })
}

test "a strip spares a pinched bud, so a cut can't wake it early" {
  with_server(() => {
    scene = scene_with((seen, limb) => {
      limb.sites("awake") == [:upper, :lower]
        and seen.season != "winter"
        and not seen.branches(limb.id).is_empty()
    })

    resting = Bud { site: :upper, state: "pinched", rests_until: scene.look().age + 8 }
    expect scene.act(scene.p, "pinch", `{"site":"upper"}`).status() == 200
    expect changes(scene.strip()) == ["{scene.p} bud_slept lower"]
    expect refusal(scene.strip()) == "409 no_leaves"
    expect scene.act(scene.look().branches(scene.p)[0].id, "cut").status() == 200
    days_pass(1)
    expect scene.limb().buds.has(resting)
  })
}

test "a plan strips and cuts a limb as its trial did" {
  with_server(() => {
    scene = scene_with(has_stray_tuft)
    Scene { ann, bob, tree, .. } = scene
    before = scene.everything()
    trial = scene.steps(["strip", "cut"])
    tried = bob.post("{tree}/trial", trial)
    plan = scene.steps(["strip", "cut"], tried.text_at("version"))
    eve = sign_up("eve")
    for (route, body) in [("trial", trial), ("trial/picture", trial), ("plan", plan)] {
      expect refusal(eve.post("{tree}/{route}", body)) == "404 not_found"
    }

    expect refusal(bob.post("{tree}/plan", plan)) == "403 not_caretaker"
    expect scene.everything() == before

    done = ann.post("{tree}/plan", plan)
    for field in ["results", "tree"] { expect done.json_at(field) == tried.json_at(field) }
    expect scene.last_events(2) == "bud_slept upper by ann, cut by ann"
  })
}

test "a trial can't strip a limb twice, and a single strip makes its version stale" {
  with_server(() => {
    scene = scene_with(has_stray_tuft)
    Scene { ann, tree, .. } = scene
    twice = ann.post("{tree}/trial", scene.steps(["strip", "strip"]))
    expect refusal(twice) == "409 no_leaves" and twice.int_at("step") == 2
    expect ann.post("{tree}/trial", `{"steps":[{"do":"strip"}]}`).status() == 400

    tried = ann.post("{tree}/trial", scene.steps(["strip"]))
    expect scene.strip().body == tried.json_at("results.0")
    plan = scene.steps(["strip"], tried.text_at("version"))
    expect refusal(ann.post("{tree}/plan", plan)) == "409 tree_changed"
  })
}

test "a strip is one of the season's actions, however many tufts it takes" {
  with_server(() => {
    scene = scene_with((seen, limb) => {
      has_stray_tuft(seen, limb) and seen.limbs[1..].any(other => has_two_tufts(seen, other))
    })

    seen = scene.look()
    leafy = seen.limbs[1..].first_where(limb => has_two_tufts(seen, limb)) else panic("it has one")
    for count in [200, 200, 200, 200, 199] {
      steps = List.filled_by(count, i => {
        if i % 2 == 0 {
          Step { do: "wire", limb: 1, bend: 1 }
        } else {
          Step { do: "unwire", limb: 1 }
        }
      })

      plan = json.encode(Steps { steps, version: scene.version() })
      expect scene.ann.post("{scene.tree}/plan", plan).status() == 200
    }

    expect changes(scene.act(leafy.id, "strip")).size == 2
    for limb in [scene.p, 1, leafy.id] {
      expect refusal(scene.act(limb, "strip")) == "409 enough_for_today"
    }
  })
}

test "when two strips and a pinch race for one tuft, just one of them gets it" {
  with_server(() => {
    scene = scene_with(has_stray_tuft)
    replies = simulate(only: [], () => tasks.map_index(3, i => {
      if i < 2 { scene.strip() } else { scene.act(scene.p, "pinch", `{"site":"upper"}`) }
    }))

    expect replies.map(reply => reply.status()).sorted() == [200, 409, 409]
    kind = if replies[2].status() == 200 { "pinched" } else { "bud_slept" }
    expect scene.last_events(1) == "{kind} upper by ann" and scene.last_events(2).count("ann") == 1
  })
}
