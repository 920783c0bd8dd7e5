// Strips limbs through the server, on trees that it has grown by itself.
import tasks
import server/scenarios { Reply, TestClient, kill, start }
import ./playing {
  changes, everything, last_events, look, refusal, send_alone, send_plan, try_steps, version,
}
import ./scenes { days_pass, found_club, new_member, new_tree, sign_up, with_server }
import /test/api {
  ClientStep, ShownBud, ShownLimb, ShownTree, cut, pinch, strip, wire, wire_and_unwire,
}

with scenarios

// Ann is the tree's caretaker, and Bob is another member. `p` is the limb that the scene is about.
data Scene { ann: TestClient, bob: TestClient, tree: Text, p: Int }

// Lets some trees grow until one of them has a limb that suits.
fn scene_with(suits: fn(ShownTree, ShownLimb) -> Bool) -> Scene {
  ann = sign_up("ann")
  club = found_club(ann)
  trees = List.filled_by(6, _ => new_tree(ann, club))
  for _ in 0..20 {
    for tree in trees {
      seen = look(ann, tree)
      p = seen.limbs[1..].first_where(limb => suits(seen, limb)) else continue
      return Scene { ann, bob: new_member(ann, club, "bob"), tree, p: p.id }
    }

    days_pass(1)
  }

  panic("some tree grows such a limb")
}

// It carries a twig, and its one tuft is at `upper`, outside every pad.
fn has_stray_tuft(seen: ShownTree, limb: ShownLimb) -> Bool {
  limb.sites("awake") == [:upper] and limb.strays == 1 and not seen.branches(limb.id).is_empty()
}

fn has_two_tufts(_: ShownTree, limb: ShownLimb) -> Bool { limb.sites("awake").size == 2 }

fn Scene.look(self) -> ShownTree { look(@bob, @tree) }

fn Scene.limb(self) -> ShownLimb {
  @look().limbs.first_where(limb => limb.id == @p) else panic("it's still there")
}

// Ann sends this as a single action.
fn Scene.act(self, step: ClientStep) -> Reply { send_alone(@ann, @tree, step) }

fn Scene.strip(self) -> Reply { @act(strip(@p)) }

test "stripping a stray tuft makes the tree neater, changes nothing else, and outlasts a restart" {
  with_server(() => {
    scene = scene_with(has_stray_tuft)
    Scene { bob, tree, p, .. } = scene
    (before, energy) = (scene.look(), bob.get(tree).json_at("energy"))
    ellipses = bob.get("{tree}/picture").body.count("<ellipse")
    strays = before.limbs.sum(limb => limb.strays)
    inside = before.limbs.sum(limb => max(limb.sites("awake").size - limb.strays, 0))
    expect inside > 0

    reply = scene.strip()
    expect reply.status() == 200 and changes(reply) == ["{p} bud_slept upper"]
    expect reply.int_at("score.neatness") == 100 * inside / (inside + strays - 1)
    var limbs = copy before.limbs
    for edit limb in limbs {
      if limb.id != p { continue }
      limb.strays = 0
      for edit bud in limb.buds {
        if bud.site is :upper { bud.state = "dormant" }
      }
    }

    for _ in 0..2 {
      expect scene.look().limbs == limbs and bob.get(tree).json_at("energy") == energy
      for field in ["score", "year_score"] {
        expect bob.get(tree).json_at(field) == reply.json_at(field)
      }

      expect bob.get("{tree}/picture").body.count("<ellipse") == ellipses - 1
      expect last_events(bob, tree, p) == "bud_slept upper by ann"
      kill()
      start([])
    }
  })
}

test "a wired twig that's stripped is a bare twig, and keeps its wire" {
  with_server(() => {
    scene = scene_with((seen, limb) => {
      limb.sites("awake") == [:tip, :lower]
        and limb.strays == 0
        and seen.branches(limb.id).is_empty()
    })

    Scene { bob, tree, p, .. } = scene
    expect scene.act(wire(p, 1)).status() == 200
    before = scene.limb()
    expect before.strays == 0 and before.wire is not none
    expect changes(scene.strip()) == ["{p} bud_slept tip", "{p} bud_slept lower"]
    expect last_events(bob, tree, p, 2) == "bud_slept tip by ann, bud_slept lower by ann"
    expect scene.limb() == ShownLimb { ..before, buds: scene.limb().buds, strays: 1 }
    expect refusal(scene.strip()) == "409 no_leaves"
  })
}

test "a strip that's refused changes nothing" {
  with_server(() => {
    scene = scene_with(has_stray_tuft)
    Scene { bob, tree, p, .. } = scene
    twig = scene.look().branches(p)[0].id
    expect scene.act(cut(twig)).status() == 200
    (before, kept, eve) = (everything(bob, tree), version(bob, tree), sign_up("eve"))
    for limb in [p, 1] {
      expect refusal(send_alone(bob, tree, strip(limb))) == "403 not_caretaker"
      expect refusal(send_alone(eve, tree, strip(limb))) == "404 not_found"
    }

    expect refusal(scene.act(strip(1))) == "409 is_trunk"
    expect refusal(scene.act(strip(twig))) == "404 not_found"
    expect everything(bob, tree) == before and version(bob, tree) == kept
  })
}

test "the trunk can't be stripped when it has leaves either" {
  with_server(() => {
    scene = scene_with((seen, limb) => seen.age == 12 and limb.id == 2)
    expect scene.act(cut(2)).status() == 200
    days_pass(1)
    before = everything(scene.bob, scene.tree)
    expect not scene.look().limbs[0].sites("awake").is_empty()
    expect refusal(scene.act(strip(1))) == "409 is_trunk"
      and everything(scene.bob, scene.tree) == before
  })
}

test "a stripped bud on old wood sleeps until a cut wakes it" {
  with_server(() => {
    scene = scene_with((seen, limb) => {
      has_stray_tuft(seen, limb) and seen.season == "spring" and seen.age - limb.born > 4
    })

    branches = scene.look().branches(scene.p).map(limb => limb.id)
    expect scene.strip().status() == 200
    days_pass(1)
    expect scene.limb().sites("dormant").has(:upper)
    expect scene.look().branches(scene.p).map(limb => limb.id) == branches

    expect scene.act(cut(branches[0])).status() == 200
    expect refusal(scene.strip()) == "409 no_leaves" and scene.limb().sites("stirring").has(:upper)
    days_pass(1)
    expect scene.look().season == "autumn" and scene.limb().sites("awake").has(:upper)
  })
}

test "a strip spares a pinched bud, so a cut can't wake it early" {
  with_server(() => {
    scene = scene_with((seen, limb) => {
      limb.sites("awake") == [:upper, :lower]
        and seen.season != "winter"
        and not seen.branches(limb.id).is_empty()
    })

    resting = ShownBud { site: :upper, state: "pinched", rests_until: scene.look().age + 8 }
    expect scene.act(pinch(scene.p, :upper)).status() == 200
    expect changes(scene.strip()) == ["{scene.p} bud_slept lower"]
    expect refusal(scene.strip()) == "409 no_leaves"
    expect scene.act(cut(scene.look().branches(scene.p)[0].id)).status() == 200
    days_pass(1)
    expect scene.limb().buds.has(resting)
  })
}

test "a plan strips and cuts a limb as its trial did" {
  with_server(() => {
    scene = scene_with(has_stray_tuft)
    Scene { ann, bob, tree, p } = scene
    (before, steps) = (everything(bob, tree), [strip(p), cut(p)])
    tried = try_steps(bob, tree, steps)
    (kept, eve) = (tried.text_at("version"), sign_up("eve"))
    for reply in [
      try_steps(eve, tree, steps),
      try_steps(eve, tree, steps, "/picture"),
      send_plan(eve, tree, steps, kept),
    ] {
      expect refusal(reply) == "404 not_found"
    }

    expect refusal(send_plan(bob, tree, steps, kept)) == "403 not_caretaker"
    expect everything(bob, tree) == before

    done = send_plan(ann, tree, steps, kept)
    for field in ["results", "tree"] { expect done.json_at(field) == tried.json_at(field) }
    expect last_events(bob, tree, p, 2) == "bud_slept upper by ann, cut by ann"
  })
}

test "a trial can't strip a limb twice, and a single strip makes its version stale" {
  with_server(() => {
    scene = scene_with(has_stray_tuft)
    Scene { ann, tree, p, .. } = scene
    expect refusal(try_steps(ann, tree, [strip(p), strip(p)])) == "409 no_leaves at 2"
    expect ann.post("{tree}/trial", `{"steps":[{"do":"strip"}]}`).status() == 400

    tried = try_steps(ann, tree, [strip(p)])
    expect scene.strip().body == tried.json_at("results.0")
    expect refusal(send_plan(ann, tree, [strip(p)], tried.text_at("version"))) == "409 tree_changed"
  })
}

test "a strip is one of the season's actions, however many tufts it takes" {
  with_server(() => {
    scene = scene_with((seen, limb) => {
      has_stray_tuft(seen, limb) and seen.limbs[1..].any(other => has_two_tufts(seen, other))
    })

    seen = scene.look()
    leafy = seen.limbs[1..].first_where(limb => has_two_tufts(seen, limb)) else panic("it has one")
    Scene { ann, tree, .. } = scene
    for count in [200, 200, 200, 200, 199] {
      expect send_plan(ann, tree, wire_and_unwire(1, count), version(ann, tree)).status() == 200
    }

    expect changes(scene.act(strip(leafy.id))).size == 2
    for limb in [scene.p, 1, leafy.id] {
      expect refusal(scene.act(strip(limb))) == "409 enough_for_today"
    }
  })
}

test "when two strips and a pinch race for one tuft, just one of them gets it" {
  with_server(() => {
    scene = scene_with(has_stray_tuft)
    replies = simulate(only: [], () => tasks.map_index(3, i => {
      if i < 2 { scene.strip() } else { scene.act(pinch(scene.p, :upper)) }
    }))

    expect replies.map(reply => reply.status()).sorted() == [200, 409, 409]
    kind = if replies[2].status() == 200 { "pinched" } else { "bud_slept" }
    Scene { bob, tree, p, .. } = scene
    expect last_events(bob, tree, p) == "{kind} upper by ann"
    expect last_events(bob, tree, p, 2).count("ann") == 1
  })
}
