import tasks
import time
import server/scenarios { Reply, TestClient, checkpoint, kill, move_clock, start, wait }
import ./playing { everything, last_events, limb_in_leaf, look, refusal, send_alone, version }
import ./scenes {
  ann_and_bob, days_pass, found_club, member_path, new_member, new_tree, sign_up, with_server,
}
import /test/api

with scenarios

// Each limb's id, and its parent's.
fn links(client: TestClient, tree: Str) -> List<(Int, Int?)> {
  look(client, tree).limbs.map(limb => (limb.id, limb.parent))
}

test "a cut removes a whole branch for good, and its history remains" {
  with_server(() => {
    (ann, bob, tree) = ann_and_bob()
    before = links(ann, tree)
    var branch = Set.of([3])
    for (id, parent) in before {
      if parent is some(below) and branch.has(below) { branch.add(id) }
    }

    expect branch.size > 1

    expect ann.post("{tree}/limbs/3/cut", "").text_at("changes.0.event.kind") == "cut"
    kill()
    start([])
    expect links(bob, tree) == before.filter(((id, _)) => not branch.has(id))
    days_pass(5)
    expect links(bob, tree).all(((id, _)) => not branch.has(id))
    for id in branch {
      expect last_events(bob, tree, id) == if id == 3 { "cut by ann" } else { "fell_with by ann" }
    }

    expect bob.post("{tree}/limbs/3/cut", "").status() == 404
    expect bob.post("{tree}/limbs/1/cut", "").text_at("error") == "is_trunk"
  })
}

test "a wire that one caretaker puts on can be left for the next" {
  with_server(() => {
    (ann, bob, tree) = ann_and_bob()
    trunk = "{tree}/limbs/1"
    angle = ann.get(tree).int_at("limbs.0.angle")
    lean = ann.get(tree).int_at("lean.now")
    expect bob.post("{trunk}/wire", `{"bend":20}`).text_at("error") == "not_caretaker"
    expect ann.post("{trunk}/wire", `{"bend":0}`).status() == 400
    expect ann.post("{trunk}/wire", `{"bend":90}`).text_at("error") == "bend_too_sharp"
    expect ann.post("{trunk}/wire", `{"bend":20}`).status() == 200
    expect ann.post("{trunk}/wire", `{"bend":20}`).text_at("error") == "already_wired"
    expect ann.get(tree).int_at("limbs.0.angle") == angle + 20
    expect ann.get(tree).json_at("lean")
      == json.object().put("now", lean + 20).put("wanted", 0).finish()

    days_pass(1)
    expect ann.delete("{trunk}/wire").text_at("changes.0.event.kind") == "sprang_back"
    expect ann.get(tree).int_at("limbs.0.angle") == angle
    expect ann.delete("{trunk}/wire").text_at("error") == "not_wired"
    expect ann.post("{trunk}/wire", `{"bend":-15}`).status() == 200

    days_pass(3)
    expect ann.delete("{trunk}/wire").text_at("error") == "not_caretaker"
    expect bob.delete("{trunk}/wire").status() == 200
    expect last_events(ann, tree, 1) == "kept_bend -15 by bob"
    expect ann.get(tree).int_at("limbs.0.angle") == angle - 15
  })
}

test "a bud can be pinched once" {
  with_server(() => {
    (ann, _, tree) = ann_and_bob()
    twig = limb_in_leaf(ann, tree)
    expect send_alone(ann, tree, api.pinch(twig)).status() == 200
    expect last_events(ann, tree, twig) == "pinched tip by ann"
    expect ann.get(tree).contains(`"rests_until":20`)
    expect refusal(send_alone(ann, tree, api.pinch(twig))) == "409 bud_not_awake"
  })
}

test "pinching a tip wakes the buds beside it, and each of those can be pinched by name" {
  with_server(() => {
    (ann, bob, tree) = ann_and_bob()
    path = "{tree}/limbs/{limb_in_leaf(ann, tree)}/pinch"
    expect ann.post(path, `{"site":"tip"}`).status() == 200
    days_pass(1)
    site = each("upper", "lower")
    bud = json.object().put("site", site).finish()
    expect sign_up("cy").post(path, bud).status() == 404 and bob.post(path, bud).status() == 403
    reply = ann.post(path, bud)
    expect reply.int_at("changes.size") == 1 and reply.text_at("changes.0.event.site") == site
  })
}

test "a cut, a strip or an unwiring with a body is refused, and changes nothing" {
  with_server(() => {
    (ann, _, tree) = ann_and_bob()
    twig = limb_in_leaf(ann, tree)
    expect ann.post("{tree}/limbs/1/wire", `{"bend":10}`).status() == 200
    before = (everything(ann, tree), version(ann, tree))
    for reply in [
      ann.post("{tree}/limbs/2/cut", `{"site": "upper"}`),
      ann.post("{tree}/limbs/{twig}/strip", `{"site": "upper"}`),
      ann.call("DELETE", "{tree}/limbs/1/wire", `{"bend": 5}`),
    ] {
      expect refusal(reply) == "400 unknown_name"
    }

    for body in ["junk", "[]"] { expect ann.post("{tree}/limbs/2/cut", body).status() == 400 }
    expect (everything(ann, tree), version(ann, tree)) == before
  })
}

test "a cut's body is checked before whose turn it is, and may be empty or an empty object" {
  with_server(() => {
    (ann, bob, tree) = ann_and_bob()
    cut = "{tree}/limbs/2/cut"
    expect bob.post(cut, `{"site": "upper"}`).status() == 400
    expect bob.post(cut, "").text_at("error") == "not_caretaker"

    reply = match each(0..3) {
      0 => ann.post(cut, "")
      1 => ann.post(cut, `{}`)
      else => ann.with_header("content-type", "application/json").call_with_bytes("POST", cut, [])
    }

    expect reply.status() == 200
  })
}

test "when both members cut at the moment of handover, only that year's caretaker can" {
  with_server(() => {
    (ann, bob, tree) = ann_and_bob()
    days_pass(3)
    spring = time.parse(ann.get(tree).text_at("next_season_at")) else panic("it's a time")
    move_clock(spring - Moment.from_ms(checkpoint().at) + each(-1s, 0s, 1s))
    clients = [ann, bob, ann, bob]
    statuses = simulate(only: [], () => tasks.map_index(4, i => {
      clients[i].post("{tree}/limbs/2/cut", "").status()
    }))

    // Whoever was told to try again does.
    wait(5s)
    retry = bob.post("{tree}/limbs/2/cut", "").status()
    expect (statuses + [retry]).count(status => status == 200) == 1
    page = bob.get("{tree}/limbs/2/history")
    cut = "entries.{page.int_at("entries.size") - 1}"
    expect [(15, "ann"), (16, "bob")].has((page.int_at("{cut}.age"), page.text_at("{cut}.by.name")))
  })
}

fn wire_with_key(client: TestClient, tree: Str, limb: Int) -> Reply {
  client.with_header("idempotency-key", "key-{limb}").post("{tree}/limbs/{limb}/wire", `{"bend":5}`)
}

test "whatever fails, an acknowledged action is kept, and a retry isn't recorded twice" {
  with_server(() => {
    (ann, _, tree) = ann_and_bob()
    replies = simulate(() => tasks.map_index(2, i => wire_with_key(ann, tree, i + 1)))
    for i, reply in replies {
      if reply.end is :status(200) { expect ann.get(tree).int_at("limbs.{i}.wire.bend") == 5 }
    }

    for limb in 1..=2 {
      expect wire_with_key(ann, tree, limb).status() == 200
      expect ann.get("{tree}/limbs/{limb}/history").body.count(`"wired"`) == 1
    }
  })
}

test "a caretaker who has been removed can't touch the tree, even through a club of their own" {
  with_server(() => {
    ann = sign_up("ann")
    club = found_club(ann)
    bob = new_member(ann, club, "bob")
    tree = [new_tree(ann, club), new_tree(ann, club)][1]
    expect bob.post("{tree}/limbs/2/wire", `{"bend":5}`).status() == 200
    expect ann.delete(member_path(ann, club, 1)).status() == 204

    before = ann.get(tree).body
    for path in [tree, tree.replace(club, found_club(bob, "Fern"))] {
      replies = [
        bob.post("{path}/limbs/2/cut", ""),
        bob.post("{path}/limbs/{limb_in_leaf(ann, tree)}/pinch", `{"site":"tip"}`),
        bob.post("{path}/limbs/1/wire", `{"bend":5}`),
        bob.delete("{path}/limbs/2/wire"),
        bob.post("{path}/limbs/{limb_in_leaf(ann, tree)}/strip", ""),
      ]

      expect replies.all(reply => reply.status() == 404)
    }

    expect ann.get(tree).body == before
  })
}

test "the tufts on a level limb don't shade each other" {
  with_server(() => {
    (ann, _, tree) = ann_and_bob()
    (lean, turn) = each((60, 30), (-60, -30), (30, 60))
    for i, angle in [lean, turn] {
      bend = json.object().put("bend", angle - ann.get(tree).int_at("limbs.{i}.angle")).finish()
      expect ann.post("{tree}/limbs/{i + 1}/wire", bend).status() == 200
    }

    for branch in look(ann, tree).branches(2) {
      expect ann.post("{tree}/limbs/{branch.id}/cut", "").status() == 200
    }

    days_pass(1)
    seen = ann.get(tree)
    if lean == 60 {
      expect seen.json_at("limbs.1.start") == "[35,20]" and seen.json_at("limbs.1.end") == "[75,20]"
    }

    expect look(ann, tree).limbs[1].sites("awake") == Site.all
    for i in 0..3 { expect seen.int_at("limbs.1.buds.{i}.light") == 100 }
  })
}
