import server/scenarios { becomes_true, checkpoint, main_host }
import ./playing { expect_numbered, look, refusal }
import ./scenes {
  ann_and_bob, club_of, days_pass, found_club, member_path, new_member, new_tree, sign_up,
  with_server,
}

with scenarios

test "the judge plants a sapling, which every member can see" {
  with_server(() => {
    ann = sign_up("ann")
    club = found_club(ann)
    bob = new_member(ann, club, "bob")
    yew = `{"name":"Yew","shape":{"style":"cascade","size":300}}`
    expect bob.post("{club}/trees", yew).text_at("error") == "not_judge"
    expect ann.post("{club}/trees", yew.replace("300", "451")).status() == 400

    tree = new_tree(ann, club)
    seen = bob.get(tree)
    expect seen.int_at("year") == 4 and seen.text_at("season") == "spring"
    expect seen.int_at("limbs.size") > 5 and seen.json_at("limbs.0.start") == "[0,0]"
    expect seen.int_at("limbs.1.parent") == seen.int_at("limbs.0.id")
    expect seen.int_at("energy.in_wood") + seen.int_at("energy.reserve")
      == seen.int_at("energy.gathered")
    expect bob.get("{club}/trees").json_at("trees.0.score") == seen.json_at("score")
    expect bob.get("{tree}/picture").header("content-type") == "image/svg+xml; charset=utf-8"
    expect sign_up("cy").get(tree).status() == 404 and bob.get("{club}/trees/0").status() == 404
  })
}

test "a tree shows which limbs cost it neatness" {
  with_server(() => {
    ann = sign_up("ann")
    tree = new_tree(ann, found_club(ann))
    seen = ann.get(tree)
    limbs = look(ann, tree).limbs

    // A sapling that nobody has cut has no bare twigs, so each stray is a tuft.
    tufts = limbs.map(limb => limb.sites("awake").size)
    expect every i, limb in limbs { limb.strays <= tufts[i] }
    inside = tufts.sum() - limbs.sum(limb => limb.strays)
    expect 0 < inside < tufts.sum() and seen.int_at("score.neatness") == 100 * inside / tufts.sum()

    expect ann.post("{tree}/limbs/2/cut", "").status() == 200
    expect ann.get(tree).int_at("limbs.0.strays") == 1
  })
}

test "a picture numbers each standing limb, if it's asked to" {
  with_server(() => {
    ann = sign_up("ann")
    tree = new_tree(ann, found_club(ann))
    expect ann.post("{tree}/limbs/5/cut", "").status() == 200
    numbered = ann.get("{tree}/picture?numbers=true")
    expect numbered.body.contains(`fill="red"`) and numbered.body.contains(`fill="black"`)
    expect_numbered(numbered, ann.get(tree).body)

    plain = ann.get("{tree}/picture").body
    expect not plain.contains("<text") and ann.get("{tree}/picture?numbers=false").body == plain
  })
}

test "new trees are shared out, and a leaver's go to the next member" {
  with_server(() => {
    ann = sign_up("ann")
    club = found_club(ann)
    (bob, _) = (new_member(ann, club, "bob"), new_member(ann, club, "cy"))
    trees = List.filled_by(4, _ => new_tree(ann, club))
    expect trees.map(tree => ann.get(tree).text_at("caretaker.name")) == ["ann", "bob", "cy", "ann"]
    expect bob.delete(member_path(bob, club, 1)).status() == 204
    expect trees.map(tree => ann.get(tree).text_at("caretaker.name")) == ["ann", "cy", "cy", "ann"]
  })
}

test "the judge can discard a tree, and the rest go when the club ends" {
  with_server(() => {
    ann = sign_up("ann")
    club = found_club(ann)
    bob = new_member(ann, club, "bob")
    (elm, _) = (new_tree(ann, club), new_tree(ann, club, "Yew"))
    days_pass(4)
    since = checkpoint()
    expect bob.delete(elm).text_at("error") == "not_judge"
    expect ann.delete(elm).status() == 204 and ann.delete(elm).status() == 404
    expect ann.get("{elm}/limbs/1/history").status() == 404
    expect bob.get("{club}/trees").text_at("trees.0.name") == "Yew"

    for member in [ann, bob] {
      expect member.delete(member_path(member, club, 0)).status() == 204
    }

    expect becomes_true(10s, () => {
      since.log_lines().count(line => line.contains("swept the records of tree")) == 2
    })
  })
}

test "a caller's role is checked before whether the member, tree or limb is there" {
  with_server(() => {
    (ann, bob, tree) = ann_and_bob()
    club = club_of(tree)
    for (client, expected) in [(bob, "403 not_judge"), (ann, "404 not_found")] {
      for reply in [
        client.delete("{club}/members/nobody"),
        client.delete("{club}/trees/nothing"),
        client.put("{club}/trees/nothing/shape", `{"style":"broom","size":300}`),
      ] {
        expect refusal(reply) == expected
      }
    }

    expect refusal(bob.post("{tree}/limbs/999/cut", "")) == "403 not_caretaker"
  })
}

test "a club's or a tree's name has 1 to 80 characters" {
  with_server(() => {
    (ann, longest) = (sign_up("ann"), "木".repeat(80))
    club = found_club(ann, longest)
    for path in [club, new_tree(ann, club, longest)] {
      expect ann.get(path).text_at("name") == longest
    }

    shape = Shape { style: :broom, size: 220 }
    for name in ["a".repeat(81), Text()] {
      expect ann.post("/clubs", json.object().put("name", name).finish()).status() == 400
      planting = json.object().put("name", name).put("shape", shape).finish()
      expect ann.post("{club}/trees", planting).status() == 400
    }
  })
}

// A full disk keeps the season from turning.
test "the judge can't set a shape while the season is overdue, even the one that the tree has" {
  with_server(() => {
    (ann, bob, tree) = ann_and_bob()
    (broom, cascade) = (ann.get(tree).json_at("shape"), `{"style":"cascade","size":300}`)
    room = main_host().edit_disk(disk => replace(edit disk.free_bytes, 0))
    days_pass(1)
    for reply in [ann.put("{tree}/shape", cascade), ann.put("{tree}/shape", broom)] {
      expect reply.status() == 503 and reply.header("retry-after") == "1"
    }

    expect refusal(bob.put("{tree}/shape", cascade)) == "403 not_judge"
    expect ann.get(tree).int_at("age") == 12 and ann.get(tree).json_at("shape") == broom

    main_host().edit_disk(disk => disk.free_bytes = room)
    expect becomes_true(5m, () => ann.get(tree).int_at("age") == 13)
    expect ann.put("{tree}/shape", cascade).status() == 200
  })
}
