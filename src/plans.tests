import tasks
import server/scenarios { kill, main_host, send_sigterm, start }
import ./playing {
  everything, expect_numbered, last_events, limb_in_leaf, refusal, send_alone, send_plan, step_for,
  try_steps, version,
}
import ./scenes {
  ann_and_bob, club_of, days_pass, found_club, member_path, new_member, new_tree, sign_up,
  with_server,
}
import /test/api { cut, pinch, strip, unwire, wire, wire_and_unwire }

with scenarios

test "any member's trial gives the single actions' replies, and changes nothing" {
  with_server(() => {
    (ann, bob, tree) = ann_and_bob()
    twig = limb_in_leaf(ann, tree)
    steps = [pinch(twig), wire(1, 20), cut(5), unwire(1), wire(1, -10)]
    before = everything(ann, tree)
    tried = try_steps(bob, tree, steps)
    expect tried.status() == 200 and tried.int_at("results.size") == 5
    expect everything(ann, tree) == before and try_steps(ann, tree, steps).body == tried.body

    for i, step in steps {
      expect send_alone(ann, tree, step).body == tried.json_at("results.{i}")
    }

    expect ann.get(tree).body == tried.json_at("tree")
  })
}

test "a trial's picture is the one that its steps would leave, with or without numbers" {
  with_server(() => {
    (ann, bob, tree) = ann_and_bob()
    steps = [strip(limb_in_leaf(ann, tree)), wire(1, 20), cut(5)]
    before = everything(ann, tree)
    plain = try_steps(bob, tree, steps, "/picture")
    numbered = try_steps(bob, tree, steps, "/picture?numbers=true")
    expect plain.header("content-type") == "image/svg+xml; charset=utf-8"
    expect_numbered(numbered, try_steps(bob, tree, steps).json_at("tree"))
    expect numbered.body.contains(">4</text>") and not numbered.body.contains(">5</text>")
    expect everything(ann, tree) == before

    for step in steps { expect send_alone(ann, tree, step).status() == 200 }
    expect ann.get("{tree}/picture").body == plain.body
    expect ann.get("{tree}/picture?numbers=true").body == numbered.body
  })
}

test "a trial works when the disk is full" {
  with_server(() => {
    (_, bob, tree) = ann_and_bob()
    main_host().edit_disk(disk => disk.free_bytes = 0)
    expect try_steps(bob, tree, [cut(2)]).status() == 200
  })
}

test "the first step that can't be done gets its single action's refusal" {
  with_server(() => {
    (ann, _, tree) = ann_and_bob()
    good = [wire(2, 10), cut(5)]
    bad = [
      cut(5),
      cut(0),
      cut(1),
      pinch(1),
      wire(2, 10),
      wire(1, 90),
      unwire(1),
      strip(5),
      strip(1),
      strip(2),
    ]
    suffix = each("", "/picture")
    replies = bad.map(step => try_steps(ann, tree, good + [step, cut(1)], suffix))
    for step in good { expect send_alone(ann, tree, step).status() == 200 }
    for i, step in bad {
      usual = send_alone(ann, tree, step)
      expect refusal(replies[i]) == "{refusal(usual)} at 3"
      expect replies[i].text_at("message") == usual.text_at("message")
    }
  })
}

test "a cut and a strip of the trunk have one code, and each has its own message" {
  with_server(() => {
    (ann, _, tree) = ann_and_bob()
    for (step, verb) in [(cut(1), "cut"), (strip(1), "stripped")] {
      (alone, tried) = (send_alone(ann, tree, step), try_steps(ann, tree, [step]))
      expect refusal(alone) == "409 is_trunk" and refusal(tried) == "409 is_trunk at 1"
      for reply in [alone, tried] {
        expect reply.text_at("message") == "The trunk can't be {verb}."
      }
    }
  })
}

// Lists of steps that are empty, too long or malformed, and so have to be written as text.
fn bad_lists() -> List<Text> {
  [
    "[]",
    json.encode(List.filled(201, cut(2))),
    "null",
    `[{"do":"water","limb":1}]`,
    `[{"limb":2}]`,
    `[{"do":"cut"}]`,
    `[{"do":"cut","limb":2,"bend":10}]`,
    `[{"do":"wire","limb":1}]`,
    `[{"do":"cut","limb":1},{"do":"wire","limb":1,"bend":0}]`,
    `[{"do":"wire","limb":1,"bend":91}]`,
    `[{"do":"pinch","limb":1,"site":"root"}]`,
    `[{"do":"strip"}]`,
    `[{"do":"strip","limb":2,"site":"tip"}]`,
  ]
}

test "a trial or a plan takes 1 to 200 well-formed steps, and a plan needs a version" {
  with_server(() => {
    (ann, _, tree) = ann_and_bob()
    (route, rest) = each(
      ("trial", Text()),
      ("trial/picture", Text()),
      ("plan", ",\"version\":\"{version(ann, tree)}\""),
    )
    for list in bad_lists() {
      expect ann.post("{tree}/{route}", "\{\"steps\":{list}{rest}\}").status() == 400
    }

    good = `[{"do":"cut","limb":2}]`
    expect ann.post("{tree}/{route}", "\{{rest.trim_prefix(",")}\}").status() == 400
    expect ann.post("{tree}/plan", "\{\"steps\":{good}\}").status() == 400
    expect ann.post("{tree}/{route}", "\{\"steps\":{good}{rest}\}").status() == 200
  })
}

test "a version changes with the tree, never comes back, and outlasts a restart" {
  with_server(() => {
    (ann, bob, tree) = ann_and_bob()
    club = club_of(tree)
    var seen = Set.of([version(ann, tree)])
    for step in [wire(1, 10), unwire(1), cut(5), pinch(limb_in_leaf(ann, tree))] {
      expect send_alone(ann, tree, step).status() == 200 and seen.add(version(ann, tree))
    }

    for size in [300, 220] {
      shape = json.object().put("style", "broom").put("size", size).finish()
      expect ann.put("{tree}/shape", shape).status() == 200 and seen.add(version(ann, tree))
      expect ann.put("{tree}/shape", shape).status() == 200 and seen.has(version(ann, tree))
    }

    days_pass(1)
    expect seen.add(version(ann, tree))

    // Nothing that happens to the club matters, until the caretaker leaves it.
    last = version(ann, tree)
    cy = new_member(ann, club, "cy")
    expect cy.delete(member_path(ann, club, 2)).status() == 204
    kill()
    start([])
    expect version(bob, tree) == last
    expect ann.delete(member_path(ann, club, 0)).status() == 204 and seen.add(version(bob, tree))
  })
}

// A full disk keeps the season from turning.
test "an overdue season gets the usual 503, before any other refusal" {
  with_server(() => {
    (_, bob, tree) = ann_and_bob()
    main_host().edit_disk(disk => disk.free_bytes = 0)
    days_pass(1)
    late = each(
      try_steps(bob, tree, [cut(1)]),
      try_steps(bob, tree, [cut(1)], "/picture"),
      send_plan(bob, tree, [cut(1)], "stale"),
    )

    usual = send_alone(bob, tree, cut(1))
    expect late.status() == 503 and late.body == usual.body and late.header("retry-after") == "1"
  })
}

test "what Bob has tried, Ann can carry out after a restart, and Eve gets 404" {
  with_server(() => {
    (ann, bob, tree) = ann_and_bob()
    steps = [cut(5), pinch(limb_in_leaf(ann, tree)), wire(1, 20)]
    before = everything(ann, tree)
    (tried, drawn) = (try_steps(bob, tree, steps), try_steps(bob, tree, steps, "/picture"))
    expect tried.int_at("results.size") == 3 and try_steps(bob, tree, steps).body == tried.body
    kept = tried.text_at("version")
    expect refusal(send_plan(bob, tree, steps, each(kept, "stale"))) == "403 not_caretaker"

    eve = sign_up("eve")
    for reply in [
      try_steps(eve, tree, steps),
      try_steps(eve, tree, steps, "/picture"),
      send_plan(eve, tree, steps, kept),
    ] {
      expect reply.status() == 404 and reply.body == eve.get(tree).body
    }

    expect everything(ann, tree) == before

    kill()
    start([])
    done = send_plan(ann, tree, steps, kept)
    expect done.status() == 200 and done.json_at("results") == tried.json_at("results")
    expect done.json_at("tree") == tried.json_at("tree")
      and ann.get(tree).body == tried.json_at("tree")
    expect ann.get("{tree}/picture").body == drawn.body
  })
}

test "a step on a limb that an earlier one cut refuses them all, and the other order is recorded" {
  with_server(() => {
    (ann, _, tree) = ann_and_bob()
    twig = limb_in_leaf(ann, tree)
    parent = ann.get(tree).int_at("limbs.{twig - 1}.parent")
    (kept, before, steps) = (version(ann, tree), everything(ann, tree), [cut(parent), cut(twig)])
    for reply in [
      try_steps(ann, tree, steps),
      try_steps(ann, tree, steps, "/picture"),
      send_plan(ann, tree, steps, kept),
    ] {
      expect refusal(reply) == "404 not_found at 2"
    }

    expect everything(ann, tree) == before
    expect send_plan(ann, tree, [pinch(twig), cut(twig), cut(parent)], kept).status() == 200
    expect last_events(ann, tree, twig, 2) == "pinched tip by ann, cut by ann"
    expect last_events(ann, tree, parent, 2) == "lost_branch by ann, cut by ann"
    expect not ann.get("{tree}/limbs/{twig}/history").contains("fell_with")
  })
}

test "a wire that a later step undoes is in the history" {
  with_server(() => {
    (ann, _, tree) = ann_and_bob()
    angle = ann.get(tree).int_at("limbs.0.angle")
    done = send_plan(ann, tree, [wire(1, 20), unwire(1), wire(1, 10)], version(ann, tree))
    expect done.status() == 200 and ann.get(tree).int_at("limbs.0.angle") == angle + 10
    expect refusal(try_steps(ann, tree, [wire(1, 10)])) == "409 already_wired at 1"

    // The next change isn't taken for those steps again.
    expect send_alone(ann, tree, unwire(1)).status() == 200
    expect last_events(ann, tree, 1, 5)
      == "branched by itself, wired 20 by ann, sprang_back 20 by ann, "
        + "wired 10 by ann, sprang_back 10 by ann"
  })
}

test "a plan can keep a bend that has set, and wire the limb further" {
  with_server(() => {
    (ann, _, tree) = ann_and_bob()
    angle = ann.get(tree).int_at("limbs.0.angle")
    expect send_alone(ann, tree, wire(1, 20)).status() == 200
    expect ann.get(tree).int_at("limbs.0.wire.sets_at") == 15
    days_pass(3)
    done = send_plan(ann, tree, [unwire(1), wire(1, 15)], version(ann, tree))
    expect last_events(ann, tree, 1, 2) == "kept_bend 20 by ann, wired 15 by ann"
    at_20 = done.json_at("results.0.score")
    expect done.json_at("results.0.year_score") == at_20
    expect done.json_at("results.1.year_score") == at_20
      and done.json_at("results.1.score") != at_20
    expect ann.get(tree).int_at("limbs.0.angle") == angle + 35
  })
}

test "a plan does nothing once the tree has changed, or with another tree's version" {
  with_server(() => {
    (ann, _, tree) = ann_and_bob()
    var kept = version(ann, tree)
    match each(0..4) {
      0 => days_pass(1)
      1 => {
        expect ann.put("{tree}/shape", `{"style":"broom","size":300}`).status() == 200
      }
      2 => for step in [wire(1, 10), unwire(1)] {
        expect send_alone(ann, tree, step).status() == 200
      }
      else => kept = version(ann, new_tree(ann, club_of(tree)))
    }

    before = everything(ann, tree)
    for step in [cut(2), cut(1)] {
      expect refusal(send_plan(ann, tree, [step], kept)) == "409 tree_changed"
    }

    expect everything(ann, tree) == before
  })
}

test "a refused action, a trial or work on another tree leaves a version good" {
  with_server(() => {
    (ann, bob, tree) = ann_and_bob()
    kept = version(ann, tree)
    expect send_alone(ann, tree, cut(1)).status() == 409
      and send_alone(bob, tree, cut(2)).status() == 403
    expect try_steps(bob, tree, [cut(2)]).status() == 200
    expect send_alone(bob, new_tree(ann, club_of(tree)), cut(2)).status() == 200
    expect send_plan(ann, tree, [cut(2)], kept).status() == 200
  })
}

test "a hundred pairs of wiring and unwiring add 200 entries, in order" {
  with_server(() => {
    (ann, _, tree) = ann_and_bob()
    history = "{tree}/limbs/1/history?limit=500"
    before = ann.get(history).int_at("entries.size")
    expect send_plan(ann, tree, wire_and_unwire(1, 200), version(ann, tree)).int_at("results.size")
      == 200
    expect ann.get(history).int_at("entries.size") == before + 200
    expect last_events(ann, tree, 1, 200)
      == List.filled(100, "wired 10 by ann, sprang_back 10 by ann").join(", ")
  })
}

test "each step of a plan is one of the season's actions, and a trial uses none" {
  with_server(() => {
    (ann, _, tree) = ann_and_bob()
    for count in [200, 200, 200, 200, 198] {
      expect send_plan(ann, tree, wire_and_unwire(1, count), version(ann, tree)).status() == 200
    }

    (kept, steps) = (version(ann, tree), [wire(1, 10), cut(5), cut(4)])
    expect refusal(try_steps(ann, tree, steps)) == "409 enough_for_today at 3"
    expect refusal(send_plan(ann, tree, steps, kept)) == "409 enough_for_today at 3"
    for _ in 0..5 { expect try_steps(ann, tree, steps[..2]).status() == 200 }
    expect send_plan(ann, tree, steps[..2], kept).status() == 200
    expect refusal(send_alone(ann, tree, steps[2])) == "409 enough_for_today"
  })
}

test "a plan that's sent again with its key gets the same reply, and is done once" {
  with_server(() => {
    (ann, _, tree) = ann_and_bob()
    (keyed, kept) = (ann.with_header("idempotency-key", "plan-1"), version(ann, tree))
    steps = [wire(1, 10), unwire(1)]
    first = send_plan(keyed, tree, steps, kept)
    expect first.status() == 200 and send_plan(keyed, tree, steps, kept).body == first.body
    expect refusal(send_plan(ann, tree, steps, kept)) == "409 tree_changed"
    expect last_events(ann, tree, 1, 3)
      == "branched by itself, wired 10 by ann, sprang_back 10 by ann"
  })
}

test "whatever fails, a plan is done whole or not at all, and a retry does it once" {
  with_server(() => {
    (ann, _, tree) = ann_and_bob()
    steps = [wire(1, 20), cut(5), unwire(1), wire(1, 10)]
    (before, tried) = (everything(ann, tree), try_steps(ann, tree, steps))
    (keyed, kept) = (ann.with_header("idempotency-key", "plan-1"), tried.text_at("version"))
    reply = simulate(() => send_plan(keyed, tree, steps, kept))
    survived = everything(ann, tree)

    expect send_plan(keyed, tree, steps, kept).json_at("tree") == tried.json_at("tree")
    expect last_events(ann, tree, 1, 4)
      == "branched by itself, wired 20 by ann, sprang_back 20 by ann, wired 10 by ann"
    expect survived == everything(ann, tree)
      or (survived == before and reply.end is not :status(200))
  })
}

test "of two plans at once, one is done, and an onlooker never sees half of either" {
  with_server(() => {
    (ann, bob, tree) = ann_and_bob()
    rivals = [[wire(1, 20), cut(5)], [cut(4), wire(2, 10)]]
    tried = rivals.map(steps => try_steps(bob, tree, steps).json_at("tree"))
    (before, kept) = (bob.get(tree).body, version(ann, tree))
    replies = simulate(only: [], () => tasks.map_index(3, i => {
      if i < 2 { send_plan(ann, tree, rivals[i], kept) } else { bob.get(tree) }
    }))

    winner = if replies[0].status() == 200 { 0 } else { 1 }
    expect refusal(replies[1 - winner]) == "409 tree_changed"
    expect replies[winner].json_at("tree") == tried[winner] and bob.get(tree).body == tried[winner]
    expect replies[2].body == before or replies[2].body == tried[winner]
  })
}

// Limbs are chosen among a few, old and young, so that steps often meet on one.
type Choice = Int where 0 <= it < 6
type Drawn = List<(Choice, bonsai.Action)> where it.size <= 12
type Days = Int where 0 <= it <= 7

// This goes on from the same disk twice, once with single actions and once with a plan.
test "a plan leaves the tree and its histories as its steps do one at a time" (
  drawn: Drawn,
  days: Days,
) {
  with_server(() => {
    ann = sign_up("ann")
    tree = new_tree(ann, found_club(ann))

    // These two wires may be new, set or bitten in by the time of the plan.
    for step in [wire(1, 20), wire(3, -20)] { expect send_alone(ann, tree, step).status() == 200 }
    if days > 0 { days_pass(days) }
    twig = limb_in_leaf(ann, tree)
    limbs = [1, 3, 4, 5, twig - 1, twig]
    steps = [unwire(3)] + drawn.map(((choice, action)) => step_for(limbs[choice], action))
    kept = version(ann, tree)
    send_sigterm()
    files = main_host().edit_disk(disk => copy disk.files)

    start([])
    singles = steps.map(step => send_alone(ann, tree, step))
    one_at_a_time = everything(ann, tree)
    send_sigterm()
    main_host().edit_disk(disk => disk.files = files)
    start([])

    if singles.find_where(reply => reply.status() != 200) is some(at) {
      expect refusal(send_plan(ann, tree, steps, kept)) == "{refusal(singles[at])} at {at + 1}"
    }

    good = List.filled_by(steps.size, i => i).filter(i => singles[i].status() == 200)
    tried = try_steps(ann, tree, good.map(i => steps[i]))
    done = send_plan(ann, tree, good.map(i => steps[i]), kept)
    expect everything(ann, tree) == one_at_a_time
    for reply in [tried, done] {
      expect reply.json_at("results") == "[{good.map(i => singles[i].body).join(",")}]"
      expect reply.json_at("tree") == one_at_a_time[0]
    }
  })
}
