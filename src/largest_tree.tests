// Tries each kind of request on a tree that has filled its pot.
import server/scenarios { TestClient, becomes_true, day, kill, start, wait }
import ./playing { look, send_alone, send_plan, try_steps }
import ./scenes { found_club, log_in, new_tree, sign_up, with_server }
import /test/api { cut, strip, wire_and_unwire }

with scenarios

// Runs a scene with Ann, and the path of her tree of 400 limbs. It grows by catching up on an
// outage.
fn with_largest_tree(scene: fn(TestClient, Text)) {
  with_server(() => {
    var ann = sign_up("ann")
    tree = new_tree(ann, found_club(ann))
    kill()
    wait(day * 80 + 1h)
    start([])
    ann = log_in("ann")  // Her session has expired.
    expect becomes_true(1m, () => ann.get("{tree}/years").int_at("years.size") == 20)
    expect ann.get(tree).int_at("limbs.size") == 400
    scene(ann, tree)
  })
}

// The trunk's only child is limb 2, so 399 limbs go, and the trunk records its loss.
fn expect_cut_back(ann: TestClient, tree: Str) {
  expect send_alone(ann, tree, cut(2)).int_at("changes.size") == 400
  expect ann.get(tree).int_at("limbs.size") == 1
}

test "the largest tree can be seen, scored and cut back" {
  set_time_limit(120s)
  with_largest_tree((ann, tree) => {
    expect ann.get("{tree}/picture").status() == 200
    expect_cut_back(ann, tree)
  })
}

test "the longest plan can be tried on the largest tree, and its large reply is kept for a retry" {
  set_time_limit(120s)
  with_largest_tree((ann, tree) => {
    steps = wire_and_unwire(2, 200)
    tried = try_steps(ann, tree, steps)
    expect try_steps(ann, tree, steps, "/picture?numbers=true").body.count("<text") == 400

    keyed = ann.with_header("idempotency-key", "longest")
    for _ in 0..2 {
      done = send_plan(keyed, tree, steps, tried.text_at("version"))
      expect done.json_at("results") == tried.json_at("results")
    }
  })
}

test "one plan can strip every leaf from the largest tree, which can still be cut back" {
  set_time_limit(120s)
  with_largest_tree((ann, tree) => {
    strips = look(ann, tree).limbs_in_leaf().map(id => strip(id))
    stripped = send_plan(ann, tree, strips, try_steps(ann, tree, strips).text_at("version"))
    expect stripped.int_at("results.size") == strips.size and not stripped.contains(`"awake"`)
    expect stripped.int_at("tree.score.fill") == 0 and ann.get("{tree}/picture").status() == 200
    expect_cut_back(ann, tree)
  })
}
