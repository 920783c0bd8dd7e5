// Tests that find every route by themselves.
import server/access_test { Customer }
import server/request_search
import server/scenarios { TestClient, served_routes, wait }
import ./playing { limb_in_leaf, send_plan, try_steps }
import ./scenes {
  days_pass, found_club, log_in, member_path, new_member, new_tree, sign_up, with_server,
}
import /test/api { unwire, wire }

// Plants a tree, and uses each route that changes it.
fn work_on_a_tree(judge: TestClient, club: Str, name: Str) {
  tree = new_tree(judge, club, "{name}'s elm")
  steps = [wire(2, 10), unwire(2)]
  _ = try_steps(judge, tree, steps, "/picture?numbers=true")
  _ = send_plan(judge, tree, steps, try_steps(judge, tree, steps).text_at("version"))

  twig = "{tree}/limbs/{limb_in_leaf(judge, tree)}"
  _ = judge.post("{twig}/pinch", `{"site":"tip"}`)
  _ = judge.post("{tree}/limbs/2/wire", `{"bend":20}`)
  _ = judge.delete("{tree}/limbs/2/wire")
  _ = judge.post("{twig}/cut", "")
  stripped = "{tree}/limbs/{limb_in_leaf(judge, tree)}"
  _ = judge.post("{stripped}/strip", "")
  _ = judge.post("{stripped}/cut", "")
  _ = judge.get("{tree}/limbs/2/history")
  _ = judge.put("{tree}/shape", `{"style":"slanting","size":250}`)
}

fn club_of_three(name: Str) -> Customer {
  judge = sign_up(name)
  club = found_club(judge, "{name}'s club")
  (member, spare) = (new_member(judge, club, "{name}2"), new_member(judge, club, "{name}3"))
  work_on_a_tree(judge, club, name)

  // Without an example, the search makes up bodies that DELETE /me refuses, and keeps on trying.
  _ = sign_up("{name}4").delete("/me")
  Customer {
    people: [judge, member],
    leavers: [(spare, judge.new_request("DELETE", member_path(judge, club, 2), ""))],
  }
}

// A club in which every route has something to show or change.
fn established_club(name: Str) -> Customer {
  judge = sign_up(name)
  club = found_club(judge, "{name}'s club")

  // In three years, the other club's trees go right round its three members.
  old_tree = new_tree(judge, club, "{name}'s oak")
  days_pass(12)
  _ = judge.get("{old_tree}/years")

  // The access test can't tell whose turn it is with a tree that it plants. So the others inherit
  // enough trees, from two people who leave, that the next few go to the judge.
  others = [2, 3, 4, 5].map(number => new_member(judge, club, "{name}{number}"))
  (member, spare) = (others[1], others[3])
  for _ in 0..14 { _ = new_tree(judge, club, "{name}'s yew") }
  for leaver in [others[0], others[2]] { _ = leaver.delete("/me") }
  wait(10s)

  work_on_a_tree(judge, club, name)
  judges_routes = [
    "POST /clubs/:club/trees",
    "PUT /clubs/:club/trees/:tree/shape",
    "DELETE /clubs/:club/trees/:tree",
  ]
  Customer {
    people: [log_in(name), member],
    refused: judges_routes.map(route => (member, "{route}")),
    leavers: [(spare, judge.new_request("DELETE", member_path(judge, club, 2), ""))],
  }
}

test "each route keeps clubs apart, and shuts out someone who has left" with scenarios {
  set_time_limit(5m)
  access_test.run(with_server, established_club, [
    // A club's code works for whoever has it.
    :shared_input("POST /memberships", "code"),
    // Limbs are numbered within their tree, so every club has a limb 2 of its own.
    :shared_input("/clubs/:club/trees/:tree/limbs/*", "limb"),
    // Someone who leaves one club keeps any others, which the same people may be in. clubs.tests
    // checks that the one they left is no longer listed.
    :outlives_removal("GET /clubs"),
  ])
}

test "every route that may be sent a body refuses a bad one as a pinch does" with scenarios {
  with_server(() => {
    ann = sign_up("ann")
    club = found_club(ann)
    _ = new_member(ann, club, "bob")
    (tree, bob) = (new_tree(ann, club), member_path(ann, club, 1))
    twig = "{tree}/limbs/{limb_in_leaf(ann, tree)}"
    expect ann.post("{twig}/wire", `{"bend":10}`).status() == 200
    before = [club, tree].map(path => ann.get(path).body)

    // These read a password from JSON or a form, and have refusals of their own.
    with_password = ["/join", "/login", "/me"]
    body = each("junk", " ", "[]", "null", "0", `""`, `{`, `{}{}`, `{"stray":null}`, "site=upper")
    pinch = ann.post("{twig}/pinch", body)
    var lax = List<Text>()
    for (method, pattern) in served_routes() {
      if method == "GET" or with_password.has(pattern) { continue }
      path = pattern
        .replace("/clubs/:club/trees/:tree/limbs/:limb", twig)
        .replace("/clubs/:club/trees/:tree", tree)
        .replace("/clubs/:club/members/:member", bob)
        .replace("/clubs/:club", club)
      reply = log_in("ann").call(method, path, body)
      if reply.status() != 400 or reply.text_at("error") != pinch.text_at("error") {
        lax.push("{method} {pattern}")
      }
    }

    expect lax == []
    expect [club, tree].map(path => ann.get(path).body) == before
  })
}

// This sends thousands of generated requests, and fails if one breaks one of `State.rules`, causes
// a panic or gets a 500.
test "no sequence of requests breaks a rule" (seed: request_search.Seed) with scenarios {
  request_search.run(with_server, seed, club_of_three)
}
