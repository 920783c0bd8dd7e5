// Tests that find every route by themselves.
import server/access_test { Customer }
import server/request_search
import server/scenarios
import ./scenes {
  found_club, limb_in_leaf, member_path, new_member, new_tree, sign_up, with_server,
}

// A customer is a club.
fn set_up_customer(name: Str) -> Customer {
  judge = sign_up(name)
  club = found_club(judge, "{name}'s club")
  (member, spare) = (new_member(judge, club, "{name}2"), new_member(judge, club, "{name}3"))
  tree = new_tree(judge, club, "{name}'s elm")
  twig = "{tree}/limbs/{limb_in_leaf(judge, tree)}"
  _ = judge.post("{twig}/pinch", `{"site":"tip"}`)
  _ = judge.post("{twig}/wire", `{"bend":20}`)
  _ = judge.delete("{twig}/wire")
  _ = judge.post("{twig}/cut", "")
  _ = judge.get("{tree}/limbs/2/history")
  _ = judge.put("{tree}/shape", `{"style":"slanting","size":250}`)
  Customer {
    people: [judge, member],
    leavers: [(spare, judge.new_request("DELETE", member_path(judge, club, 2), ""))],
  }
}

test "each route keeps clubs apart" with scenarios {
  set_time_limit(5m)
  access_test.run(with_server, set_up_customer, [
    // A code is an invitation, so it works for whoever has it.
    :shared_input("POST /memberships", "code"),
    // Limbs are numbered within their tree, so every club has a limb 2 of its own.
    :shared_input("/clubs/:club/trees/:tree/limbs/*", "limb"),
    // Someone who leaves one club keeps any others, which the same people may be in. clubs.tests
    // checks that the one they left is no longer listed.
    :outlives_removal("GET /clubs"),
  ])
}

// This sends thousands of generated requests, and fails if one breaks a rule in state.stet, causes
// a panic or gets a 500.
test "no sequence of requests breaks a rule" (seed: request_search.Seed) with scenarios {
  request_search.run(with_server, seed, set_up_customer)
}
