// Tests that find every route by themselves.
import json
import server/access_test { Customer }
import server/request_search
import server/scenarios
import ./scenes { sign_up, with_server }

// A customer is a club.
fn set_up_customer(name: Str) -> Customer {
  judge = sign_up(name)
  _ = judge.post("/clubs", json.object().put("name", "{name}'s club").finish())
  Customer { people: [judge] }
}

test "each route keeps clubs apart" with scenarios {
  set_time_limit(5m)
  access_test.run(with_server, set_up_customer)
}

// This sends thousands of generated requests, and fails if one breaks a rule in state.stet, causes
// a panic or gets a 500.
test "no sequence of requests breaks a rule" (seed: request_search.Seed) with scenarios {
  request_search.run(with_server, seed, set_up_customer)
}
