// Helpers for the tests that run the real server on a simulated network, disk and clock.
import json
import server/scenarios { Reply, TestClient, anonymous, as_user }
import ./main

pub fn with_server(scenario: fn()) { scenarios.run(main.main, scenario) }

pub fn sign_up(name: Str) -> TestClient {
  as_user(name).with_login(anonymous().post("/join", "name={name}&password={name}+password", :form))
}

pub fn log_in(name: Str) -> TestClient {
  as_user(name)
    .with_login(anonymous().post("/login", "name={name}&password={name}+password", :form))
}

// Founds a club, and returns its path.
pub fn found_club(judge: TestClient, name: Str = "Moss") -> Text {
  "/clubs/{judge.post("/clubs", json.object().put("name", name).finish()).text_at("id")}"
}

pub fn join_with(client: TestClient, code: Str) -> Reply {
  client.post("/memberships", json.object().put("code", code).finish())
}

// Signs someone up, and has them join the club with the judge's code.
pub fn new_member(judge: TestClient, club: Str, name: Str) -> TestClient {
  client = sign_up(name)
  expect join_with(client, judge.get(club).text_at("code")).status() == 201
  client
}

// The path of the member at this place in the club's order.
pub fn member_path(client: TestClient, club: Str, place: Int) -> Text {
  "{club}/members/{client.get(club).text_at("members.{place}.id")}"
}

// Plants a tree, and returns its path.
pub fn new_tree(judge: TestClient, club: Str, name: Str = "Elm") -> Text {
  shape = json.object().put("style", "broom").put("size", 220)
  body = json.object().put("name", name).object("shape", shape).finish()
  "{club}/trees/{judge.post("{club}/trees", body).text_at("id")}"
}

// The id of a limb whose tip is awake.
pub fn limb_in_leaf(client: TestClient, tree: Str) -> Int {
  seen = client.get(tree)
  for i in reverse 0..seen.int_at("limbs.size") {
    if seen.json_at("limbs.{i}.buds").contains(`"site":"tip","state":"awake"`) {
      return seen.int_at("limbs.{i}.id")
    }
  }

  panic("a sapling has leaves")
}
