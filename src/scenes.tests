// Helpers that set up a scene, in which the real server runs on a simulated network, disk and
// clock.
import json
import server/scenarios { Reply, TestClient, anonymous, as_user, day, wait }
import ./main

pub fn with_server(scenario: fn()) { scenarios.run(main.main, scenario) }

// Waits until just after a new tree's season has turned this many times. The extra minute gives the
// job that turns it time to run.
pub fn days_pass(days: Int) { time_passes(day * days + 1m) }

// A long wait moves the clock in about a hundred jumps, and each takes time to simulate. The job
// that turns a season runs once a day, so it misses no turn with two jumps for each day.
pub fn time_passes(time: Duration) {
  wait(time, jumps: 2 * max(time.seconds() / day.seconds(), 1))
}

pub fn sign_up(name: Str) -> TestClient {
  as_user(name).with_login(anonymous().post("/join", "name={name}&password={name}+password", :form))
}

pub fn log_in(name: Str) -> TestClient {
  as_user(name)
    .with_login(anonymous().post("/login", "name={name}&password={name}+password", :form))
}

// Founds a club, and returns its path.
pub fn found_club(judge: TestClient, name: Str = "Moss") -> Text {
  "/clubs/{judge.post("/clubs", json.object().put("name", name).finish()).text_at("id")}"
}

pub fn join_with(client: TestClient, code: Str) -> Reply {
  client.post("/memberships", json.object().put("code", code).finish())
}

// Signs someone up, and has them join the club with the judge's code.
pub fn new_member(judge: TestClient, club: Str, name: Str) -> TestClient {
  client = sign_up(name)
  expect join_with(client, judge.get(club).text_at("code")).status() == 201
  client
}

// The path of the member at this place in the club's order.
pub fn member_path(client: TestClient, club: Str, place: Int) -> Text {
  "{club}/members/{client.get(club).text_at("members.{place}.id")}"
}

// Plants a tree, and returns its path.
pub fn new_tree(judge: TestClient, club: Str, name: Str = "Elm") -> Text {
  shape = json.object().put("style", "broom").put("size", 220)
  body = json.object().put("name", name).object("shape", shape).finish()
  "{club}/trees/{judge.post("{club}/trees", body).text_at("id")}"
}

// A club of two with one new tree. Ann is the judge and has the tree first, and Bob is next.
pub fn ann_and_bob() -> (TestClient, TestClient, Text) {
  ann = sign_up("ann")
  club = found_club(ann)
  (ann, new_member(ann, club, "bob"), new_tree(ann, club))
}

// The path of this tree's club.
pub fn club_of(tree: Str) -> Str { tree.cut_text("/trees/").0 }
