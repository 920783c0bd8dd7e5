// Helpers for the scenes that work on a tree and look at it. `tree` is always its path.
import json
import server/scenarios { Reply, TestClient }
import ./bonsai { Action }
import /test/api { ClientStep, ShownTree, cut, pinch, plan_body, strip, trial_body, unwire, wire }

pub fn look(client: TestClient, tree: Str) -> ShownTree {
  json.decode<ShownTree>(client.get(tree).body) catch e { panic("that isn't a tree: {e}") }
}

// The id of the youngest limb whose tip is awake.
pub fn limb_in_leaf(client: TestClient, tree: Str, apart_from: Int? = none) -> Int {
  limbs = look(client, tree).limbs
  found = limbs.last_where(limb => limb.id != apart_from and limb.sites("awake").has(:tip))
  found?.id else panic("a sapling has leaves")
}

pub fn step_for(limb: Int, action: Action) -> ClientStep {
  match action {
    :cut => cut(limb)
    :pinch(site) => pinch(limb, site)
    :wire(bend) => wire(limb, bend)
    :unwire => unwire(limb)
    :strip => strip(limb)
  }
}

// Sends a step as its single action.
pub fn send_alone(client: TestClient, tree: Str, step: ClientStep) -> Reply {
  limb = "{tree}/limbs/{step.limb}"
  if step.do == "unwire" { return client.delete("{limb}/wire") }

  body = match (step.site, step.bend) {
    (some(site), _) => json.object().put("site", site.name).finish()
    (_, some(bend)) => json.object().put("bend", bend).finish()
    else => Text()
  }

  client.post("{limb}/{step.do}", body)
}

// Sends a trial, or with a suffix of "/picture", asks for its picture.
pub fn try_steps(client: TestClient, tree: Str, steps: [ClientStep], suffix: Str = "") -> Reply {
  client.post("{tree}/trial{suffix}", trial_body(steps))
}

// Only a trial gives a tree's version, so this needs limb 2 to be standing.
pub fn version(client: TestClient, tree: Str) -> Text {
  try_steps(client, tree, [cut(2)]).text_at("version")
}

pub fn send_plan(client: TestClient, tree: Str, steps: [ClientStep], tried_on: Str) -> Reply {
  client.post("{tree}/plan", plan_body(steps, tried_on))
}

// Describes a refusal, as in "403 not_caretaker", or for a step, "404 not_found at 2".
pub fn refusal(reply: Reply) -> Text {
  place = if reply.contains(`"step":`) { " at {reply.int_at("step")}" } else { "" }
  "{reply.status()} {reply.text_at("error")}{place}"
}

// Describes an event with any site or bend, as in "cut", "pinched tip" or "wired 20".
fn describe(event: json.Node) -> Text {
  site = if event.at("site").opt_text() is some(name) { " {name}" } else { "" }
  bend = if event.at("bend").opt_int() is some(degrees) { " {degrees}" } else { "" }
  "{event.at("kind").text()}{site}{bend}"
}

// What an action's reply says has changed, as in "9 bud_slept tip".
pub fn changes(reply: Reply) -> List<Text> {
  json.parse(reply.body)
    .at("changes")
    .items()
    .map(change => "{change.at("limb").int()} {describe(change.at("event"))}")
}

// The end of a limb's history, as in "branched by itself, wired 20 by ann".
pub fn last_events(client: TestClient, tree: Str, limb: Int, count: Size = 1) -> Text {
  page = json.parse(client.get("{tree}/limbs/{limb}/history?limit=500").body)
  lines = page.at("entries").items().map(entry => {
    who = entry.at("by").at("name").opt_text() else "itself"
    "{describe(entry.at("event"))} by {who}"
  })

  lines.last_items(count).join(", ")
}

// The tree's JSON, its picture, and the history of every limb that it has ever had.
pub fn everything(client: TestClient, tree: Str) -> List<Text> {
  var seen = ["", "/picture"].map(path => client.get("{tree}{path}").body), limb = 1
  loop {
    page = client.get("{tree}/limbs/{limb}/history?limit=500")
    if page.status() == 404 { return seen }
    seen.push(page.body)
    limb += 1
  }
}

// Expects a picture to number just the limbs in this tree's JSON, in red if they have strays.
pub fn expect_numbered(picture: Reply, tree_json: Str) {
  numbers = picture.body.split_text("<text ").list()[1..].map(element => {
    (attributes, rest) = element.cut('>')
    id = rest?.cut('<').0.to_int() else panic("it's a number")
    (id, attributes.contains(`fill="red"`))
  })

  limbs = json.decode<ShownTree>(tree_json).limbs
  expect numbers.sorted() == limbs.map(limb => (limb.id, limb.strays != 0))
}
