// Tests that the server keeps its secrets. No route shows or sets a seed, so an operator's programs
// do that while the server is down.
import json
import server/private_rows { Private }
import server/rules
import server/saved_state
import server/saved_state_disk
import server/scenarios {
  Reply, TestClient, anonymous, checkpoint, main_host, run_command, send_sigterm, served_routes,
  start,
}
import server/store
import ./access
import ./bonsai { Bonsai }
import ./club { Club }
import ./growth
import ./main
import ./playing { limb_in_leaf, look }
import ./scenes { days_pass, found_club, member_path, new_member, new_tree, sign_up }
import ./state { database }
import /test/api { plan_body, trial_body, unwire, wire }

with scenarios

fn stored_trees() -> List<Bonsai> {
  store.read_state(database.state(), state => {
    state.trees.all().keys().map(key => access.for_season(state, key).1)
  })
}

fn print_seeds() {
  for planted in stored_trees() { Console.print("{planted.seed}") }
}

fn set_seeds(seed: u64) {
  database.change(
    rules.no_caller(),
    (state, _) => for key in state.trees.all().keys() {
      state.save_tree(key.0, key.1, Bonsai { ..access.for_season(state, key).1, seed })
    },
  )
}

// Prints each limb's id and angle, as someone who knew the seed would expect them after `seasons`.
fn foretell(seasons: Int) {
  for planted in stored_trees() {
    var future = copy planted.tree
    for _ in 0..seasons { growth.advance(edit future, planted.seed) }
    Console.print(json.encode(future.limbs.map((id, limb) => (id, limb.angle))))
  }
}

fn replace_code(code: Str, new_code: Str) {
  database.change(rules.no_caller(), (state, _) => {
    (id, club) = access.club_with_code(state, code)
    state.clubs.put(id, Private(id, Club { ..club, code: new_code }))
  })
}

fn argument(at: Size) -> Text { Env.args()[at].text() }

fn operator(program: Str) -> u8 {
  with saved_state.Store = saved_state_disk.open(database) {
    match program {
      "print-seeds" => print_seeds()
      "set-seeds" => set_seeds(argument(0).to_u64() else panic("it's a number"))
      "foretell" => foretell(argument(0).to_int() else panic("it's a number"))
      "replace-code" => replace_code(argument(0), argument(1))
      else => panic("there's no such program")
    }
  }

  0
}

fn with_operator(scene: fn()) {
  scenarios.run(
    main.main,
    other_programs: program => operator(program) catch e { panic("{e}") },
    scene,
  )
}

fn offline(program: Str, arguments: Str = "") -> Text {
  send_sigterm()
  ran = run_command(arguments, program: program)
  expect ran.exit_code == 0
  start([])
  ran.stdout
}

// When seeds had 32 bits, the angles of a new sapling gave its seed away in under a minute.
test "there are too many seeds to try them all" {
  with_operator(() => {
    ann = sign_up("ann")
    club = found_club(ann)
    for _ in 0..24 { _ = new_tree(ann, club) }
    seeds = offline("print-seeds").lines().filter_map(line => line.to_u64())
    expect Set.of(seeds).size == 24
    for bit in 0..64 {
      expect 0 < seeds.count(seed => ((seed >> bit) & 1) == 1) < 24
    }
  })
}

test "whoever has found an old tree's seed can't foretell its next year" {
  with_operator(() => {
    ann = sign_up("ann")
    elm = new_tree(ann, found_club(ann))
    _ = offline("set-seeds", "12345")
    foretold = json.decode<List<(Int, Int)>>(offline("foretell", "4"))
    days_pass(4)
    expect ann.get(elm).int_at("age") == 16
    expect look(ann, elm).limbs.map(limb => (limb.id, limb.angle)) != foretold
  })
}

test "neither the reply to planting nor the log has a seed in it" {
  with_operator(() => {
    (since, ann) = (checkpoint(), sign_up("ann"))
    planted =
      ann.post("{found_club(ann)}/trees", `{"name":"Yew","shape":{"style":"broom","size":200}}`)
    expect planted.status() == 201
    days_pass(1)
    log = since.log_lines().join("\n")
    seed = offline("print-seeds").trim().to_u64() else panic("it's a number")
    for spelling in ["{seed}", seed.hex(1)] {
      expect not planted.contains(spelling) and not log.contains(spelling)
    }
  })
}

// Ann judges a club whose tree has a past year, and is now in Bob's care. Cy has been removed from
// it, and Di has only a club of her own.
data Grove {
  ann: TestClient,
  bob: TestClient,
  cy: TestClient,
  di: TestClient,
  club: Text,
  dis_club: Text,
  tree: Text,
  twig: Int,
  stripped_twig: Int,
  bobs_id: Text,
  version: Text,
}

fn grove() -> Grove {
  (ann, di) = (sign_up("ann"), sign_up("di"))
  (club, dis_club) = (found_club(ann), found_club(di, "Fern"))
  (bob, cy) = (new_member(ann, club, "bob"), new_member(ann, club, "cy"))
  tree = new_tree(ann, club)
  days_pass(4)
  expect ann.delete(member_path(ann, club, 2)).status() == 204
  (twig, bobs_id) = (limb_in_leaf(ann, tree), ann.get(club).text_at("members.1.id"))
  stripped_twig = limb_in_leaf(ann, tree, apart_from: twig)
  version = ann.post("{tree}/trial", trial).text_at("version")
  Grove { ann, bob, cy, di, club, dis_club, tree, twig, stripped_twig, bobs_id, version }
}

const steps = [wire(2, 10), unwire(2)]
const trial = trial_body(steps)
const plan = plan_body(steps, ":version")

// Every route but the GETs, in an order that lets each of them work.
const writes: List<(Text, Text, Text)> = [
  ("POST", "/join", `{"name":"eve","password":"eve password"}`),
  ("POST", "/login", `{"name":"eve","password":"eve password"}`),
  ("POST", "/clubs", `{"name":"Lichen"}`),
  ("POST", "/memberships", `{"code":"0000000000000000000000000000000"}`),
  ("POST", "/clubs/:club/trees", `{"name":"Yew","shape":{"style":"broom","size":200}}`),
  ("POST", "/clubs/:club/trees/:tree/trial", trial),
  ("POST", "/clubs/:club/trees/:tree/trial/picture", trial),
  ("POST", "/clubs/:club/trees/:tree/plan", plan),
  ("PUT", "/clubs/:club/trees/:tree/shape", `{"style":"cascade","size":300}`),
  ("POST", "/clubs/:club/trees/:tree/limbs/:limb/pinch", `{"site":"tip"}`),
  ("POST", "/clubs/:club/trees/:tree/limbs/:limb/strip", ""),
  ("POST", "/clubs/:club/trees/:tree/limbs/:limb/wire", `{"bend":10}`),
  ("DELETE", "/clubs/:club/trees/:tree/limbs/:limb/wire", ""),
  ("POST", "/clubs/:club/trees/:tree/limbs/:limb/cut", ""),
  ("DELETE", "/clubs/:club/trees/:tree", ""),
  ("DELETE", "/clubs/:club/members/:member", ""),
  ("DELETE", "/me", ""),
  ("POST", "/logout", ""),
]

// Has each client call every route, through both clubs, and returns what they were sent. They call
// each twice, so that a write that has worked is then refused.
fn Grove.call_every_route(self, clients: [TestClient]) -> List<Text> {
  reads = served_routes().filter(((method, _)) => method == "GET")
  requests = reads.map(((method, pattern)) => (method, pattern, Text())) + writes
  expect requests.map(((method, pattern, _)) => (method, pattern)).sorted()
    == served_routes().sorted()

  var seen = List<Text>()
  for (method, pattern, template) in requests {
    body = template.replace(":version", @version)
    path = pattern
      .replace("/clubs/:club/trees/:tree", @tree)
      .replace("/clubs/:club", @club)
      .replace(":limb/strip", "{@stripped_twig}/strip")
      .replace(":limb", "{@twig}")
      .replace(":member", @bobs_id)
    expect not path.contains(":")
    var targets: List<Text> = [path, path.replace(@club, @dis_club)]
    if path.ends_with("/picture") { targets.push("{path}?numbers=true") }
    for client in clients + clients {
      for target in targets {
        seen.push("{client.name} {method} {pattern} {describe(client.call(method, target, body))}")
      }
    }
  }

  seen
}

// All of a reply that's the same from one run to the next. For a new session, club or tree, that's
// only the status.
fn describe(reply: Reply) -> Text {
  if reply.status() == 201 or reply.contains(`"token":`) { return "{reply.status()}" }
  headers = reply.header_text.lines().filter(line => not line.starts_with("date:"))
  "{reply.status()} {headers} {reply.body}"
}

// Goes on from the same disk in two worlds, and expects these clients to be sent the same in both,
// which it returns. `set_secret` is told whether it's in the first. The library's `two_worlds` runs
// out of memory on this server once a scene has a tree.
fn Grove.expect_hidden_from(
  self,
  clients: [TestClient],
  set_secret: fn(Bool),
) -> ignorable List<Text> {
  send_sigterm()
  files = main_host().edit_disk(disk => copy disk.files)
  seen = [true, false].map(is_first => {
    main_host().edit_disk(disk => disk.files = files)
    start([])
    set_secret(is_first)
    replies = @call_every_route(clients)
    send_sigterm()
    replies
  })

  for i, reply in seen[0] { expect reply == seen[1][i] }
  seen[0]
}

test "until a tree next grows, no reply to anyone depends on its seed" {
  with_operator(() => {
    moss = grove()
    seen = moss.expect_hidden_from([moss.di, moss.bob, moss.ann], is_first => {
      _ = offline("set-seeds", "{if is_first { 0 } else { u64.max_value() }}")
    })

    // Every route worked for someone, but for those that need a password or a code.
    refused = served_routes().filter(
      ((method, pattern)) => not seen.any(reply => reply.contains(" {method} {pattern} 20"))
    )
    expect refused.map(((_, pattern)) => pattern).sorted() == ["/me", "/memberships"]
  })
}

// In the first world, the code that they try is only one digit short.
test "no reply to anyone but its judge depends on a club's code" {
  with_operator(() => {
    moss = grove()
    moss.expect_hidden_from([anonymous(), moss.di, moss.cy, moss.bob], is_first => {
      code = (if is_first { "0" } else { "f" }).repeat(32)
      _ = offline("replace-code", "{moss.ann.get(moss.club).text_at("code")} {code}")
      expect moss.ann.get(moss.club).text_at("code") == code
    })
  })
}

test "nobody outside a club can tell whether it or its tree is still there" {
  with_operator(() => {
    moss = grove()
    moss.expect_hidden_from([anonymous(), moss.di, moss.cy], is_first => if is_first {
      for member in [moss.ann, moss.bob] {
        expect member.delete(member_path(member, moss.club, 0)).status() == 204
      }
    })
  })
}
