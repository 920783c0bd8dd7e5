// Tries the built server, for what a simulation can't show: real sockets and files, and speed.
// It runs in an empty folder, with the program's path in PROGRAM and its address in URL.
import exec
import json { Json }
import settings
import unix
import web

data Login is Json { name: Text, password: Text }
data Joined is Json { token: Text }
data Made is Json { id: Text }
data Bud is Json { state: Text }
data Limb is Json { id: Int, parent: Int?, angle: Int, buds: List<Bud> }
data Tree is Json { limbs: List<Limb> }
data Trees is Json { trees: List<Made> }
data Entry is Json { age: Int }
data Step is Json { do: Text, limb: Int, bend: Int? }
data Tried is Json { version: Text }
data History is Json { entries: List<Entry>, next: Text = "" }

const max_trees = 24
const max_actions = 1_000
const max_steps = 200

fn check(holds: Bool, what: Str) {
  if not holds { panic("it isn't true that {what}") }
}

fn limbs_in_leaf(tree: Tree) -> List<Int> {
  tree.limbs.filter(limb => limb.buds.has(Bud { state: "awake" })).map(limb => limb.id)
}

// Starts the server, and waits until it says that it's ready.
fn start() -> exec.Child {
  program = settings.program("PROGRAM") else panic("PROGRAM isn't set")
  options = exec.Start { output: :pipe, error: :inherit, overrides: exec.any_environment() }
  :started(server) = exec.start(program, options) else panic("the server didn't start")
  if Exec.stream(server, :output)?.next() is none { panic("the server didn't start") }
  server
}

fn main() {
  url = settings.url("URL") else panic("URL isn't set")
  var api = web.Client { site: web.site(url) }, server = start()
  login = Login { name: "ann", password: "a long password" }
  token = api.post_json<Joined>("/join", json.encode(login)).token
  api.auth = web.bearer_from_secret(copy token, url)
  club = api.post_json<Made>("/clubs", json.object().put("name", "木".repeat(80)).finish()).id

  // A club with all the trees that it may have, each with the largest shape.
  elm = `{"name":"Elm","shape":{"style":"broom","size":450}}`
  for _ in 0..max_trees { _ = api.post("/clubs/{club}/trees", :json(elm)) }
  trees = api.get_json<Trees>("/clubs/{club}/trees").trees
  check(trees.size == max_trees, "every tree is listed")

  // A whole season's actions, ending with a cut.
  tree = trees[0].id
  for i in 1..max_actions {
    call = if i % 2 == 1 {
      web.Request { method: "POST", body: :json(`{"bend":10}`) }
    } else {
      web.Request { method: "DELETE" }
    }

    _ = api.request("/clubs/{club}/trees/{tree}/limbs/1/wire", call)
  }

  _ = api.request("/clubs/{club}/trees/{tree}/limbs/2/cut", web.Request { method: "POST" })
  before = api.get_json<Tree>("/clubs/{club}/trees/{tree}")
  check(before.limbs.size == 1, "only the trunk is left")

  // Another tree's whole season, as five of the longest plans.
  other = trees[1].id
  steps = List.filled_by(max_steps, i => {
    if i % 2 == 0 {
      Step { do: "wire", limb: 1, bend: 10 }
    } else {
      Step { do: "unwire", limb: 1, bend: none }
    }
  })

  trial = json.object().put("steps", steps).finish()
  for _ in 0..max_actions / max_steps {
    version = api.post_json<Tried>("/clubs/{club}/trees/{other}/trial", trial).version
    _ = api.post("/clubs/{club}/trees/{other}/trial/picture?numbers=true", :json(trial))
    plan = json.object().put("steps", steps).put("version", version).finish()
    _ = api.post("/clubs/{club}/trees/{other}/plan", :json(plan))
  }

  // A third tree loses every leaf.
  bare = trees[2].id
  for id in limbs_in_leaf(api.get_json<Tree>("/clubs/{club}/trees/{bare}")) {
    _ = api.request("/clubs/{club}/trees/{bare}/limbs/{id}/strip", web.Request { method: "POST" })
  }

  // It's all really on the disk.
  _ = exec.stop(server, :kill, 0s)
  server = start()
  check(api.get_json<Tree>("/clubs/{club}/trees/{tree}") == before, "the tree is as it was")
  leafy = limbs_in_leaf(api.get_json<Tree>("/clubs/{club}/trees/{bare}"))
  check(leafy.is_empty(), "the stripped tree has no leaves")
  for id in [tree, other] {
    var entries = 0, from = ""
    loop {
      page = api.get_json<History>("/clubs/{club}/trees/{id}/limbs/1/history?limit=500&from={from}")
      entries += page.entries.size
      from = page.next
      if from.is_empty() { break }
    }

    // In the nursery, the trunk sprouted and branched.
    check(entries == 2 + max_actions, "the trunk's history has every action")
  }

  // On Windows, :term is a kill.
  stopped = exec.stop(server, :term, 10s)
  if stopped is not :exited(0) and Process.system() is not :windows {
    panic("the server didn't stop cleanly")
  }
}
