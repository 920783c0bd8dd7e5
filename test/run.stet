// Tries the built server, for what a simulation can't show: real sockets and files, and speed.
import exec
import json { Json }
import unix
import web
import ./api { ShownTree, plan_body, trial_body, wire_and_unwire }
import ./harness { Made, check, max_trees, sign_up, start }

data Trees is Json { trees: List<Made> }
data Entry is Json { age: Int }
data Tried is Json { version: Text }
data History is Json { entries: List<Entry>, next: Text = "" }

const max_actions = 1_000
const max_steps = 200

fn main() {
  var server = start()
  ann = sign_up("ann")
  club = ann.post_json<Made>("/clubs", json.object().put("name", "木".repeat(80)).finish()).id

  // A club with all the trees that it may have, each with the largest shape.
  elm = `{"name":"Elm","shape":{"style":"broom","size":450}}`
  for _ in 0..max_trees { _ = ann.post("/clubs/{club}/trees", :json(elm)) }
  trees = ann.get_json<Trees>("/clubs/{club}/trees").trees
  check(trees.size == max_trees, "every tree is listed")

  // A whole season's actions, ending with a cut.
  tree = trees[0].id
  for i in 1..max_actions {
    call = if i % 2 == 1 {
      web.Request { method: "POST", body: :json(`{"bend":10}`) }
    } else {
      web.Request { method: "DELETE" }
    }

    _ = ann.request("/clubs/{club}/trees/{tree}/limbs/1/wire", call)
  }

  _ = ann.request("/clubs/{club}/trees/{tree}/limbs/2/cut", web.Request { method: "POST" })
  before = ann.get_json<ShownTree>("/clubs/{club}/trees/{tree}")
  check(before.limbs.size == 1, "only the trunk is left")

  // Another tree's whole season, as five of the longest plans.
  other = trees[1].id
  steps = wire_and_unwire(1, max_steps)
  trial = trial_body(steps)
  for _ in 0..max_actions / max_steps {
    version = ann.post_json<Tried>("/clubs/{club}/trees/{other}/trial", trial).version
    _ = ann.post("/clubs/{club}/trees/{other}/trial/picture?numbers=true", :json(trial))
    _ = ann.post("/clubs/{club}/trees/{other}/plan", :json(plan_body(steps, version)))
  }

  // A third tree loses every leaf.
  bare = trees[2].id
  for id in ann.get_json<ShownTree>("/clubs/{club}/trees/{bare}").limbs_in_leaf() {
    _ = ann.request("/clubs/{club}/trees/{bare}/limbs/{id}/strip", web.Request { method: "POST" })
  }

  // It's all really on the disk.
  _ = exec.stop(server, :kill, 0s)
  server = start()
  check(ann.get_json<ShownTree>("/clubs/{club}/trees/{tree}") == before, "the tree is as it was")
  leafy = ann.get_json<ShownTree>("/clubs/{club}/trees/{bare}").limbs_in_leaf()
  check(leafy.is_empty(), "the stripped tree has no leaves")
  for id in [tree, other] {
    var entries = 0, from = ""
    loop {
      page = ann.get_json<History>("/clubs/{club}/trees/{id}/limbs/1/history?limit=500&from={from}")
      entries += page.entries.size
      from = page.next
      if from.is_empty() { break }
    }

    // In the nursery, the trunk sprouted and branched.
    check(entries == 2 + max_actions, "the trunk's history has every action")
  }

  // On Windows, :term is a kill.
  stopped = exec.stop(server, :term, 10s)
  if stopped is not :exited(0) and Process.system() is not :windows {
    panic("the server didn't stop cleanly")
  }
}
