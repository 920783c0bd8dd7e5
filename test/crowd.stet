// Tries the built server with more trees than would fit in its memory.
import exec
import ./harness { Made, log_in, max_trees, sign_up, start }

// Signs someone up, and has them plant all the trees that one account may have.
fn plant_a_forest(name: Str) {
  planter = sign_up(name)
  elm = `{"name":"Elm","shape":{"style":"broom","size":150}}`
  for _ in 0..20 {
    club = planter.post_json<Made>("/clubs", `{"name":"Moss"}`).id
    for _ in 0..max_trees { _ = planter.post("/clubs/{club}/trees", :json(elm)) }
  }
}

fn main() {
  server = start(memory: "40M")
  for i in 0..14 { plant_a_forest("planter{i}") }
  _ = log_in("planter0")
  _ = exec.stop(server, :kill, 0s)
}
