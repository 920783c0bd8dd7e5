// Tries the built server with more trees than would fit in its memory.
import exec
import json { Json }
import settings
import web

data Login is Json { name: Text, password: Text = "a long password" }
data Joined is Json { token: Text }
data Made is Json { id: Text }

// Signs someone up, and has them plant all the trees that one account may have.
fn plant_a_forest(url: Url, name: Str) {
  var api = web.Client { site: web.site(url) }
  token = api.post_json<Joined>("/join", json.encode(Login { name })).token
  api.auth = web.bearer_from_secret(copy token, url)
  elm = `{"name":"Elm","shape":{"style":"broom","size":150}}`
  for _ in 0..20 {
    club = api.post_json<Made>("/clubs", `{"name":"Moss"}`).id
    for _ in 0..24 { _ = api.post("/clubs/{club}/trees", :json(elm)) }
  }
}

fn main() {
  url = settings.url("URL") else panic("URL isn't set")
  program = settings.program("PROGRAM") else panic("PROGRAM isn't set")
  options = exec.Start {
    output: :pipe,
    error: :inherit,
    settings: [exec.EnvVar { name: "STET_MEMORY", value: "40M" }],
    overrides: exec.any_environment(),
  }

  :started(server) = exec.start(program, options) else panic("the server didn't start")
  if Exec.stream(server, :output)?.next() is none { panic("the server didn't start") }

  // Any request that's refused fails the script.
  for i in 0..14 { plant_a_forest(url, "planter{i}") }
  api = web.Client { site: web.site(url) }
  _ = api.post_json<Joined>("/login", json.encode(Login { name: "planter0" }))
  _ = exec.stop(server, :kill, 0s)
}
