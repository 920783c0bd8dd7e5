// What the scripts in this folder share. Each runs in an empty folder, with the built program's
// path in PROGRAM and its address in URL. A request that's refused fails the script.
import exec
import json { Json }
import settings
import web

data Login is Json { name: Text, password: Text = "a long password" }
data Session is Json { token: Text }

// A reply with a club or a tree, of which only the id is needed.
pub data Made is Json { id: Text }

pub const max_trees = 24

pub fn check(holds: Bool, what: Str) {
  if not holds { panic("it isn't true that {what}") }
}

// Starts the server, with any limit on its memory, and waits until it says that it's ready.
pub fn start(memory: Setting? = none) -> exec.Child {
  program = settings.program("PROGRAM") else panic("PROGRAM isn't set")
  var options = exec.Start { output: :pipe, error: :inherit, overrides: exec.any_environment() }
  if memory is some(limit) {
    options.settings.push(exec.EnvVar { name: "STET_MEMORY", value: limit })
  }

  :started(server) = exec.start(program, options) else panic("the server didn't start")
  if Exec.stream(server, :output)?.next() is none { panic("the server didn't start") }
  server
}

pub fn sign_up(name: Str) -> web.Client { signed_in_by("/join", name) }
pub fn log_in(name: Str) -> web.Client { signed_in_by("/login", name) }

fn signed_in_by(path: Url, name: Str) -> web.Client {
  url = settings.url("URL") else panic("URL isn't set")
  var client = web.Client { site: web.site(url) }
  token = client.post_json<Session>(path, json.encode(Login { name })).token
  client.auth = web.bearer_from_secret(copy token, url)
  client
}
