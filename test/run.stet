// Checks the built server, for what a simulation can't show: real sockets, files and speed.
import exec
import json { Json }
import settings
import web

data Login is Json { name: Text, password: Text }
data Session is Json { token: Text }
data Created is Json { id: Text }
data Products is Json { products: List<Created> }

// Starts the server, and waits until it says that it's ready.
fn start() -> exec.Child {
  program = settings.program("PROGRAM") else panic("PROGRAM isn't set")
  options = exec.Start {
    output: :pipe,
    error: :inherit,
    settings: [
      exec.EnvVar { name: "MODERATOR_NAME", value: "mod" },
      exec.EnvVar { name: "MODERATOR_PASSWORD", value: "mod password" },
    ],
    overrides: exec.any_environment(),
  }

  :started(server) = exec.start(program, options) else panic("the server didn't start")
  if Exec.stream(server, :output)?.next() is none { panic("the server didn't start") }
  server
}

// `path` is /join or /login.
fn signed_in(url: Url, path: Url, name: Str) -> web.Client {
  var api = web.Client { site: web.site(url) }
  login = Login { name, password: "{name} password" }
  token = api.post_json<Session>(path, json.encode(login)).token
  api.auth = web.bearer_from_secret(copy token, url)
  api
}

fn main() {
  url = settings.url("URL") else panic("URL isn't set")
  var server = start()
  moderator = signed_in(url, "/login", "mod")
  product = moderator.post_json<Created>("/products", `{"name":"Water","unit":"bottle"}`)

  _ = exec.stop(server, :kill, 0s)
  server = start()
  if moderator.get_json<Products>("/products").products != [product] {
    panic("the product is lost")
  }

  if exec.stop(server, :term, 10s) is not :exited(0) { panic("the server didn't stop cleanly") }
}
