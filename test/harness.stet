// What the scripts in this folder share, to start the built server and call it.
import exec
import io
import json { Json }
import settings
import web

data Login is Json { name: Text, password: Text }
data Session is Json { token: Text }
pub data Created is Json { id: Text }

// Copies a folder that an old build saved, for the next start to open.
pub fn restore(old_data: [(Str, [u8])]) {
  io.make_folders("data")
  for (name, bytes) in old_data { io.save("data/{name}", bytes) }
}

// Starts the server, and waits until it says that it's ready.
pub fn start(memory: Setting = "4G", removed_moderator: Setting = "") -> exec.Child {
  program = settings.program("PROGRAM") else panic("PROGRAM isn't set")
  options = exec.Start {
    output: :pipe,
    error: :inherit,
    settings: [
      exec.EnvVar { name: "MODERATOR_NAME", value: "mod" },
      exec.EnvVar { name: "MODERATOR_PASSWORD", value: "mod password" },
      exec.EnvVar { name: "REMOVE_MODERATOR", value: removed_moderator },
      exec.EnvVar { name: "STET_MEMORY", value: memory },
    ],
    overrides: exec.any_environment(),
  }

  :started(server) = exec.start(program, options) else panic("the server didn't start")
  if Exec.stream(server, :output)?.next() is none { panic("the server didn't start") }
  server
}

pub fn stop(server: exec.Child) {
  if exec.stop(server, :term, 10s) is not :exited(0) { panic("the server didn't stop cleanly") }
}

pub fn kill(server: exec.Child) { _ = exec.stop(server, :kill, 0s) }

fn url() -> Url { settings.url("URL") else panic("URL isn't set") }

pub fn anonymous() -> web.Client { web.Client { site: web.site(url()) } }

// `path` is /join or /login.
fn signed_in(path: Url, name: Str) -> web.Client {
  var client = anonymous()
  login = Login { name, password: "{name} password" }
  token = client.post_json<Session>(path, json.encode(login)).token
  client.auth = web.bearer_from_secret(copy token, url())
  client
}

pub fn log_in(name: Str) -> web.Client { signed_in("/login", name) }

// Joins, and is approved to sell.
pub fn new_seller(moderator: web.Client, name: Str) -> web.Client {
  seller = signed_in("/join", name)
  _ = moderator.post_json<Created>("/approvals", json.object().put("name", name).finish())
  seller
}

// Returns the new product's id.
pub fn add_product(moderator: web.Client) -> Text {
  moderator.post_json<Created>("/products", `{"name":"Tea","unit":"bag"}`).id
}

pub fn offer_path(product: Str) -> Url { "/products/{product}/offer" }

pub fn status_of(client: web.Client, method: Literal, path: Url, body: Str? = none) -> u16 {
  request = web.Request { method, body: if body is some(text) { :json(text) } else { :empty } }
  :response(response) = client.send(path, request) else panic("the server didn't respond")
  response.status
}

pub fn check(what: Literal, holds: Bool) {
  if not holds { panic("wrong: {what}") }
}
