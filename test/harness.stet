// What the scripts in this folder share, to start the built server and call it.
import exec
import json { Json }
import settings
import web

data Login is Json { name: Text, password: Text }
data Session is Json { token: Text }
pub data Created is Json { id: Text }

// Starts the server, and waits until it says that it's ready.
pub fn start(memory: Setting = "4G", removed_moderator: Setting = "") -> exec.Child {
  program = settings.program("PROGRAM") else panic("PROGRAM isn't set")
  options = exec.Start {
    output: :pipe,
    error: :inherit,
    settings: [
      exec.EnvVar { name: "MODERATOR_NAME", value: "mod" },
      exec.EnvVar { name: "MODERATOR_PASSWORD", value: "mod password" },
      exec.EnvVar { name: "REMOVE_MODERATOR", value: removed_moderator },
      exec.EnvVar { name: "STET_MEMORY", value: memory },
    ],
    overrides: exec.any_environment(),
  }

  :started(server) = exec.start(program, options) else panic("the server didn't start")
  if Exec.stream(server, :output)?.next() is none { panic("the server didn't start") }
  server
}

// `path` is /join or /login.
pub fn signed_in(url: Url, path: Url, name: Str) -> web.Client {
  var api = web.Client { site: web.site(url) }
  login = Login { name, password: "{name} password" }
  token = api.post_json<Session>(path, json.encode(login)).token
  api.auth = web.bearer_from_secret(copy token, url)
  api
}

// Joins, and is approved to sell.
pub fn new_seller(url: Url, moderator: web.Client, name: Str) -> web.Client {
  seller = signed_in(url, "/join", name)
  _ = moderator.post_json<Created>("/approvals", json.object().put("name", name).finish())
  seller
}

pub fn check(what: Literal, holds: Bool) {
  if not holds { panic("wrong: {what}") }
}

pub fn status_of(seller: web.Client, method: Literal, product: Str, body: Str) -> u16 {
  sent = seller.send("/products/{product}/offer", web.Request { method, body: :json(body) })
  :response(response) = sent else panic("the server didn't respond")
  response.status
}
