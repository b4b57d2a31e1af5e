// What the scripts share, to start the built server and call it.
import exec
import json { Json }
import settings
import web

// Starts the server, and waits until it says that it's ready.
pub fn start(log: exec.Stdio = :inherit) -> exec.Child {
  program = settings.program("PROGRAM") else panic("PROGRAM isn't set")
  options = exec.Start { output: :pipe, error: log, overrides: exec.any_environment() }
  :started(server) = exec.start(program, options) else panic("the server didn't start")
  if Exec.stream(server, :output)?.next() is none { panic("the server didn't start") }
  server
}

data Joined is Json { token: Text }

pub fn sign_up(name: Str) -> web.Client {
  url = settings.url("URL") else panic("URL isn't set")
  var api = web.Client { site: web.site(url) }
  body = json.object().put("name", name).put("password", "a long password").finish()
  api.auth = web.bearer_from_secret(copy api.post_json<Joined>("/join", body).token, url)
  api
}

pub fn upload(api: web.Client, id: Str, row: Int, column: Int, file: Str) {
  request = web.Request { method: "PUT", body: :bytes("application/pdf", file) }
  _ = api.request("/patterns/{id}/sheets/{row}/{column}", request)
}
