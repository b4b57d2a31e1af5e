// What the scripts share, to start the built server and call it.
import exec
import json { Json }
import settings
import tasks
import web

// Starts the server, and waits until it says that it's ready.
pub fn start(log: exec.Stdio = :inherit) -> exec.Child {
  program = settings.program("PROGRAM") else panic("PROGRAM isn't set")
  options = exec.Start { output: :pipe, error: log, overrides: exec.any_environment() }
  :started(server) = exec.start(program, options) else panic("the server didn't start")
  if Exec.stream(server, :output)?.next() is none { panic("the server didn't start") }
  server
}

data Joined is Json { token: Text }

pub fn sign_up(name: Str) -> web.Client {
  url = settings.url("URL") else panic("URL isn't set")
  var api = web.Client { site: web.site(url) }
  body = json.object().put("name", name).put("password", "a long password").finish()
  api.auth = web.bearer_from_secret(copy api.post_json<Joined>("/join", body).token, url)
  api
}

pub fn upload(api: web.Client, id: Str, row: Int, column: Int, file: Str) {
  request = web.Request { method: "PUT", body: :bytes("application/pdf", file) }
  _ = api.request("/patterns/{id}/sheets/{row}/{column}", request)
}

pub const cuff = `{"outlines":{"M":[[400,300],[500,300],[500,400]]}}`

pub fn expect_status(api: web.Client, method: Literal, path: Url, status: Int, body: Str = "") {
  reply = api.send(path, web.Request { method, body: :bytes("application/json", body) })
  if reply.status() != some(status) { panic("{method} {path} should get {status}") }
}

data Piece { name: Text }
data Details is Json { pieces: List<Piece> }

// Stages a new file for each of 1,000 sheets, and each of 1,000 pieces again.
pub fn fill_draft(api: web.Client, id: Str, version: Int) {
  pieces = api.get_json<Details>("/patterns/{id}").pieces
  _ = tasks.map_index(1_000, max_tasks: 8, i => {
    path: Url = "/patterns/{id}/draft/sheets/{i / 40 + 1}/{i % 40 + 1}"
    expect_status(api, "PUT", path, 204, "%PDF-1.7\n% sheet {i}, version {version}\n")
    expect_status(api, "PUT", "/patterns/{id}/draft/pieces/{pieces[i].name}", 204, cuff)
  })
}
