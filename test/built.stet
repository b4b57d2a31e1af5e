// What the scripts share, to start the built server and call it.
import exec
import json { Json }
import settings
import tasks
import web

// Starts the server, and waits until it says that it's ready.
pub fn start(log: exec.Stdio = :inherit) -> exec.Child {
  program = settings.program("PROGRAM") else panic("PROGRAM isn't set")
  options = exec.Start { output: :pipe, error: log, overrides: exec.any_environment() }
  :started(server) = exec.start(program, options) else panic("the server didn't start")
  if Exec.stream(server, :output)?.next() is none { panic("the server didn't start") }
  server
}

pub fn stop(take server: exec.Child) {
  if exec.stop(server, :term, 10s) is not :exited(0) { panic("the server didn't stop cleanly") }
}

data Joined is Json { token: Text }

pub fn sign_up(name: Str) -> web.Client {
  url = settings.url("URL") else panic("URL isn't set")
  var api = web.Client { site: web.site(url) }
  body = json.object().put("name", name).put("password", "a long password").finish()
  api.auth = web.bearer_from_secret(copy api.post_json<Joined>("/join", body).token, url)
  api
}

// Fails unless the server takes the body.
pub fn put(api: web.Client, path: Url, body: Str) {
  _ = api.request(path, web.Request { method: "PUT", body: :bytes("application/json", body) })
}

pub fn expect_status(api: web.Client, method: Literal, path: Url, status: Int, body: Str = "") {
  reply = api.send(path, web.Request { method, body: :bytes("application/json", body) })
  if reply.status() != some(status) { panic("{method} {path} should get {status}") }
}

// Every script's patterns have the largest grid, of 1,000 sheets that are 2 m a side.
const rows = 25
const columns = 40

data Added is Json { id: Text }

// Returns the new pattern's id.
pub fn add_pattern(api: web.Client, is_draft: Bool = false) -> Text {
  grid = json.object()
    .put("rows", rows)
    .put("columns", columns)
    .put("sheet_width", 2_000)
    .put("sheet_height", 2_000)
    .put("column_overlap", 0)
    .put("row_overlap", 0)
  body = json.object().put("title", "Tent").put("draft", is_draft).object("grid", grid).finish()
  api.post_json<Added>("/patterns", body).id
}

pub data Cell { row: Int, column: Int }

// The grid's cells are counted from 0, in reading order.
pub fn nth_cell(i: Int) -> Cell { Cell { row: i / columns + 1, column: i % columns + 1 } }

pub fn sheet_path(id: Str, cell: Cell) -> Url { "/patterns/{id}/sheets/{cell.row}/{cell.column}" }

pub fn staged_sheet_path(id: Str, cell: Cell) -> Url {
  "/patterns/{id}/draft/sheets/{cell.row}/{cell.column}"
}

pub fn pdf(text: Str) -> Text { "%PDF-1.7\n% {text}\n" }

// It has the most bytes that a sheet may.
pub fn largest_pdf(text: Str) -> Text { pdf(text).pad_end(20 << 20) }

pub fn upload(api: web.Client, id: Str, cell: Cell, file: Str) {
  request = web.Request { method: "PUT", body: :bytes("application/pdf", file) }
  _ = api.request(sheet_path(id, cell), request)
}

pub const cuff = `{"outlines":{"M":[[400,300],[500,300],[500,400]]}}`

pub data Piece { name: Text }
pub data Sheet { row: Int, column: Int, revision: Int }
pub data Details is Json { pieces: List<Piece>, sheets: List<Sheet> }

pub fn details(api: web.Client, id: Str) -> Details { api.get_json<Details>("/patterns/{id}") }

// Whether the pattern has all 1,000 sheets, each at this revision.
pub fn has_every_sheet(api: web.Client, id: Str, revision: Int) -> Bool {
  details(api, id).sheets.map(sheet => sheet.revision) == List.filled(1_000, revision)
}

// Stages a new file for each of 1,000 sheets, and each of 1,000 pieces again.
pub fn fill_draft(api: web.Client, id: Str, version: Int) {
  pieces = details(api, id).pieces
  _ = tasks.map_index(1_000, max_tasks: 8, i => {
    file = pdf("sheet {i}, version {version}")
    expect_status(api, "PUT", staged_sheet_path(id, nth_cell(i)), 204, file)
    expect_status(api, "PUT", "/patterns/{id}/draft/pieces/{pieces[i].name}", 204, cuff)
  })
}
