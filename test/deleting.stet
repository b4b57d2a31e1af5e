// One designer deletes the largest pattern, which has 1,000 sheets and 1,000 pieces with their
// whole quota of corners. Another fills their quota of outlines with 50 patterns, and deletes their
// account.
import io
import tasks
import web
import ./built {
  add_pattern, details, expect_status, nth_cell, pdf, put, sign_up, start, stop, upload,
}

// Adds a pattern of 1,000 pieces, each with that many sizes and corners.
fn add_quilt(api: web.Client, sizes: Int, corners: Int) -> Text {
  id = add_pattern(api)
  outline = List.filled(corners, "[1,1]").join(",")
  drawing = `{"outlines":{` + List.filled_by(sizes, i => "\"{i}\":[{outline}]").join(",") + "}}"
  _ = tasks.map_index(1_000, max_tasks: 32, i => {
    name = "{i}".pad_start(60, '0')
    put(api, "/patterns/{id}/pieces/{name}", drawing)
  })

  id
}

fn is_gone(api: web.Client, id: Str) -> Bool {
  api.send("/patterns/{id}/printed", web.Request {}).status() == some(404)
}

fn main() {
  server = start(log: :file("server.log", :truncate))
  (ann, bo) = (sign_up("ann"), sign_up("bo"))
  deleted = add_quilt(ann, sizes: 40, corners: 125)
  for i in 0..1_000 { upload(ann, deleted, nth_cell(i), pdf("sheet {i}")) }

  left = List.filled_by(50, _ => add_quilt(bo, sizes: 1, corners: 100))

  expect_status(bo, "DELETE", "/patterns/{deleted}", 403)
  if details(ann, deleted).pieces.size != 1_000 {
    panic("a deletion that was refused removed some pieces")
  }

  _ = ann.request("/patterns/{deleted}", web.Request { method: "DELETE" })
  if not is_gone(ann, deleted) { panic("the deleted pattern is still there") }

  _ = bo.request("/me", web.Request { method: "DELETE" })
  began = Clock.monotonic()
  while not left.all(id => is_gone(ann, id)) {
    if Clock.monotonic() - began > 60s { panic("a pattern didn't leave with its designer") }
    _ = tasks.sleep(100ms)
  }

  stop(server)

  // How long others wait depends on the machine, but the store says when a change is too large.
  logged = io.read("server.log")
  if not logged.contains("was removed") { panic("the log wasn't read") }
  if logged.contains("can make other changes wait") { panic("a deletion held up other writers") }
}
