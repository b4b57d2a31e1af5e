// Ann fills her quota of bytes with the largest files, and removes a sheet to make room.
import json { Json }
import tasks
import web
import ./built {
  add_pattern, expect_status, largest_pdf, nth_cell, sheet_path, sign_up, staged_sheet_path, start,
  stop,
}

// This many of the largest files fit in 1 GiB.
const room = 51

data Refusal is Json { error: Text, message: Text }

fn expect_room(api: web.Client, id: Str, i: Int) {
  expect_status(api, "PUT", sheet_path(id, nth_cell(i)), 200, largest_pdf("sheet {i}"))
}

fn expect_over_quota(api: web.Client, path: Url) {
  request = web.Request { method: "PUT", body: :bytes("application/pdf", largest_pdf("one more")) }
  :response(reply) = api.send(path, request) else panic("there should be a reply")
  refusal = json.decode<Refusal>(reply.body)
  if reply.status != 403 or refusal.error != "over_quota" { panic("the quota should be full") }
  if not refusal.message.contains("1 GiB") { panic("the refusal should give the limit") }
}

fn main() {
  server = start()
  ann = sign_up("ann")
  id = add_pattern(ann, is_draft: true)
  _ = tasks.map_index(room, max_tasks: 2, i => expect_room(ann, id, i))
  expect_over_quota(ann, sheet_path(id, nth_cell(room)))
  expect_over_quota(ann, staged_sheet_path(id, nth_cell(0)))

  expect_room(ann, id, 0)  // The same file again still counts once.
  expect_status(ann, "DELETE", sheet_path(id, nth_cell(0)), 204)
  expect_room(ann, id, room)
  stop(server)
}
