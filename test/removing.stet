// Ann removes every sheet of the largest pattern, publishes the fullest draft over the empty
// positions, and deletes the pattern with another. Bo fills his quota of bytes, and removes a sheet
// to make room.
import exec
import json { Json }
import tasks
import web
import ./built { cuff, expect_status, fill_draft, sign_up, start, upload }

data Pattern is Json { id: Text }
data Sheet { revision: Int }
data Details is Json { sheets: List<Sheet> }
data Refusal is Json { error: Text, message: Text }

const tent = `{"title":"Tent","draft":true,"grid":{"rows":25,"columns":40,"sheet_width":190,`
  + `"sheet_height":270,"column_overlap":10,"row_overlap":10}}`

fn sheet_path(id: Str, i: Int) -> Url { "/patterns/{id}/sheets/{i / 40 + 1}/{i % 40 + 1}" }

// 51 of these fit in 1 GiB.
fn largest_file(i: Int) -> Text { "%PDF-1.7\n% sheet {i}\n".pad_end(20 << 20) }

fn expect_over_quota(api: web.Client, path: Url) {
  request = web.Request { method: "PUT", body: :bytes("application/pdf", largest_file(51)) }
  :response(reply) = api.send(path, request) else panic("there should be a reply")
  refusal = json.decode<Refusal>(reply.body)
  if reply.status != 403 or refusal.error != "over_quota" { panic("the quota should be full") }
  if not refusal.message.contains("1 GiB") { panic("the refusal should give the limit") }
}

fn make_room(bo: web.Client) {
  id = bo.post_json<Pattern>("/patterns", tent).id
  _ = tasks.map_index(
    51,
    max_tasks: 2,
    i => expect_status(bo, "PUT", sheet_path(id, i), 200, largest_file(i)),
  )
  expect_over_quota(bo, sheet_path(id, 51))
  expect_over_quota(bo, "/patterns/{id}/draft/sheets/1/1")
  expect_status(bo, "PUT", sheet_path(id, 0), 200, largest_file(0))  // It still counts once.
  expect_status(bo, "DELETE", sheet_path(id, 0), 204)
  expect_status(bo, "PUT", sheet_path(id, 51), 200, largest_file(51))
}

fn main() {
  var server = start()
  ann = sign_up("ann")
  id = ann.post_json<Pattern>("/patterns", tent).id
  _ = tasks.map_index(1_000, max_tasks: 8, i => {
    upload(ann, id, i / 40 + 1, i % 40 + 1, "%PDF-1.7\n% sheet {i}\n")
    expect_status(ann, "DELETE", sheet_path(id, i), 204)
    expect_status(ann, "PUT", "/patterns/{id}/pieces/{i}", 204, cuff.replace("500", "501"))
  })

  _ = exec.stop(server, :kill, 0s)
  server = start()
  if not ann.get_json<Details>("/patterns/{id}").sheets.is_empty() { panic("a sheet came back") }

  fill_draft(ann, id, version: 2)
  expect_status(ann, "POST", "/patterns/{id}/draft/publish", 204)
  sheets = ann.get_json<Details>("/patterns/{id}").sheets
  if sheets != List.filled(1_000, Sheet { revision: 2 }) { panic("a revision was used again") }

  fill_draft(ann, id, version: 3)
  expect_status(ann, "DELETE", "/patterns/{id}", 204)

  make_room(sign_up("bo"))
  if exec.stop(server, :term, 10s) is not :exited(0) { panic("the server didn't stop cleanly") }
}
