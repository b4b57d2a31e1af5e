// Publishes and deletes a pattern that has the most sheets and pieces, with the fullest draft.
import exec
import json { Json }
import tasks
import web
import ./built { cuff, expect_status, fill_draft, sign_up, start, upload }

data Pattern is Json { id: Text }
data Piece { name: Text }
data Sheet { revision: Int }
data Details is Json { pieces: List<Piece>, sheets: List<Sheet> }
data Position { row: Int, column: Int }
data Overtaken { sheets: List<Position>, pieces: List<Text> }
data Preview is Json { overtaken: Overtaken }

const tent = `{"title":"Tent","grid":{"rows":25,"columns":40,"sheet_width":190,`
  + `"sheet_height":270,"column_overlap":10,"row_overlap":10}}`

fn expect_gone(api: web.Client, id: Str) {
  expect_status(api, "GET", "/patterns/{id}", 404)
  expect_status(api, "GET", "/patterns/{id}/draft", 404)
}

// Corrects every sheet and piece outside the draft.
fn overtake_draft(api: web.Client, id: Str, pieces: [Piece]) {
  _ = tasks.map_index(1_000, max_tasks: 8, i => {
    upload(api, id, i / 40 + 1, i % 40 + 1, "%PDF-1.7\n% fix {i}\n")
    expect_status(api, "PUT", "/patterns/{id}/pieces/{pieces[i].name}", 204, cuff.replace("M", "L"))
  })

  expect_status(api, "POST", "/patterns/{id}/draft/publish", 409)
  everything = Overtaken {
    sheets: List.filled_by(1_000, i => Position { row: i / 40 + 1, column: i % 40 + 1 }),
    pieces: pieces.map(piece => piece.name),
  }

  if api.get_json<Preview>("/patterns/{id}/draft").overtaken != everything {
    panic("every change should be overtaken")
  }
}

fn main() {
  var server = start()
  ann = sign_up("ann")
  id = ann.post_json<Pattern>("/patterns", tent).id
  _ = tasks.map_index(1_000, max_tasks: 8, i => {
    upload(ann, id, i / 40 + 1, i % 40 + 1, "%PDF-1.7\n% sheet {i}\n")
    expect_status(ann, "PUT", "/patterns/{id}/pieces/{i}", 204, cuff)
  })

  before = ann.get_json<Details>("/patterns/{id}")
  expect_status(ann, "PUT", "/patterns/{id}/draft/pieces/new", 204, cuff)
  expect_status(ann, "POST", "/patterns/{id}/draft/publish", 409)
  if ann.get_json<Details>("/patterns/{id}") != before { panic("a refusal changed the pattern") }

  expect_status(ann, "DELETE", "/patterns/{id}/draft/pieces/0", 204)
  expect_status(ann, "POST", "/patterns/{id}/draft/publish", 204)
  pieces = ann.get_json<Details>("/patterns/{id}").pieces
  if pieces != before.pieces[1..] + [Piece { name: "new" }] { panic("one piece should be swapped") }

  fill_draft(ann, id, version: 2)
  expect_status(ann, "PUT", "/patterns/{id}/draft/pieces/newer", 409, cuff)
  expect_status(ann, "POST", "/patterns/{id}/draft/publish", 204)
  sheets = ann.get_json<Details>("/patterns/{id}").sheets
  if sheets != List.filled(1_000, Sheet { revision: 2 }) { panic("each sheet should be replaced") }

  fill_draft(ann, id, version: 3)
  overtake_draft(ann, id, pieces)
  expect_status(ann, "DELETE", "/patterns/{id}", 204)
  expect_gone(ann, id)
  _ = exec.stop(server, :kill, 0s)
  server = start()
  expect_gone(ann, id)

  if exec.stop(server, :term, 10s) is not :exited(0) { panic("the server didn't stop cleanly") }
}
