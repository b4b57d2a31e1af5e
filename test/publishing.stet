// Publishes and deletes a pattern that has the most sheets and pieces, with the fullest draft.
import exec
import json { Json }
import tasks
import web
import ./built {
  Cell, Piece, add_pattern, cuff, details, expect_status, fill_draft, has_every_sheet, nth_cell,
  pdf, sign_up, start, stop, upload,
}

data Overtaken { sheets: List<Cell>, pieces: List<Text> }
data Preview is Json { overtaken: Overtaken }

fn expect_gone(api: web.Client, id: Str) {
  expect_status(api, "GET", "/patterns/{id}", 404)
  expect_status(api, "GET", "/patterns/{id}/draft", 404)
}

// Corrects every sheet and piece outside the draft.
fn overtake_draft(api: web.Client, id: Str, pieces: [Piece]) {
  _ = tasks.map_index(1_000, max_tasks: 8, i => {
    upload(api, id, nth_cell(i), pdf("fix {i}"))
    expect_status(api, "PUT", "/patterns/{id}/pieces/{pieces[i].name}", 204, cuff.replace("M", "L"))
  })

  expect_status(api, "POST", "/patterns/{id}/draft/publish", 409)
  everything = Overtaken {
    sheets: List.filled_by(1_000, i => nth_cell(i)),
    pieces: pieces.map(piece => piece.name),
  }

  if api.get_json<Preview>("/patterns/{id}/draft").overtaken != everything {
    panic("every change should be overtaken")
  }
}

fn main() {
  var server = start()
  ann = sign_up("ann")
  id = add_pattern(ann)
  _ = tasks.map_index(1_000, max_tasks: 8, i => {
    upload(ann, id, nth_cell(i), pdf("sheet {i}"))
    expect_status(ann, "PUT", "/patterns/{id}/pieces/{i}", 204, cuff)
  })

  before = details(ann, id)
  expect_status(ann, "PUT", "/patterns/{id}/draft/pieces/new", 204, cuff)
  expect_status(ann, "POST", "/patterns/{id}/draft/publish", 409)
  if details(ann, id) != before { panic("a refusal changed the pattern") }

  expect_status(ann, "DELETE", "/patterns/{id}/draft/pieces/0", 204)
  expect_status(ann, "POST", "/patterns/{id}/draft/publish", 204)
  pieces = details(ann, id).pieces
  if pieces != before.pieces[1..] + [Piece { name: "new" }] { panic("one piece should be swapped") }

  fill_draft(ann, id, version: 2)
  expect_status(ann, "PUT", "/patterns/{id}/draft/pieces/newer", 409, cuff)
  expect_status(ann, "POST", "/patterns/{id}/draft/publish", 204)
  if not has_every_sheet(ann, id, revision: 2) { panic("each sheet should be replaced") }

  fill_draft(ann, id, version: 3)
  overtake_draft(ann, id, pieces)
  expect_status(ann, "DELETE", "/patterns/{id}", 204)
  expect_gone(ann, id)
  _ = exec.stop(server, :kill, 0s)
  server = start()
  expect_gone(ann, id)

  stop(server)
}
