// Ann removes every sheet of the largest pattern, publishes the fullest draft over the empty
// positions, and deletes the pattern with another.
import exec
import tasks
import ./built {
  add_pattern, cuff, details, expect_status, fill_draft, has_every_sheet, nth_cell, pdf, sheet_path,
  sign_up, start, stop, upload,
}

fn main() {
  var server = start()
  ann = sign_up("ann")
  id = add_pattern(ann, is_draft: true)
  _ = tasks.map_index(1_000, max_tasks: 8, i => {
    upload(ann, id, nth_cell(i), pdf("sheet {i}"))
    expect_status(ann, "DELETE", sheet_path(id, nth_cell(i)), 204)
    expect_status(ann, "PUT", "/patterns/{id}/pieces/{i}", 204, cuff.replace("500", "501"))
  })

  _ = exec.stop(server, :kill, 0s)
  server = start()
  if not details(ann, id).sheets.is_empty() { panic("a sheet came back") }

  fill_draft(ann, id, version: 2)
  expect_status(ann, "POST", "/patterns/{id}/draft/publish", 204)
  if not has_every_sheet(ann, id, revision: 2) { panic("a revision was used again") }

  fill_draft(ann, id, version: 3)
  expect_status(ann, "DELETE", "/patterns/{id}", 204)
  stop(server)
}
