// The routes that upload, replace and serve the file of each sheet.
import error
import json { Json }
import server/attachments
import server/http { Request, SignedIn }
import server/rules
import server/saved_state { Tx }
import server/verbs { Verbs }
import ./access
import ./layout { Cell, Position, Revision }
import ./state { database, Sheet, State }

const max_sheet_bytes = 20 << 20

pub fn add_routes(edit router: http.Router<Text>) {
  router.with(
    http.Options { max_body: max_sheet_bytes, stream_body: true, time_limit: 15m },
    group => {
      group.write_stream("PUT /patterns/:id/sheets/:row/:column", upload)
    },
  )

  router.stream("GET /patterns/:id/sheets/:row/:column/:revision", download)
}

pub data SheetLink { row: Position, column: Position, revision: Int, url: Text }
pub SheetLink is Json

pub fn link(id: Str, cell: Cell, revision: Revision) -> SheetLink {
  Cell { row, column } = cell
  SheetLink { row, column, revision, url: "/patterns/{id}/sheets/{row}/{column}/{revision}" }
}

fn upload(
  caller: SignedIn<Text>,
  edit out: http.Stream,
  request: Request,
  id: Str,
  row: Position,
  column: Position,
) {
  cell = Cell { row, column }
  attachments.receive_only(
    [:pdf, :png, :jpeg],
    request,
    rules.caller(caller),
    database.upload_folder(),
    max_sheet_bytes,
    edit out,
    database,
    // This runs before the body is read, and again in the change that saves it.
    (state, tx) => uploader(state, tx, id, cell),
    (state, tx, file, file_type) => {
      // The check is repeated because the proof of the rules doesn't see the call above.
      key = (uploader(state, tx, id, cell), id, cell)
      revision = save(edit state, key, file, file_type.media_type)
      http.json_of(200, link(id, cell, revision))
    },
  )
}

// Returns the pattern's designer, or fails unless the change is theirs and the cell is on the grid.
fn uploader(state: State, tx: Tx, id: Str, cell: Cell) -> Text {
  pattern = access.pattern_to_change(state, tx, id)
  if not pattern.layout.has(cell) { fail error.not_found("the grid has no such position") }
  pattern.designer
}

// Returns the sheet's revision, which is a new one unless it already had this very file.
fn save(
  edit state: State,
  key: (Text, Text, Cell),
  file: attachments.File,
  media_type: Str,
) -> Revision {
  claim state.sheets.row(key) is some(sheet)
    and sheet.revision == result
    and sheet.file.sha256 == file.sha256
  claim if (old state).sheets.row(key) is some(was) {
    if was.file.sha256 == file.sha256 { result == was.revision } else { result > was.revision }
  }

  revision = match state.sheets.get(key) {
    none => 1
    some(current) if current.file.sha256 == file.sha256 => return current.revision
    some(current) => current.revision + 1
  }

  state.sheets.put(key, Sheet { file, media_type, revision })
  revision
}

// The path names a revision, so that a sewer always knows which one they've printed.
fn download(
  caller: SignedIn<Text>,
  edit out: http.Stream,
  request: Request,
  id: Str,
  row: Position,
  column: Position,
  revision: Revision,
) {
  cell = Cell { row, column }
  sheet = sheet_at_revision(caller, request, id, cell, revision)
  extension = sheet.media_type.cut('/').1 else panic("a media type has a slash")

  // The name is this file's alone, so that an earlier download isn't printed in its place.
  name = "{id}-row-{row.zero_pad(3)}-column-{column.zero_pad(3)}-revision-{revision}.{extension}"
  folder = database.upload_folder()
  attachments.send(request, folder, sheet.file, sheet.media_type, name, edit out) catch failure {
    // The file is gone if the sheet has just been replaced or deleted, and then that's the reason.
    _ = sheet_at_revision(caller, request, id, cell, revision)
    fail failure
  }
}

fn sheet_at_revision(
  caller: SignedIn<Text>,
  request: Request,
  id: Str,
  cell: Cell,
  revision: Revision,
) -> Sheet {
  sheet = database.read(request, state => {
    pattern = access.pattern_to_use(state, caller.id, id)
    error.found(state.sheets.get((pattern.designer, id, cell)))
  })

  if revision > sheet.revision { fail error.not_found() }
  if revision < sheet.revision {
    fail error.new(410, "the designer has replaced this sheet, so get a new plan", code: "replaced")
  }

  sheet
}
