// The routes that upload, replace, stage, remove and serve the file of each sheet.
import error
import json { Json }
import server/attachments
import server/http { Request, SignedIn }
import server/rules
import server/saved_state { Tx }
import server/verbs { Verbs }
import ./access
import ./layout { Cell, Position, Revision }
import ./revisions
import ./state { database, SheetKey, State }

const max_sheet_bytes = 20 << 20

// Each designer's quotas of files, which count the staged ones too.
const max_total_gib = 1
const max_files = 20_000

pub const quotas = attachments.Options {
  max_bytes_per_owner: max_total_gib << 30,
  max_files_per_owner: max_files,
}

// The library's refusals for a full quota have only a code.
fn explain_quota(take failure: error.Error) -> error.Error {
  match failure.client_code() {
    "over_quota" =>
      error.forbidden("your files can't total more than {max_total_gib} GiB", code: "over_quota")
    "too_many_files" => error.with_client_message(failure, "you can't have more than 20,000 files")
    else => failure
  }
}

// A 507's message has to be a literal, so this keeps its number the same as the quota's.
expect explain_quota(error.new(507, code: "too_many_files")).public_message()
  == "you can't have more than {max_files.with_commas()} files"

expect explain_quota(error.new(403, code: "over_quota")).public_message()
  == "your files can't total more than 1 GiB"

pub fn add_routes(edit router: http.Router<Text>) {
  router.with(
    http.Options { max_body: max_sheet_bytes, stream_body: true, time_limit: 15m },
    group => {
      group.write_stream("PUT /patterns/:id/sheets/:row/:column", upload)
      group.write_stream("PUT /patterns/:id/draft/sheets/:row/:column", stage)
    },
  )

  router.write("DELETE /patterns/:id/sheets/:row/:column", remove)
  router.stream("GET /patterns/:id/sheets/:row/:column/:revision", download)
  router.stream("GET /patterns/:id/draft/sheets/:row/:column", download_staged)
}

pub data SheetLink { row: Position, column: Position, revision: Int, url: Text }
pub SheetLink is Json

pub fn link(id: Str, cell: Cell, revision: Revision) -> SheetLink {
  Cell { row, column } = cell
  SheetLink { row, column, revision, url: "/patterns/{id}/sheets/{row}/{column}/{revision}" }
}

fn upload(
  caller: SignedIn<Text>,
  edit out: http.Stream,
  request: Request,
  id: Str,
  row: Position,
  column: Position,
) {
  cell = Cell { row, column }
  receive(caller, edit out, request, id, cell, (state, key, file, media_type) => {
    revision = revisions.save(edit state, key, file, media_type)
    http.json_of(200, link(id, cell, revision))
  })
}

fn stage(
  caller: SignedIn<Text>,
  edit out: http.Stream,
  request: Request,
  id: Str,
  row: Position,
  column: Position,
) {
  receive(caller, edit out, request, id, Cell { row, column }, (state, key, file, media_type) => {
    state.stage_sheet(key, file, media_type)
    http.empty(204)
  })
}

// Checks and stores the request's file. `keep` is given its row's key, the file and its media type.
inline fn receive(
  caller: SignedIn<Text>,
  edit out: http.Stream,
  request: Request,
  id: Str,
  cell: Cell,
  keep: pure fn(edit State, SheetKey, attachments.File, Str) -> http.Response,
) {
  attachments.receive_only(
    [:pdf, :png, :jpeg],
    request,
    rules.caller(caller),
    database.upload_folder(),
    max_sheet_bytes,
    edit out,
    database,
    // This runs before the body is read, and again in the change that saves it.
    (state, tx) => uploader(state, tx, id, cell),
    (state, tx, file, file_type) => {
      // The check is repeated because the proof of the rules doesn't see the call above.
      key = (uploader(state, tx, id, cell), id, cell)
      keep(edit state, key, file, file_type.media_type)
    },
  ) catch failure {
    fail explain_quota(failure)
  }
}

// Returns the pattern's designer, or fails unless the change is theirs and the cell is on the grid.
fn uploader(state: State, tx: Tx, id: Str, cell: Cell) -> Text {
  pattern = access.pattern_to_change(state, tx, id)
  if not pattern.layout.has(cell) { fail error.not_found("the grid has no such position") }
  pattern.designer
}

fn remove(
  caller: SignedIn<Text>,
  request: Request,
  id: Str,
  row: Position,
  column: Position,
) -> http.Response {
  database.write(request, caller, (state, tx) => {
    _ = access.pattern_to_change(state, tx, id)
    if not state.remove_sheet((tx.user_id, id, Cell { row, column })) { fail error.not_found() }
    http.empty(204)
  })
}

// The path names a revision, so that a sewer always knows which one they've printed.
fn download(
  caller: SignedIn<Text>,
  edit out: http.Stream,
  request: Request,
  id: Str,
  row: Position,
  column: Position,
  revision: Revision,
) {
  cell = Cell { row, column }
  send(edit out, request, id, cell, state => {
    pattern = access.pattern_to_use(state, caller.id, id)
    sheet = error.found(state.sheets.get((pattern.designer, id, cell)))
    if revision > sheet.revision { fail error.not_found() }
    if revision < sheet.revision {
      fail error.new(
        410,
        "the designer has replaced this sheet, so get a new plan",
        code: "replaced",
      )
    }

    Download { file: sheet.file, media_type: sheet.media_type, version: "revision-{revision}" }
  })
}

fn download_staged(
  caller: SignedIn<Text>,
  edit out: http.Stream,
  request: Request,
  id: Str,
  row: Position,
  column: Position,
) {
  cell = Cell { row, column }
  send(edit out, request, id, cell, state => {
    staged = error.found(access.draft_for_caller(state, caller, id).staged_sheet(state, cell))
    Download {
      file: staged.file,
      media_type: staged.media_type,
      version: "draft-{staged.file.sha256}",
    }
  })
}

// `version` makes the name this file's alone, so that an earlier download isn't printed in its
// place.
data Download { file: attachments.File, media_type: Text, version: Text }

fn Download.name(self, id: Str, cell: Cell) -> Text {
  extension = @media_type.cut('/').1 else panic("a media type has a slash")
  "{id}-row-{cell.row.zero_pad(3)}-column-{cell.column.zero_pad(3)}-{@version}.{extension}"
}

// Sends the file that `find` looks up. That's gone if its row has just changed, so then this looks
// again, for the file that has taken its place or for the reason that there's none.
fn send(
  edit out: http.Stream,
  request: Request,
  id: Str,
  cell: Cell,
  find: pure fn(State) -> Download fails error.Error,
) {
  folder = database.upload_folder()
  loop {
    found = database.read(request, state => find(state))
    name = found.name(id, cell)
    attachments.send(request, folder, found.file, found.media_type, name, edit out) catch failure {
      now = database.read(request, state => find(state))
      if out.status() == 0 and now != found { continue }
      fail failure
    }

    return
  }
}
