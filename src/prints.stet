// The routes for what each sewer has printed.
import error
import json { Json }
import server/http { Request, Response, SignedIn }
import server/verbs { Verbs }
import ./access
import ./layout { Cell, Position, Revision }
import ./planner
import ./sheets
import ./state { database, State }

pub fn add_routes(edit router: http.Router<Text>) {
  router.read("GET /patterns/:id/printed", list)

  // An entry may have other fields, as a sheet on a map does.
  router.with(http.Options { max_body: 1 << 20, ignores_unknown_names: true }, group => {
    group.write("POST /patterns/:id/printed", record)
  })

  router.write("DELETE /patterns/:id/printed", forget_all)
  router.write("DELETE /patterns/:id/printed/:row/:column", forget_sheet)
}

data Printout { row: Int, column: Int, revision: Int, replaced: Bool }
pub data Printouts is Json { sheets: List<Printout> }

fn list(caller: SignedIn<Text>, request: Request, id: Str) -> Printouts {
  database.read(request, state => printouts_for(state, caller, id))
}

pub fn printouts_for(state: State, caller: SignedIn<Text>, id: Str) -> Printouts {
  pattern = access.pattern_to_use(state, caller.id, id)
  current = state.revisions(pattern.designer, id)
  printed = access.printed_by_caller(state, caller, id)
  Printouts {
    sheets: printed.keys().sorted().map(cell => Printout {
      row: cell.row,
      column: cell.column,
      revision: printed[cell],
      replaced: not planner.is_printed(cell, current, printed),
    }),
  }
}

// A client can send back a plan's `to_print` as it is, with each sheet's url.
data NewPrintout { row: Position, column: Position, revision: Revision, url: Text? }
data NewPrintouts is Json { sheets: List<NewPrintout> }

// Fails if the entry has a url, and it isn't the one that a plan gives for that sheet.
fn NewPrintout.check_url(self, id: Str) {
  url = @url else return
  error.check(
    url == sheets.link(id, Cell { row: @row, column: @column }, @revision).url,
    "that url isn't this pattern's for row {@row}, column {@column}, revision {@revision}",
    code: "wrong_url",
  )
}

// Records all of the sheets, or none. Only a current revision is taken.
fn record(caller: SignedIn<Text>, request: Request, id: Str, new: NewPrintouts) -> Response {
  database.write(request, caller, (state, tx) => {
    pattern = access.pattern_to_use(state, tx.user_id, id)
    for sheet in new.sheets { sheet.check_url(id) }

    current = state.revisions(pattern.designer, id)
    var revisions = access.printed_by_writer(state, tx, id)
    spec earlier = revisions
    for sheet in new.sheets {
      invariant every other: Cell {
        revisions.get(other) == earlier.get(other) or revisions.get(other) == current.get(other)
      }

      cell = Cell { row: sheet.row, column: sheet.column }
      if current.get(cell) != sheet.revision {
        fail error.conflict(
          "that isn't the current sheet at row {cell.row}, column {cell.column}",
          code: "not_current",
        )
      }

      revisions[cell] = sheet.revision
    }

    state.forget_deleted_patterns(tx.user_id)
    state.set_printed((tx.user_id, id), revisions)
    http.empty(204)
  })
}

fn forget_all(caller: SignedIn<Text>, request: Request, id: Str) -> Response {
  database.write(request, caller, (state, tx) => {
    _ = access.pattern_to_use(state, tx.user_id, id)
    state.printed.remove((tx.user_id, id))
    http.empty(204)
  })
}

// For a sheet that was lost, or cut down to a smaller size.
fn forget_sheet(
  caller: SignedIn<Text>,
  request: Request,
  id: Str,
  row: Position,
  column: Position,
) -> Response {
  database.write(request, caller, (state, tx) => {
    _ = access.pattern_to_use(state, tx.user_id, id)
    var revisions = access.printed_by_writer(state, tx, id)
    _ = error.found(revisions.swap_remove(Cell { row, column }))
    state.set_printed((tx.user_id, id), revisions)
    http.empty(204)
  })
}
