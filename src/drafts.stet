// The routes for a draft as a whole. Those that stage a sheet or a piece are with the other routes
// for sheets and pieces.
import json { Json }
import server/http { Request, Response, SignedIn }
import server/verbs { Verbs }
import ./access
import ./drafting { Draft }
import ./layout { Position, Revision }
import ./sheets
import ./state { database, State }

pub fn add_routes(edit router: http.Router<Text>) {
  router.write("DELETE /patterns/:id/draft", discard)

  // With a time limit, a request that lets others run may use as much CPU time as it needs.
  router.with(http.Options { time_limit: 5m }, group => {
    group.read("GET /patterns/:id/draft", show)
  })
}

// What publishing would do now.
data Preview is Json {
  published: Bool,
  sheets: List<ChangedSheet>,
  pieces: List<Text>,
  removed: List<Text>,
  missing: List<MissingSheet>,
}

data ChangedSheet { row: Position, column: Position, revision: Revision }
data MissingSheet { row: Position, column: Position, needed_by: Text }

fn show(caller: SignedIn<Text>, request: Request, id: Str) -> Preview {
  database.read(request, state => {
    draft = access.draft_for_caller(state, caller, id)
    staged = draft.staged_names(state)
    Preview {
      published: access.pattern_to_use(state, caller.id, id).is_published,
      sheets: changed_sheets(state, draft),
      pieces: staged.filter(name => draft.has_piece(state, name)),
      removed: staged.filter(
        name => not draft.has_piece(state, name) and state.pieces.has((caller.id, id, name))
      ),
      missing: missing_sheets(state, draft),
    }
  })
}

fn changed_sheets(state: State, draft: Draft) -> List<ChangedSheet> {
  draft.staged_cells(state).filter_map(cell => {
    current = state.sheets.get((draft.designer(), draft.id, cell))
    revision = sheets.revision_with(current, try draft.staged_sheet(state, cell)?.file)
    if current?.revision == revision { return none }
    ChangedSheet { row: cell.row, column: cell.column, revision }
  })
}

fn missing_sheets(state: State, draft: Draft) -> List<MissingSheet> {
  empty_cells = draft.empty_cells(state)
  missing = draft.missing(state, draft.piece_names(state), empty_cells)
  empty_cells.filter_map(cell => MissingSheet {
    row: cell.row,
    column: cell.column,
    needed_by: try missing.get(cell),
  })
}

fn discard(caller: SignedIn<Text>, request: Request, id: Str) -> Response {
  database.write(request, caller, (state, tx) => {
    _ = access.pattern_to_change(state, tx, id)
    state.empty_draft(tx.user_id, id)
    http.empty(204)
  })
}
