// The routes for a draft as a whole. Those that stage a sheet or a piece are with the other routes
// for sheets and pieces.
import json { Json }
import server/http { Request, Response, SignedIn }
import server/saved_state
import server/verbs { Verbs }
import ./access
import ./drafting { Draft }
import ./layout { Position, Revision }
import ./publishing { Checked }
import ./revisions
import ./state { database, State }

pub fn add_routes(edit router: http.Router<Text>) {
  router.write("DELETE /patterns/:id/draft", discard)

  // With a time limit, a request that lets others run may use as much CPU time as it needs.
  router.with(http.Options { time_limit: 5m }, group => {
    group.read("GET /patterns/:id/draft", show)
    group.write("POST /patterns/:id/draft/publish", publish)
  })
}

// What publishing would do now.
data Preview is Json {
  published: Bool,
  sheets: List<ChangedSheet>,
  pieces: List<Text>,
  removed: List<Text>,
  missing: List<MissingSheet>,
  overtaken: Overtaken,
}

data ChangedSheet { row: Position, column: Position, revision: Revision }
data MissingSheet { row: Position, column: Position, needed_by: Text }
data OvertakenSheet { row: Position, column: Position }
data Overtaken { sheets: List<OvertakenSheet>, pieces: List<Text> }

fn show(caller: SignedIn<Text>, request: Request, id: Str) -> Preview {
  database.read(request, state => {
    draft = access.draft_for_caller(state, caller, id)
    staged = draft.staged_names(state)
    Preview {
      published: access.pattern_to_use(state, caller.id, id).is_published,
      sheets: changed_sheets(state, draft),
      pieces: staged.filter(name => draft.has_piece(state, name)),
      removed: staged.filter(
        name => not draft.has_piece(state, name) and state.pieces.has((caller.id, id, name))
      ),
      missing: missing_sheets(state, draft),
      overtaken: Overtaken {
        sheets: draft.overtaken_cells(state)
          .map(cell => OvertakenSheet { row: cell.row, column: cell.column }),
        pieces: draft.overtaken_names(state),
      },
    }
  })
}

fn changed_sheets(state: State, draft: Draft) -> List<ChangedSheet> {
  draft.staged_cells(state).filter_map(cell => {
    staged = try draft.staged_sheet(state, cell)
    revision = try revisions.new_revision(state, (draft.designer(), draft.id, cell), staged.file)
    ChangedSheet { row: cell.row, column: cell.column, revision }
  })
}

fn missing_sheets(state: State, draft: Draft) -> List<MissingSheet> {
  empty_cells = draft.empty_cells(state)
  missing = draft.missing(state, draft.piece_names(state), empty_cells)
  empty_cells.filter_map(cell => MissingSheet {
    row: cell.row,
    column: cell.column,
    needed_by: try missing.get(cell),
  })
}

// The write returns this status to ask for a check. It's never sent.
const needs_check = 425

// A small pattern takes one write. A large one is checked and then tried again, which is repeated
// only if its designer has changed much of it meanwhile.
fn publish(caller: SignedIn<Text>, request: Request, id: Str) -> Response {
  var checked: Checked? = none
  loop {
    response = database.write(request, caller, (state, tx) => {
      draft = access.draft_for_writer(state, tx, id)
      if publishing.publish(edit state, draft, checked) { return http.empty(204) }
      tx.rollback()
      http.empty(needs_check)
    })

    if response.status != needs_check { return response }
    snapshot = database.state()
    checked = saved_state.read(request, snapshot, state => {
      publishing.check(snapshot, access.draft_for_caller(state, caller, id))
    })
  }
}

fn discard(caller: SignedIn<Text>, request: Request, id: Str) -> Response {
  database.write(request, caller, (state, tx) => {
    _ = access.pattern_to_change(state, tx, id)
    state.empty_draft(tx.user_id, id)
    http.empty(204)
  })
}
