// Makes a pattern as drafted the real one, in a single change.
//
// Every other writer waits for that change, and looking for a large pattern's missing sheets takes
// many seconds. So that's done beforehand, on a snapshot, and the change looks only at the pieces
// that differ from the snapshot's.
import error
import server/private_rows
import ./drafting { Draft }
import ./layout { Cell }
import ./sheets
import ./state { State, max_pieces_per_pattern }

// How many times a change may test an edge against a sheet. This many take some 30 ms.
const max_tests_in_change = 5_000_000

// A snapshot in which the pattern as drafted has all of its sheets.
pub type Checked { state: Frozen<State> }

// Fails if the draft couldn't be published in the snapshot.
pub fn check(snapshot: Frozen<State>, draft: Draft) -> Checked {
  state = snapshot.value
  refuse_missing(state, draft, names_to_publish(state, draft), draft.empty_cells(state))
  Checked { state: snapshot }
}

// Returns false, and changes nothing, if there's too much to check here that `checked` doesn't
// cover.
pub fn publish(edit state: State, draft: Draft, checked: Checked?) -> Bool {
  empty_cells = draft.empty_cells(state)
  var names = names_to_publish(state, draft)
  if checked is some(earlier) { names = earlier.unchecked(state, draft, names, empty_cells) }

  corners = names.sum(name => draft.piece(state, name)?.corner_count() else 0)
  if corners * empty_cells.size > max_tests_in_change { return false }
  refuse_missing(state, draft, names, empty_cells)

  put_sheets(edit state, draft)
  put_pieces(edit state, draft)
  state.empty_draft(draft.designer(), draft.id)
  _ = state.patterns.update(draft.id, pattern => { pattern.is_published = true })
  true
}

// The name of each piece as drafted. It fails if there are too many.
fn names_to_publish(state: State, draft: Draft) -> List<Text> {
  names = draft.piece_names(state)
  if names.size > max_pieces_per_pattern { fail error.conflict("The pattern has too many pieces.") }
  names
}

// Those of the named pieces that might need one of the empty cells, for all that the snapshot
// shows.
fn Checked.unchecked(
  self,
  state: State,
  draft: Draft,
  names: [Text],
  empty_cells: [Cell],
) -> List<Text> {
  were_empty = Set.of(draft.empty_cells(@state.value))
  if empty_cells.any(cell => not were_empty.has(cell)) { return names }
  names.filter(name => draft.piece(state, name) != draft.piece(@state.value, name))
}

fn refuse_missing(state: State, draft: Draft, names: [Text], empty_cells: [Cell]) {
  missing = draft.missing(state, names, empty_cells)
  if empty_cells.first_where(cell => missing.has(cell)) is some(cell) {
    fail error.conflict(
      "a piece needs the sheet at row {cell.row}, column {cell.column}",
      code: "missing_sheet",
    )
  }
}

// In `after`, the row has any file that's staged for it in this draft, and is otherwise unchanged.
spec fn has_drafted_sheet(
  before: State,
  after: State,
  draft: Draft,
  key: (Text, Text, Cell),
) -> Bool {
  (was, now) = (before.sheets.row(key), after.sheets.row(key))
  if key.0 != draft.designer() or key.1 != draft.id { return identical(now, was) }
  stored = before.draft_sheets.row(key) else return identical(now, was)
  staged = stored.read(private_rows.read_as(key.0)) else return false
  draft.layout.has(key.2) and sheets.takes_file(was, staged.file, staged.media_type, now)
}

fn put_sheets(edit state: State, draft: Draft) {
  claim every key: (Text, Text, Cell) { has_drafted_sheet(old state, state, draft, key) }

  cells = draft.staged_cells(state)
  for done, cell in cells {
    invariant every key: (Text, Text, Cell) {
      if cells[done..].has(key.2) {
        identical(state.sheets.row(key), (old state).sheets.row(key))
      } else {
        has_drafted_sheet(old state, state, draft, key)
      }
    }

    staged = draft.staged_sheet(state, cell) else panic("the cell has a staged file")
    if not draft.layout.has(cell) { panic("a draft lies on its pattern's grid") }
    _ = sheets.save(edit state, (draft.designer(), draft.id, cell), staged.file, staged.media_type)
  }
}

fn put_pieces(edit state: State, draft: Draft) {
  for name in draft.staged_names(state) {
    key = (draft.designer(), draft.id, name)
    if draft.piece(state, name) is some(piece) {
      if not piece.is_on(draft.layout) { panic("a draft lies on its pattern's grid") }
      state.pieces.put(key, piece)
    } else {
      state.pieces.remove(key)
    }
  }
}
