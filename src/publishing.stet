// Makes a pattern as drafted the real one, in a single change.
//
// Every other writer waits for that change, and looking for a large pattern's missing sheets takes
// many seconds. So that's done beforehand, on a snapshot, and the change looks only at the pieces
// that differ from the snapshot's.
import error
import server/private_rows
import ./drafting { Draft }
import ./layout { Cell, Layout }
import ./revisions
import ./state { PieceKey, SheetKey, State, max_pieces_per_pattern, needs_sheet, too_many_pieces }

// How many times a change may test an edge against a sheet. This many take some 30 ms.
const max_tests_in_change = 5_000_000

// A snapshot in which the pattern as drafted has all of its sheets.
pub type Checked { state: Frozen<State>, designer: Text, id: Text, layout: Layout }
  claim every cell: Cell { not @state.value.is_missing((@designer, @id, cell), @layout) }

// Fails if the snapshot's draft has too many pieces, or a missing sheet.
pub fn check(snapshot: Frozen<State>, draft: Draft) -> Checked {
  state = snapshot.value
  refuse_missing(state, draft, names_to_publish(state, draft), draft.empty_cells(state))
  Checked { state: snapshot, designer: draft.designer(), id: draft.id, layout: draft.layout }
}

// Returns false, and changes nothing, if there's too much to check here that `checked` doesn't
// cover.
pub fn publish(edit state: State, draft: Draft, checked: Checked?) -> Bool {
  // Just after publishing, every piece in every size has all of its sheets.
  claim if succeeds and result {
    every name: Text {
      every cell: Cell {
        if needs_sheet(state.pieces.row((draft.designer(), draft.id, name)), draft.layout, cell) {
          state.sheets.has((draft.designer(), draft.id, cell))
        }
      }
    }
  }

  // The whole draft is put in, and no other piece or sheet changes.
  claim if succeeds and result {
    (every key: SheetKey { has_drafted_sheet(old state, state, draft, key) })
      and every key: PieceKey { has_drafted_piece(old state, state, draft, key) }
  }

  // Nothing is lost that's newer than its last staging.
  claim if succeeds and result {
    (every key: SheetKey { keeps_newer_sheet(old state, state, key) })
      and every key: PieceKey { keeps_newer_piece(old state, state, key) }
  }

  // Or else nothing is.
  claim if fails or not result { identical(state, old state) }

  // It's refused only for too many pieces, an overtaken change or a missing sheet.
  claim if fails {
    draft.piece_names(old state).size > max_pieces_per_pattern
      or is_overtaken(old state, draft)
      or any cell: Cell {
        (old state).is_missing((draft.designer(), draft.id, cell), draft.layout)
      }
  }

  empty_cells = draft.empty_cells(state)
  var names = names_to_publish(state, draft)
  if checked is some(earlier) { names = earlier.unchecked(state, draft, names, empty_cells) }

  corners = names.sum(name => draft.piece(state, name)?.corner_count() else 0)
  if corners * empty_cells.size > max_tests_in_change { return false }
  refuse_missing(state, draft, names, empty_cells)
  refuse_overtaken(state, draft)

  put_sheets(edit state, draft)
  put_pieces(edit state, draft)
  state.empty_draft(draft.designer(), draft.id)
  _ = state.patterns.update(draft.id, pattern => { pattern.is_published = true })
  true
}

// The name of each piece as drafted. It fails if there are too many.
fn names_to_publish(state: State, draft: Draft) -> List<Text> {
  names = draft.piece_names(state)
  if names.size > max_pieces_per_pattern { fail error.conflict("{too_many_pieces}") }
  names
}

// Those of the named pieces that might need one of the empty cells, for all that the snapshot
// shows.
fn Checked.unchecked(
  self,
  state: State,
  draft: Draft,
  names: [Text],
  empty_cells: [Cell],
) -> List<Text> {
  require @designer == draft.designer() and @id == draft.id and @layout == draft.layout
  claim every name in names {
    every cell in empty_cells {
      if needs_sheet(state.piece_as_drafted((@designer, @id, name)), @layout, cell) {
        result.has(name)
      }
    }
  }

  were_empty = Set.of(draft.empty_cells(@state.value))
  if empty_cells.any(cell => not were_empty.has(cell)) { return names }
  names.filter(name => draft.piece(state, name) != draft.piece(@state.value, name))
}

fn refuse_missing(state: State, draft: Draft, names: [Text], empty_cells: [Cell]) {
  claim fails == any cell in empty_cells {
    any name in names {
      needs_sheet(state.piece_as_drafted((draft.designer(), draft.id, name)), draft.layout, cell)
    }
  }

  missing = draft.missing(state, names, empty_cells)
  if empty_cells.first_where(cell => missing.has(cell)) is some(cell) {
    fail error.conflict(
      "a piece needs the sheet at row {cell.row}, column {cell.column}",
      code: "missing_sheet",
    )
  }
}

// If the sheet's file was taken away, its revision was there by the time that the change was
// staged.
spec fn keeps_newer_sheet(before: State, after: State, key: SheetKey) -> Bool {
  (designer, _, _) = key
  was = before.sheets.row(key) else return true
  if after.sheets.row(key)?.file.sha256 == was.file.sha256 { return true }
  staged = before.draft_sheets.row(key)?.read(private_rows.read_as(designer)) else return false
  seen = staged.seen_revision else return true
  was.revision <= seen
}

// If the piece's outlines were taken away, they're the ones that it had when the change was staged.
spec fn keeps_newer_piece(before: State, after: State, key: PieceKey) -> Bool {
  (designer, _, _) = key
  was = before.pieces.row(key) else return true
  if after.pieces.row(key) == was { return true }
  staged = before.draft_pieces.row(key)?.read(private_rows.read_as(designer)) else return false
  staged.seen is :unknown or staged.seen == before.see_piece(key)
}

spec fn is_overtaken(state: State, draft: Draft) -> Bool {
  (any cell: Cell { state.sheet_is_overtaken((draft.designer(), draft.id, cell)) })
    or any name: Text { state.piece_is_overtaken((draft.designer(), draft.id, name)) }
}

fn refuse_overtaken(state: State, draft: Draft) {
  claim fails == is_overtaken(state, draft)

  if draft.overtaken_cells(state).first() is some(cell) {
    fail error.conflict(
      "the sheet at row {cell.row}, column {cell.column} is newer than the file that's staged there",
      code: "overtaken",
    )
  }

  if draft.overtaken_names(state).first() is some(name) {
    refusal = error.conflict("the piece is newer than the change that's staged", code: "overtaken")
    fail error.with_field(refusal, name)
  }
}

// In `after`, the row has any file that's staged for it in this draft, in the copy that was sent
// last, and is otherwise unchanged.
spec fn has_drafted_sheet(before: State, after: State, draft: Draft, key: SheetKey) -> Bool {
  (designer, id, cell) = key
  (was, now) = (before.sheets.row(key), after.sheets.row(key))
  if designer != draft.designer() or id != draft.id { return identical(now, was) }
  stored = before.draft_sheets.row(key) else return identical(now, was)
  staged = stored.read(private_rows.read_as(designer)) else return false
  draft.layout.has(cell) and revisions.takes_staged_file(before, key, staged, now)
}

fn put_sheets(edit state: State, draft: Draft) {
  claim every key: SheetKey { has_drafted_sheet(old state, state, draft, key) }

  cells = draft.staged_cells(state)
  for done, cell in cells {
    invariant every key: SheetKey {
      (_, _, its_cell) = key
      if cells[done..].has(its_cell) {
        identical(state.sheets.row(key), (old state).sheets.row(key))
      } else {
        has_drafted_sheet(old state, state, draft, key)
      }
    }

    staged = draft.staged_sheet(state, cell) else panic("the cell has a staged file")
    if not draft.layout.has(cell) { panic("a draft lies on its pattern's grid") }
    revisions.save_staged(edit state, (draft.designer(), draft.id, cell), staged)
  }
}

// In `after`, the row is as drafted if it's of this draft's pattern, and is otherwise unchanged.
spec fn has_drafted_piece(before: State, after: State, draft: Draft, key: PieceKey) -> Bool {
  (designer, id, _) = key
  is_own = designer == draft.designer() and id == draft.id
  identical(
    after.pieces.row(key),
    if is_own { before.piece_as_drafted(key) } else { before.pieces.row(key) },
  )
}

fn put_pieces(edit state: State, draft: Draft) {
  claim every key: PieceKey { has_drafted_piece(old state, state, draft, key) }
  claim every key: PieceKey {
    identical(state.pieces.row(key), (old state).pieces.row(key))
      or state.pieces.row(key)?.is_on(draft.layout) != false
  }

  names = draft.staged_names(state)
  for done, name in names {
    invariant every key: PieceKey {
      (_, _, its_name) = key
      if names[done..].has(its_name) {
        identical(state.pieces.row(key), (old state).pieces.row(key))
      } else {
        has_drafted_piece(old state, state, draft, key)
      }
    }

    key = (draft.designer(), draft.id, name)
    if draft.piece(state, name) is some(piece) {
      if not piece.is_on(draft.layout) { panic("a draft lies on its pattern's grid") }
      state.pieces.put(key, piece)
    } else {
      state.pieces.remove(key)
    }
  }
}
