// The stored data: its tables, and how to look things up in them. Its parts are in src/state/.
part state/edits, state/fingerprints, state/invariants, state/quotas, state/rows, state/rules

import sha256
import server/attachments
import server/private_rows { Private }
import server/saved_state { Tx }
import server/store
import ./geometry { Outline }
import ./layout { Cell, Layout, Revision }

// Every table but `patterns` is keyed first by the member whose row it is. The keys are tuples,
// since the store can't list the rows under a record's first fields. Take one apart by these names,
// as in `(designer, id, cell) = key`. A function about one row takes its key, and one about a whole
// pattern takes its designer and its id.
pub type Designer = Text
pub type Sewer = Text
pub type PatternId = Text

pub type PatternKey = (Designer, PatternId)
pub type SheetKey = (Designer, PatternId, Cell)
pub type PieceKey = (Designer, PatternId, Text)  // The last part is the piece's name.
pub type PrintedKey = (Sewer, PatternId)

pub type State {
  pub patterns: store.Table<PatternId, Pattern, store.InMemory, PatternIndexes> = store.Table(),
  pub sheets: store.Table<SheetKey, Sheet> = store.Table(),
  pub removed_sheets: store.Table<PatternKey, RemovedSheets> = store.Table(),
  pub pieces: store.Table<PieceKey, Piece, store.InMemory, PieceTotals> = store.Table(),
  pub draft_sheets: store.Table<SheetKey, Private<StagedSheet>> = store.Table(),
  pub draft_pieces: store.Table<PieceKey, Private<StagedPiece>, store.InMemory, PieceTotals> =
    store.Table(),
  pub printed: store.Table<PrintedKey, Private<Printed>> = store.Table(),
}

pub State is store.Tables

pub const database = saved_state.Database<State>.new()

// The current revision of each sheet that has been uploaded, in reading order.
pub fn State.revisions(self, designer: Str, id: Str) -> Map<Cell, Revision> {
  claim every cell: Cell {
    result.get(cell) == @sheets.row((designer, id, cell))?.revision
  }

  rows = @sheets.all().under((designer, id)).to_list()
  Map.of(rows, (((_, _, cell), sheet)) => (cell, sheet.revision))
}

// The revision of the last file that a cell had, even if that's been removed. It's 0 if it has had
// none.
pub fn State.last_revision(self, key: SheetKey) -> Int {
  if @sheets.get(key) is some(sheet) { return sheet.revision }
  (designer, id, cell) = key
  @removed_sheets.read((designer, id), removed => removed.revisions.get(cell) else 0) else 0
}

// Returns none unless the member has a pattern with that id.
fn State.layout(self, designer: Str, id: Str) -> Layout? {
  pattern = try @patterns.get(id)
  if pattern.designer == designer { pattern.layout } else { none }
}
