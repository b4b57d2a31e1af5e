// The stored data: its tables, and how to look things up in them. Its parts are in src/state/.
part state/edits, state/fingerprints, state/invariants, state/quotas, state/rows, state/rules

import sha256
import server/attachments
import server/private_rows { Private }
import server/saved_state { Tx }
import server/store
import ./geometry { Outline }
import ./layout { Cell, Layout, Revision }

pub type State {
  pub patterns: store.Table<Text, Pattern, store.InMemory, PatternIndexes> = store.Table(),
  // By designer, pattern and cell.
  pub sheets: store.Table<(Text, Text, Cell), Sheet> = store.Table(),
  // By designer and pattern.
  pub removed_sheets: store.Table<(Text, Text), RemovedSheets> = store.Table(),
  // By designer, pattern and name.
  pub pieces: store.Table<(Text, Text, Text), Piece, store.InMemory, PieceTotals> = store.Table(),
  // Each pattern's draft, with the keys of `sheets` and `pieces`.
  pub draft_sheets: store.Table<(Text, Text, Cell), Private<StagedSheet>> = store.Table(),
  pub draft_pieces: store.Table<(
    Text,
    Text,
    Text,
  ), Private<StagedPiece>, store.InMemory, PieceTotals> = store.Table(),
  // By sewer and pattern.
  pub printed: store.Table<(Text, Text), Private<Printed>> = store.Table(),
}

pub State is store.Tables

pub const database = saved_state.Database<State>.new()

// The current revision of each sheet that has been uploaded, in reading order.
pub fn State.revisions(self, designer: Str, id: Str) -> Map<Cell, Revision> {
  claim every cell: Cell {
    result.get(cell) == @sheets.row((designer, id, cell))?.revision
  }

  Map.of(@sheets.all().under((designer, id)).to_list(), ((key, sheet)) => (key.2, sheet.revision))
}

// The revision of the last file that a cell had, even if that's been removed. It's 0 if it has had
// none.
pub fn State.last_revision(self, key: (Text, Text, Cell)) -> Int {
  if @sheets.get(key) is some(sheet) { return sheet.revision }
  @removed_sheets.read((key.0, key.1), removed => removed.revisions.get(key.2) else 0) else 0
}

// Returns none unless the member has a pattern with that id.
fn State.layout(self, designer: Str, id: Str) -> Layout? {
  pattern = try @patterns.get(id)
  if pattern.designer == designer { pattern.layout } else { none }
}
