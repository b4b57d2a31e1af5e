// A pattern's draft: the changes that its designer has staged, and the pattern as drafted.
import server/private_rows { Private, Reader }
import ./layout { Cell, Layout }
import ./state { Piece, StagedSheet, State }

// The right to read one pattern's draft, which access.stet gives to its designer.
pub check Draft { reader: Reader, pub readonly id: Text, pub readonly layout: Layout }

pub fn Draft.new(take reader: Reader, id: Str, layout: Layout) -> Draft {
  Draft { reader, id, layout }
}

pub fn Draft.designer(self) -> Str { @reader.owner }

fn Draft.open<T: Copy + Owned>(self, stored: Private<T>) -> T {
  stored.read(@reader) else panic("a draft's row is kept under its owner")
}

pub fn Draft.staged_sheet(self, state: State, cell: Cell) -> StagedSheet? {
  @open(try state.draft_sheets.get((@designer(), @id, cell)))
}

// The piece as drafted, if there is one.
pub fn Draft.piece(self, state: State, name: Str) -> Piece? {
  key = (@designer(), @id, name)
  stored = state.draft_pieces.get(key) else return state.pieces.get(key)
  if @open(stored) is :drawn(piece) { piece } else { none }
}
