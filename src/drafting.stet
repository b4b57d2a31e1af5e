// A pattern's draft: the changes that its designer has staged, and the pattern as drafted.
import server/private_rows { Private, Reader }
import ./layout { Cell, Layout }
import ./state { Piece, StagedPiece, StagedSheet, State, needs_sheet }

// The right to read one pattern's draft, which access.stet gives to its designer.
pub check Draft { reader: Reader, pub readonly id: Text, pub readonly layout: Layout }

pub fn Draft.new(take reader: Reader, id: Str, layout: Layout) -> Draft {
  Draft { reader, id, layout }
}

pub fn Draft.designer(self) -> Str { @reader.owner }

fn Draft.open<T: Copy + Owned>(self, stored: Private<T>) -> T {
  stored.read(@reader) else panic("a draft's row is kept under its owner")
}

// The cells that have a staged file, in reading order.
pub fn Draft.staged_cells(self, state: State) -> List<Cell> {
  claim every cell: Cell {
    result.has(cell) == state.draft_sheets.has((@designer(), @id, cell))
  }

  claim result.all_distinct(cell => cell)

  state.draft_sheets.keys_in(:under((@designer(), @id))).map(((_, _, cell)) => cell)
}

pub fn Draft.staged_sheet(self, state: State, cell: Cell) -> StagedSheet? {
  @open(try state.draft_sheets.get((@designer(), @id, cell)))
}

// The cells that have no file as drafted, in reading order.
pub fn Draft.empty_cells(self, state: State) -> List<Cell> {
  claim every cell: Cell {
    result.has(cell)
      == (@layout.has(cell) and not state.has_file_as_drafted((@designer(), @id, cell)))
  }

  @layout.cells().filter(cell => {
    key = (@designer(), @id, cell)
    not state.sheets.has(key) and not state.draft_sheets.has(key)
  })
}

// The names of the pieces that are staged or would be removed, in order.
pub fn Draft.staged_names(self, state: State) -> List<Text> {
  claim every name: Text {
    result.has(name) == state.draft_pieces.has((@designer(), @id, name))
  }

  claim result.all_distinct(name => name)

  state.draft_pieces.keys_in(:under((@designer(), @id))).map(((_, _, name)) => name)
}

// Whether there's such a piece as drafted. Unlike `piece`, this copies no outlines.
pub fn Draft.has_piece(self, state: State, name: Str) -> Bool {
  claim result == (state.piece_as_drafted((@designer(), @id, name)) is not none)

  key = (@designer(), @id, name)
  state.draft_pieces.read(key, stored => stored.read(@reader)?.change is some(:drawn(_)))
    else state.pieces.has(key)
}

// The name of each piece as drafted.
pub fn Draft.piece_names(self, state: State) -> List<Text> {
  claim every name: Text {
    result.has(name) == (state.piece_as_drafted((@designer(), @id, name)) is not none)
  }

  current = state.pieces.keys_in(:under((@designer(), @id))).map(((_, _, name)) => name)
  Set.of(current + @staged_names(state)).keys().filter(name => @has_piece(state, name))
}

// The piece as drafted, if there is one.
pub fn Draft.piece(self, state: State, name: Str) -> Piece? {
  claim identical(result, state.piece_as_drafted((@designer(), @id, name)))

  key = (@designer(), @id, name)
  stored = state.draft_pieces.get(key) else return state.pieces.get(key)
  if @open(stored).change is :drawn(piece) { piece } else { none }
}

// The cells where publishing would replace a sheet that's newer than the staged file, in reading
// order.
pub fn Draft.overtaken_cells(self, state: State) -> List<Cell> {
  claim every cell: Cell {
    result.has(cell) == state.sheet_is_overtaken((@designer(), @id, cell))
  }

  @staged_cells(state).filter(cell => {
    staged = @staged_sheet(state, cell) else return false
    sheet = state.sheets.get((@designer(), @id, cell)) else return false
    seen = staged.seen_revision else return false
    sheet.revision > seen and sheet.file.sha256 != staged.file.sha256
  })
}

// The pieces that publishing would replace or remove, and that didn't have their outlines when that
// was staged, in order.
pub fn Draft.overtaken_names(self, state: State) -> List<Text> {
  claim every name: Text {
    result.has(name) == state.piece_is_overtaken((@designer(), @id, name))
  }

  @staged_names(state).filter(name => {
    key = (@designer(), @id, name)
    staged = @open(state.draft_pieces.get(key) else return false)
    state.pieces.read(key, piece => is_overtaken_by(staged, piece)) else false
  })
}

fn is_overtaken_by(staged: StagedPiece, real: Piece) -> Bool {
  if staged.change is :drawn(piece) and piece == real { return false }
  match staged.seen {
    :unknown => false
    :absent => true
    :fingerprint(seen) => seen != real.fingerprint()
  }
}

// Each of the empty cells that one of the named pieces needs, with a choice that needs it, such as
// "sleeve:M". For the largest pattern this takes many seconds.
pub fn Draft.missing(self, state: State, names: [Text], empty_cells: [Cell]) -> Map<Cell, Text> {
  claim every cell: Cell {
    result.has(cell)
      == (empty_cells.has(cell) and any name in names {
        needs_sheet(state.piece_as_drafted((@designer(), @id, name)), @layout, cell)
      })
  }

  var needed_by = Map<Cell, Text>()
  for name in names {
    add_needs(edit needed_by, @layout, empty_cells, name, @piece(state, name) else continue)
  }

  needed_by
}

fn add_needs(
  edit needed_by: Map<Cell, Text>,
  layout: Layout,
  cells: [Cell],
  name: Str,
  piece: Piece,
) {
  claim every cell: Cell {
    needed_by.has(cell)
      == ((old needed_by).has(cell) or (cells.has(cell) and needs_sheet(piece, layout, cell)))
  }

  for size, outline in piece.outlines {
    spec earlier = needed_by
    for done, cell in cells {
      invariant every other: Cell {
        needed_by.has(other)
          == (earlier.has(other) or (cells[..done].has(other) and layout.needs(outline, other)))
      }

      if not needed_by.has(cell) and layout.is_touched(outline, cell) {
        needed_by[cell] = "{name}:{size}"
      }
    }
  }
}
