// What's true of the stored data as a whole. `State.rules` proves that every change keeps it so,
// and none of this runs.
part of state

// The revision of a sheet that a sewer last printed, if any.
pub spec fn State.printout(self, key: PrintedKey, cell: Cell) -> Revision? {
  (sewer, _) = key
  stored = try @printed.row(key)
  stored.read(private_rows.read_as(sewer))?.revisions.get(cell)
}

pub spec fn State.sheet(self, id: Str, cell: Cell) -> Sheet? {
  pattern = try @patterns.row(id)
  @sheets.row((pattern.designer, id, cell))
}

// The piece that a pattern has with its draft laid over it, if any.
pub spec fn State.piece_as_drafted(self, key: PieceKey) -> Piece? {
  (designer, _, _) = key
  stored = @draft_pieces.row(key) else return @pieces.row(key)
  change = stored.read(private_rows.read_as(designer))?.change
  if change is some(:drawn(piece)) { piece } else { none }
}

pub spec fn State.has_file_as_drafted(self, key: SheetKey) -> Bool {
  @sheets.has(key) or @draft_sheets.has(key)
}

// Some part of the piece, in some size, is on the sheet.
pub spec fn needs_sheet(piece: Piece?, layout: Layout, cell: Cell) -> Bool {
  piece is some(drawn) and any _, outline in drawn.outlines { layout.needs(outline, cell) }
}

// As drafted, a piece needs the sheet and it has no file.
pub spec fn State.is_missing(self, key: SheetKey, layout: Layout) -> Bool {
  (designer, id, cell) = key
  not @has_file_as_drafted(key) and any name: Text {
    needs_sheet(@piece_as_drafted((designer, id, name)), layout, cell)
  }
}

// The sheet has another file than the staged one, and has got its revision since that was staged.
pub spec fn State.sheet_is_overtaken(self, key: SheetKey) -> Bool {
  (designer, _, _) = key
  @draft_sheets.row(key)?.read(private_rows.read_as(designer)) is some(staged)
    and @sheets.row(key) is some(sheet)
    and sheet.file.sha256 != staged.file.sha256
    and staged.seen_revision is some(seen)
    and seen < sheet.revision
}

// The piece is neither as it's drafted, nor as it was when that was staged.
pub spec fn State.piece_is_overtaken(self, key: PieceKey) -> Bool {
  (designer, _, _) = key
  @draft_pieces.row(key)?.read(private_rows.read_as(designer)) is some(staged)
    and @pieces.row(key) is some(piece)
    and @piece_as_drafted(key) != piece
    and staged.seen is not :unknown
    and staged.seen != @see_piece(key)
}

pub spec fn State.outlines_are_on_grids(self) -> Bool {
  every key: PieceKey {
    (designer, id, _) = key
    if @pieces.row(key) is some(piece) {
      @patterns.row(id) is some(pattern)
        and pattern.designer == designer
        and piece.is_on(pattern.layout)
    }
  }
}

// Nobody has a printout of a revision that's yet to come. Those of deleted patterns don't matter.
spec fn State.no_printout_is_ahead(self) -> Bool {
  every key: (Sewer, PatternId, Cell) {
    (sewer, id, cell) = key
    if @printout((sewer, id), cell) is some(revision) and @patterns.row(id) is some(pattern) {
      revision <= @last_revision((pattern.designer, id, cell))
    }
  }
}

// A new pattern doesn't take over a deleted one's printouts. That's left to `tx.new_id`.
spec fn new_ids_are_fresh(before: State, after: State) -> Bool {
  every key: PrintedKey {
    (_, id) = key
    if before.printed.has(key) and after.patterns.has(id) { before.patterns.has(id) }
  }
}

// When a cell gets a new file, no printout that anyone had counts as one of it. That includes a
// cell whose sheet was removed earlier.
spec fn replaced_sheets_are_unprinted(before: State, after: State) -> Bool {
  every key: (Sewer, PatternId, Cell) {
    (sewer, id, cell) = key
    if before.patterns.has(id) and after.sheet(id, cell) is some(now) {
      before.sheet(id, cell)?.file.sha256 == now.file.sha256
        or before.printout((sewer, id), cell) != now.revision
    }
  }
}

pub proof fn new_state_is_valid() {
  claim State {}.outlines_are_on_grids() and State {}.no_printout_is_ahead()
}
