// The edits that take more than putting or removing one row.
part of state

pub fn State.stage_sheet(edit self, key: SheetKey, file: attachments.File, media_type: Str) {
  (designer, _, _) = key
  staged = StagedSheet {
    file,
    media_type,
    seen_revision: @last_revision(key),
    seen_resends: @sheets.get(key)?.resends else 0,
  }

  @draft_sheets.put(key, Private(designer, staged))
}

pub fn State.stage_piece(edit self, key: PieceKey, take change: PieceChange) {
  (designer, _, _) = key
  @draft_pieces.put(key, Private(designer, StagedPiece { change, seen: @see_piece(key) }))
}

// Returns false, and changes nothing, if the cell has no sheet.
pub fn State.remove_sheet(edit self, key: SheetKey) -> Bool {
  claim result == (old self).sheets.has(key)
  claim not @sheets.has(key)
  claim if not result { identical(self, old self) }

  // No other sheet changes, and no pattern, piece, draft or record of printing.
  claim @sheets.differs_only_at(old @sheets, key)
  claim identical(self, State { ..old self, sheets: @sheets, removed_sheets: @removed_sheets })

  // Nor does the revision that any cell's next file will get.
  claim every other: SheetKey { @last_revision(other) == (old self).last_revision(other) }

  sheet = @sheets.get(key) else return false
  (designer, id, cell) = key
  var removed = @removed_sheets.get((designer, id)) else RemovedSheets { revisions: Map() }
  removed.revisions[cell] = sheet.revision
  @removed_sheets.put((designer, id), removed)
  @sheets.remove(key)
  true
}

pub fn State.remove_pattern(edit self, designer: Str, id: Str) {
  @patterns.remove(id)
  _ = @sheets.remove_range(:under((designer, id)))
  @removed_sheets.remove((designer, id))
  _ = @pieces.remove_range(:under((designer, id)))
  @empty_draft(designer, id)
}

pub fn State.empty_draft(edit self, designer: Str, id: Str) {
  _ = @draft_sheets.remove_range(:under((designer, id)))
  _ = @draft_pieces.remove_range(:under((designer, id)))
}

// An empty record isn't kept, since it would count toward the sewer's quota.
pub fn State.set_printed(edit self, key: PrintedKey, take revisions: Map<Cell, Revision>) {
  (sewer, _) = key
  if revisions.is_empty() {
    @printed.remove(key)
  } else {
    @printed.put(key, Private(sewer, Printed { revisions }))
  }
}

// Deleting a pattern leaves its sewers' rows alone, since they're not the designer's to change.
// This keeps those from using up a sewer's quota.
pub fn State.forget_deleted_patterns(edit self, sewer: Str) {
  for key in @printed.keys_in(:under(sewer)) {
    (_, id) = key
    if not @patterns.has(id) { @printed.remove(key) }
  }
}

// Deletes some of what a removed member had, and returns whether there may be more. The library
// calls it as that member, in one change after another.
pub fn State.remove_some_of_member(edit self, edit tx: Tx, _member_id: Str) -> Bool {
  // A new table won't compile until it's listed here.
  State {
    patterns: _,
    sheets: _,
    removed_sheets: _,
    pieces: _,
    draft_sheets: _,
    draft_pieces: _,
    printed: _,
  } = self

  if @patterns.all_with_key(it => it.designer, tx.user_id).keys().first() is some(id) {
    @remove_pattern(tx.user_id, id)
    return true
  }

  _ = @printed.remove_range(:under(tx.user_id))
  false
}
