// What each table's rows hold.
part of state

pub type Title = Text where 1 <= it.char_count() <= 200
pub type SizeName = Text where 1 <= it.char_count() <= 20

// A sewer chooses a piece and its size as in "sleeve:M".
pub type PieceName = Text where 1 <= it.char_count() <= 60 and not it.contains(":")

// Patterns that were saved before there were drafts are published.
pub data Pattern { designer: Text, title: Title, layout: Layout, is_published: Bool = true }

pub data PatternIndexes { designer: store.Index<Text> }

pub PatternIndexes is store.Indexes<Text, Pattern> {
  fn add_keys(edit self, _id: Text, pattern: Pattern) { @designer.add(pattern.designer) }
}

// `resends` counts the fresh copies of its file that it has been given at this revision.
pub data Sheet { file: attachments.File, media_type: Text, revision: Revision, resends: Int = 0 }

// The revision at which each cell's sheet was last removed, so that a later file there gets a new
// one. A pattern has one such row, since a row for each cell would make the largest pattern too
// many rows to publish or delete in one change.
pub data RemovedSheets { revisions: Map<Cell, Revision> }

// It has no revision until it's published. `seen_revision` is its cell's last revision at the time
// that it was staged, or none if an older release staged it. `seen_resends` is from the same time.
pub data StagedSheet {
  file: attachments.File,
  media_type: Text,
  seen_revision: Int? = none,
  seen_resends: Int = 0,
}

pub data Piece { outlines: Map<SizeName, Outline> }

pub fn Piece.is_on(self, layout: Layout) -> Bool {
  @outlines.all((_, outline) => layout.holds(outline))
}

pub fn Piece.corner_count(self) -> Int { @outlines.map((_, outline) => outline.size).sum() }

pub type PieceChange = drawn(Piece) | removed

// What the real piece was when a change to it was staged. Older releases didn't record that.
pub type SeenPiece = unknown | absent | fingerprint([u8; 32])

pub data StagedPiece { change: PieceChange, seen: SeenPiece }

pub StagedPiece is store.Row {
  version = 2
  fn upgrade(take old: PieceChange) -> StagedPiece { StagedPiece { change: old, seen: :unknown } }
}

// The revision that a sewer last printed, of each sheet of one pattern.
pub data Printed { revisions: Map<Cell, Revision> }
