// The stored data, and the rules that every change to it follows.
part invariants

import sha256
import server/attachments
import server/private_rows { Private }
import server/saved_state { Tx }
import server/store
import ./geometry { Outline }
import ./layout { Cell, Layout, Revision }

// Each member's quotas.
const max_patterns = 1_000
const max_outlines = 50_000
const max_total_corners = 5_000_000
const max_printed_patterns = 2_000

// Every other writer waits while a change is made.
const max_rows_per_change = 5_000

// These keep a pattern and its draft small enough to publish or delete in one change.
pub const max_pieces_per_pattern = 1_000
const max_pieces_per_draft = 1_000

pub type Title = Text where 1 <= it.char_count() <= 200
pub type SizeName = Text where 1 <= it.char_count() <= 20

// A sewer chooses a piece and its size as in "sleeve:M".
pub type PieceName = Text where 1 <= it.char_count() <= 60 and not it.contains(":")

// Patterns that were saved before there were drafts are published.
pub data Pattern { designer: Text, title: Title, layout: Layout, is_published: Bool = true }

pub data PatternIndexes { designer: store.Index<Text> }

pub PatternIndexes is store.Indexes<Text, Pattern> {
  fn add_keys(edit self, _id: Text, pattern: Pattern) { @designer.add(pattern.designer) }
}

// `resends` counts the fresh copies of its file that it has been given at this revision.
pub data Sheet { file: attachments.File, media_type: Text, revision: Revision, resends: Int = 0 }

// The revision at which each cell's sheet was last removed, so that a later file there gets a new
// one. A pattern has one such row, since a row for each cell would make the largest pattern too
// many rows to publish or delete in one change.
pub data RemovedSheets { revisions: Map<Cell, Revision> }

// It has no revision until it's published. `seen_revision` is its cell's last revision at the time
// that it was staged, or none if an older release staged it. `seen_resends` is from the same time.
pub data StagedSheet {
  file: attachments.File,
  media_type: Text,
  seen_revision: Int? = none,
  seen_resends: Int = 0,
}

// Whether the sheet has been given this very file since it was staged.
pub fn Sheet.has_later_copy(self, staged: StagedSheet) -> Bool {
  is_newer = staged.seen_revision is some(seen) and @revision > seen
  @file.sha256 == staged.file.sha256 and (is_newer or @resends > staged.seen_resends)
}

pub data Piece { outlines: Map<SizeName, Outline> }

pub fn Piece.is_on(self, layout: Layout) -> Bool {
  @outlines.all((_, outline) => layout.holds(outline))
}

pub fn Piece.corner_count(self) -> Int { @outlines.map((_, outline) => outline.size).sum() }

// A hash of the outlines, whatever the order of their sizes. Drafts save it, so it mustn't change.
pub fn Piece.fingerprint(self) -> [u8; 32] {
  var bytes = List<u8>()
  for size in @outlines.keys().sorted() {
    outline = @outlines[size]
    bytes.put_be32(u32(size.size))
    bytes.extend(size)
    bytes.put_be32(u32(outline.size))
    for corner in outline {
      bytes.put_be32(u32(corner.x))
      bytes.put_be32(u32(corner.y))
    }
  }

  sha256.sha256(bytes)
}

pub type PieceChange = drawn(Piece) | removed

// What the real piece was when a change to it was staged. Older releases didn't record that.
pub type SeenPiece = unknown | absent | fingerprint([u8; 32])

pub data StagedPiece { change: PieceChange, seen: SeenPiece }

pub StagedPiece is store.Row {
  version = 2
  fn upgrade(take old: PieceChange) -> StagedPiece { StagedPiece { change: old, seen: :unknown } }
}

// What each designer's pieces count toward the quotas.
pub data PieceTotals { outlines: store.Index<Text>, corners: store.Index<Text> }

pub PieceTotals is store.Indexes<(Text, Text, Text), Piece> {
  fn add_keys(edit self, key: (Text, Text, Text), piece: Piece) {
    @outlines.add_amount(key.0, piece.outlines.size)
    @corners.add_amount(key.0, piece.corner_count())
  }
}

pub PieceTotals is store.Indexes<(Text, Text, Text), Private<StagedPiece>> {
  fn add_keys(edit self, key: (Text, Text, Text), staged: Private<StagedPiece>) {
    :drawn(piece) = staged.read_for_index(@outlines).change else return
    @outlines.add_amount(key.0, piece.outlines.size)
    @corners.add_amount(key.0, piece.corner_count())
  }
}

// The revision that a sewer last printed, of each sheet of one pattern.
pub data Printed { revisions: Map<Cell, Revision> }

pub type State {
  pub patterns: store.Table<Text, Pattern, store.InMemory, PatternIndexes> = store.Table(),
  // By designer, pattern and cell.
  pub sheets: store.Table<(Text, Text, Cell), Sheet> = store.Table(),
  // By designer and pattern.
  pub removed_sheets: store.Table<(Text, Text), RemovedSheets> = store.Table(),
  // By designer, pattern and name.
  pub pieces: store.Table<(Text, Text, Text), Piece, store.InMemory, PieceTotals> = store.Table(),
  // Each pattern's draft, with the keys of `sheets` and `pieces`.
  pub draft_sheets: store.Table<(Text, Text, Cell), Private<StagedSheet>> = store.Table(),
  pub draft_pieces: store.Table<(
    Text,
    Text,
    Text,
  ), Private<StagedPiece>, store.InMemory, PieceTotals> = store.Table(),
  // By sewer and pattern.
  pub printed: store.Table<(Text, Text), Private<Printed>> = store.Table(),
}

pub State is store.Tables

pub const database = saved_state.Database<State>.new()

// The current revision of each sheet that has been uploaded, in reading order.
pub fn State.revisions(self, designer: Str, id: Str) -> Map<Cell, Revision> {
  claim every cell: Cell {
    result.get(cell) == @sheets.row((designer, id, cell))?.revision
  }

  Map.of(@sheets.all().under((designer, id)).to_list(), ((key, sheet)) => (key.2, sheet.revision))
}

// The revision of the last file that a cell had, even if that's been removed. It's 0 if it has had
// none.
pub fn State.last_revision(self, key: (Text, Text, Cell)) -> Int {
  if @sheets.get(key) is some(sheet) { return sheet.revision }
  @removed_sheets.read((key.0, key.1), removed => removed.revisions.get(key.2) else 0) else 0
}

pub fn State.see_piece(self, key: (Text, Text, Text)) -> SeenPiece {
  @pieces.read(key, piece => SeenPiece.fingerprint(piece.fingerprint())) else :absent
}

pub fn State.stage_sheet(
  edit self,
  key: (Text, Text, Cell),
  file: attachments.File,
  media_type: Str,
) {
  staged = StagedSheet {
    file,
    media_type,
    seen_revision: @last_revision(key),
    seen_resends: @sheets.get(key)?.resends else 0,
  }

  @draft_sheets.put(key, Private(key.0, staged))
}

pub fn State.stage_piece(edit self, key: (Text, Text, Text), take change: PieceChange) {
  @draft_pieces.put(key, Private(key.0, StagedPiece { change, seen: @see_piece(key) }))
}

// Returns false, and changes nothing, if the cell has no sheet.
pub fn State.remove_sheet(edit self, designer: Str, id: Str, cell: Cell) -> Bool {
  claim result == (old self).sheets.has((designer, id, cell))
  claim not @sheets.has((designer, id, cell))
  claim if not result { identical(self, old self) }

  // No other sheet changes, and no pattern, piece, draft or record of printing.
  claim @sheets.differs_only_at(old @sheets, (designer, id, cell))
  claim identical(self, State { ..old self, sheets: @sheets, removed_sheets: @removed_sheets })

  // Nor does the revision that any cell's next file will get.
  claim every key: (Text, Text, Cell) { @last_revision(key) == (old self).last_revision(key) }

  sheet = @sheets.get((designer, id, cell)) else return false
  var removed = @removed_sheets.get((designer, id)) else RemovedSheets { revisions: Map() }
  removed.revisions[cell] = sheet.revision
  @removed_sheets.put((designer, id), removed)
  @sheets.remove((designer, id, cell))
  true
}

pub fn State.remove_pattern(edit self, designer: Str, id: Str) {
  @patterns.remove(id)
  _ = @sheets.remove_range(:under((designer, id)))
  @removed_sheets.remove((designer, id))
  _ = @pieces.remove_range(:under((designer, id)))
  @empty_draft(designer, id)
}

pub fn State.empty_draft(edit self, designer: Str, id: Str) {
  _ = @draft_sheets.remove_range(:under((designer, id)))
  _ = @draft_pieces.remove_range(:under((designer, id)))
}

// An empty record isn't kept, since it would count toward the sewer's quota.
pub fn State.set_printed(edit self, sewer: Str, id: Str, take revisions: Map<Cell, Revision>) {
  if revisions.is_empty() {
    @printed.remove((sewer, id))
  } else {
    @printed.put((sewer, id), Private(sewer, Printed { revisions }))
  }
}

// Deleting a pattern leaves its sewers' rows alone, since they're not the designer's to change.
// This keeps those from using up a sewer's quota.
pub fn State.forget_deleted_patterns(edit self, sewer: Str) {
  for key in @printed.keys_in(:under(sewer)) {
    if not @patterns.has(key.1) { @printed.remove(key) }
  }
}

// Deletes some of what a removed member had, and returns whether there may be more. The library
// calls it as that member, in one change after another.
pub fn State.remove_some_of_member(edit self, edit tx: Tx, _member_id: Str) -> Bool {
  // A new table won't compile until it's listed here.
  State {
    patterns: _,
    sheets: _,
    removed_sheets: _,
    pieces: _,
    draft_sheets: _,
    draft_pieces: _,
    printed: _,
  } = self

  if @patterns.all_with_key(it => it.designer, tx.user_id).keys().first() is some(id) {
    @remove_pattern(tx.user_id, id)
    return true
  }

  _ = @printed.remove_range(:under(tx.user_id))
  false
}

pub State is saved_state.Stored {
  keeps_members = true
  keeps_files = true

  // This runs after every change, whichever route made it. If a rule is broken, nothing is saved.
  fn rules(before: State, after: State, edit tx: Tx) {
    // A new table won't compile until it's listed here.
    State { patterns, sheets, removed_sheets, pieces, draft_sheets, draft_pieces, printed } = after

    own_patterns = patterns.all_old_rows(before.patterns, row => row.designer == tx.user_id)
      and patterns.all_new_values(before.patterns, row => row.designer, id => id == tx.user_id)
    kept_own_patterns = tx.keeps_rule("only its designer can change a pattern", own_patterns)
    proved require kept_own_patterns

    layout_is_fixed = patterns.all_changes(before.patterns, (_, earlier, later) => {
      earlier is none or later is none or earlier?.layout == later?.layout
    })

    kept_layout_is_fixed = tx.keeps_rule("a pattern's layout never changes", layout_is_fixed)
    proved require kept_layout_is_fixed

    // Others may have printed it, and would be left with records that they can't see or forget.
    stays_published = patterns.all_changes(before.patterns, (_, earlier, later) => {
      not (earlier?.is_published == true and later?.is_published == false)
    })

    kept_stays_published = tx.keeps_rule("a pattern is never unpublished", stays_published)
    proved require kept_stays_published

    own_pieces = pieces.all_changes(before.pieces, (key, _, _) => key.0 == tx.user_id)
    kept_own_pieces = tx.keeps_rule("only its designer can change a piece", own_pieces)
    proved require kept_own_pieces

    own_sheets = sheets.all_changes(before.sheets, (key, _, _) => key.0 == tx.user_id)
      and removed_sheets.all_changes(before.removed_sheets, (key, _, _) => key.0 == tx.user_id)
    kept_own_sheets = tx.keeps_rule("only its designer can change a sheet", own_sheets)
    proved require kept_own_sheets

    own_drafts = draft_sheets.all_changes(before.draft_sheets, (key, _, _) => key.0 == tx.user_id)
      and draft_sheets.all_new_values(before.draft_sheets, row => row.owner, id => id == tx.user_id)
      and draft_pieces.all_changes(before.draft_pieces, (key, _, _) => key.0 == tx.user_id)
      and draft_pieces.all_new_values(before.draft_pieces, row => row.owner, id => id == tx.user_id)
    kept_own_drafts = tx.keeps_rule("only its designer can change a draft", own_drafts)
    proved require kept_own_drafts

    // The planner requires this. It stays true because a layout never changes, and a pattern takes
    // its pieces and sheets with it.
    pieces_on_grid = pieces.all_changes(before.pieces, (key, _, later) => {
      piece = later else return true
      after.layout(key.0, key.1) is some(layout) and piece.is_on(layout)
    })

    kept_pieces_on_grid = tx.keeps_rule("an outline lies on its pattern's grid", pieces_on_grid)
    proved require kept_pieces_on_grid

    sheets_on_grid = sheets.all_changes(before.sheets, (key, _, later) => {
      later is none or (after.layout(key.0, key.1) is some(layout) and layout.has(key.2))
    })

    removals_have_patterns = removed_sheets.all_changes(before.removed_sheets, (key, _, later) => {
      later is none or after.layout(key.0, key.1) is not none
    })

    kept_sheets_on_grid =
      tx.keeps_rule("a sheet lies on its pattern's grid", sheets_on_grid and removals_have_patterns)
    proved require kept_sheets_on_grid

    staged_sheets_on_grid = draft_sheets.all_changes(before.draft_sheets, (key, _, later) => {
      later is none or (after.layout(key.0, key.1) is some(layout) and layout.has(key.2))
    })

    staged_pieces_on_grid = draft_pieces.all_changes(before.draft_pieces, (key, _, later) => {
      staged = later?.read(private_rows.read_as(key.0)) else return true
      layout = after.layout(key.0, key.1) else return false
      :drawn(piece) = staged.change else return true
      piece.is_on(layout)
    })

    drafts_on_grid = staged_sheets_on_grid and staged_pieces_on_grid
    kept_drafts_on_grid = tx.keeps_rule("a draft lies on its pattern's grid", drafts_on_grid)
    proved require kept_drafts_on_grid

    stages_nothing = draft_sheets.all_changes(before.draft_sheets, (_, _, later) => later is none)
      and draft_pieces.all_changes(before.draft_pieces, (_, _, later) => later is none)
    only_drafts = stages_nothing
      or (patterns.all_changes(before.patterns, (_, _, _) => false)
        and sheets.all_changes(before.sheets, (_, _, _) => false)
        and removed_sheets.all_changes(before.removed_sheets, (_, _, _) => false)
        and pieces.all_changes(before.pieces, (_, _, _) => false)
        and printed.all_changes(before.printed, (_, _, _) => false))
    kept_only_drafts = tx.keeps_rule("staging changes nothing but a draft", only_drafts)
    proved require kept_only_drafts

    // Publishing goes by this to tell what's newer than a staged change.
    sheets_are_seen = draft_sheets.all_changes(before.draft_sheets, (key, _, later) => {
      staged = later?.read(private_rows.read_as(key.0)) else return true
      staged.seen_revision == before.last_revision(key)
        and staged.seen_resends == (before.sheets.get(key)?.resends else 0)
    })

    pieces_are_seen = draft_pieces.all_changes(before.draft_pieces, (key, _, later) => {
      staged = later?.read(private_rows.read_as(key.0)) else return true
      staged.seen == before.see_piece(key)
    })

    kept_all_seen =
      tx.keeps_rule("staging records what it would replace", sheets_are_seen and pieces_are_seen)
    proved require kept_all_seen

    nothing_left = patterns.all_changes(before.patterns, (id, earlier, later) => {
      (some(was), none) = (earlier, later) else return true
      pieces.count_under((was.designer, id)) == 0
        and sheets.count_under((was.designer, id)) == 0
        and not removed_sheets.has((was.designer, id))
        and draft_sheets.count_under((was.designer, id)) == 0
        and draft_pieces.count_under((was.designer, id)) == 0
    })

    kept_nothing_left = tx.keeps_rule("a removed pattern leaves nothing behind", nothing_left)
    proved require kept_nothing_left

    // A cell's last revision is remembered for as long as its pattern exists, or a sheet that was
    // removed and then uploaded again would start over at revision 1.
    revisions_rise = sheets.all_changes(before.sheets, (key, earlier, later) => {
      now = later else return keeps_last_revision(before, after, key)
      now.revision > before.last_revision(key) or (earlier is some(was) and is_same_sheet(was, now))
    })

    removals_are_kept = removed_sheets.all_changes(before.removed_sheets, (key, earlier, _) => {
      was = earlier else return true
      was.revisions.all((cell, _) => keeps_last_revision(before, after, (key.0, key.1, cell)))
    })

    kept_revisions_rise =
      tx.keeps_rule("a sheet's revision is never used again", revisions_rise and removals_are_kept)
    proved require kept_revisions_rise

    own_printouts = printed.all_changes(before.printed, (key, _, _) => key.0 == tx.user_id)
      and printed.all_new_values(before.printed, row => row.owner, id => id == tx.user_id)
    kept_own_printouts =
      tx.keeps_rule("only a sewer can change what they've printed", own_printouts)
    proved require kept_own_printouts

    // An earlier revision is of no use, and a later one would count as printed once the designer
    // got that far.
    printed_when_current = printed.all_changes(before.printed, (key, earlier, later) => {
      reader = private_rows.read_as(key.0)
      now = later?.read(reader) else return true
      was = earlier?.read(reader)
      now.revisions.all((cell, revision) => {
        was?.revisions.get(cell) == revision or after.revision(key.1, cell) == revision
      })
    })

    kept_printed_when_current =
      tx.keeps_rule("a printout is recorded only at the current revision", printed_when_current)
    proved require kept_printed_when_current

    changed_rows = count_changes(before.patterns, patterns)
      + count_changes(before.sheets, sheets)
      + count_changes(before.removed_sheets, removed_sheets)
      + count_changes(before.pieces, pieces)
      + count_changes(before.draft_sheets, draft_sheets)
      + count_changes(before.draft_pieces, draft_pieces)
      + count_changes(before.printed, printed)
    tx.guard_rule("a change edits few rows", changed_rows <= max_rows_per_change)

    after.guard_quotas(before, edit tx)

    // The rules above look only at the rows that change. These say what they add up to.
    if not tx.skips_proof {
      proved require if before.outlines_are_on_grids() { after.outlines_are_on_grids() }
      proved require if before.no_printout_is_ahead() and new_ids_are_fresh(before, after) {
        after.no_printout_is_ahead()
      }

      proved require if before.no_printout_is_ahead() {
        replaced_sheets_are_unprinted(before, after)
      }
    }
  }
}

// They differ at most in which copy of the file they have.
fn is_same_sheet(was: Sheet, now: Sheet) -> Bool {
  now.revision == was.revision
    and now.file.sha256 == was.file.sha256
    and now.media_type == was.media_type
}

// The cell's last revision doesn't fall, unless its pattern is gone.
fn keeps_last_revision(before: State, after: State, key: (Text, Text, Cell)) -> Bool {
  after.last_revision(key) >= before.last_revision(key) or after.layout(key.0, key.1) is none
}

fn count_changes<K: store.SavedKey, V: Copy + Owned + Equal, By: store.Indexes<K, V>>(
  before: store.Table<K, V, store.InMemory, By>,
  after: store.Table<K, V, store.InMemory, By>,
) -> Int {
  var count = 0
  _ = after.all_changes(before, (_, _, _) => {
    count += 1
    true
  })

  count
}

// The revision that a sheet has now, if it has been uploaded.
fn State.revision(self, id: Str, cell: Cell) -> Revision? {
  pattern = try @patterns.get(id)
  @sheets.get((pattern.designer, id, cell))?.revision
}

// Returns none unless the member has a pattern with that id.
fn State.layout(self, designer: Str, id: Str) -> Layout? {
  pattern = try @patterns.get(id)
  if pattern.designer == designer { pattern.layout } else { none }
}

// These rules have messages, so a request that breaks one gets 409.
fn State.guard_quotas(self, before: State, edit tx: Tx) {
  patterns_fit = @patterns.count_by(it => it.designer, tx.user_id) <= max_patterns
  tx.guard_rule("the quota of patterns", patterns_fit, message: "You have too many patterns.")

  pieces_fit = @pieces.all_changes(before.pieces, (key, earlier, _) => {
    earlier is not none or @pieces.count_under((key.0, key.1)) <= max_pieces_per_pattern
  })

  tx.guard_rule("the quota of pieces", pieces_fit, message: "The pattern has too many pieces.")

  drafts_fit = @draft_pieces.all_changes(before.draft_pieces, (key, earlier, _) => {
    earlier is not none or @draft_pieces.count_under((key.0, key.1)) <= max_pieces_per_draft
  })

  tx.guard_rule(
    "the quota of staged pieces",
    drafts_fit,
    message: "The draft changes too many pieces.",
  )

  outlines = @pieces.sum_by(it => it.outlines, tx.user_id)
    + @draft_pieces.sum_by(it => it.outlines, tx.user_id)
  corners = @pieces.sum_by(it => it.corners, tx.user_id)
    + @draft_pieces.sum_by(it => it.corners, tx.user_id)
  outlines_fit = outlines <= max_outlines and corners <= max_total_corners
  tx.guard_rule("the quota of outlines", outlines_fit, message: "Your outlines take too much room.")

  printouts_fit = @printed.count_under(tx.user_id) <= max_printed_patterns
  tx.guard_rule(
    "the quota of printed patterns",
    printouts_fit,
    message: "You have printed sheets of too many patterns. Forget some first.",
  )
}
