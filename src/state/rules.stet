// The rules that every change to the stored data follows. Each is a function below, in the order
// that `rules` lists them. `keeps_rule` checks it at every change, and `proved require` has it
// proved of every route and job.
part of state

pub State is saved_state.Stored {
  keeps_members = true
  keeps_files = true

  // This runs after every change, whichever route made it. If a rule is broken, nothing is saved.
  fn rules(before: State, after: State, edit tx: Tx) {
    // A new table won't compile until it's listed here, as a reminder to give it its rules.
    State {
      patterns: _,
      sheets: _,
      removed_sheets: _,
      pieces: _,
      draft_sheets: _,
      draft_pieces: _,
      printed: _,
    } = after

    only_designer_changes_pattern(before, after, edit tx)
    layout_never_changes(before, after, edit tx)
    pattern_stays_published(before, after, edit tx)
    pattern_leaves_nothing_behind(before, after, edit tx)

    only_designer_changes_piece(before, after, edit tx)
    outline_lies_on_grid(before, after, edit tx)

    only_designer_changes_sheet(before, after, edit tx)
    sheet_lies_on_grid(before, after, edit tx)
    revision_is_never_reused(before, after, edit tx)

    only_designer_changes_draft(before, after, edit tx)
    draft_lies_on_grid(before, after, edit tx)
    staging_changes_only_drafts(before, after, edit tx)
    staging_records_what_it_replaces(before, after, edit tx)

    only_sewer_changes_printouts(before, after, edit tx)
    printout_is_recorded_when_current(before, after, edit tx)

    change_edits_few_rows(before, after, edit tx)
    after.guard_quotas(before, edit tx)

    // The rules above look only at the rows that change. These say what they add up to.
    if not tx.skips_proof {
      proved require if before.outlines_are_on_grids() { after.outlines_are_on_grids() }
      proved require if before.no_printout_is_ahead() and new_ids_are_fresh(before, after) {
        after.no_printout_is_ahead()
      }

      proved require if before.no_printout_is_ahead() {
        replaced_sheets_are_unprinted(before, after)
      }
    }
  }
}

fn only_designer_changes_pattern(before: State, after: State, edit tx: Tx) {
  own_patterns = after.patterns.all_old_rows(before.patterns, row => row.designer == tx.user_id)
    and after.patterns.all_new_values(before.patterns, row => row.designer, id => id == tx.user_id)
  kept = tx.keeps_rule("only its designer can change a pattern", own_patterns)
  proved require kept
}

fn layout_never_changes(before: State, after: State, edit tx: Tx) {
  layout_is_fixed = after.patterns.all_changes(before.patterns, (_, earlier, later) => {
    earlier is none or later is none or earlier?.layout == later?.layout
  })

  kept = tx.keeps_rule("a pattern's layout never changes", layout_is_fixed)
  proved require kept
}

// Others may have printed it, and would be left with records that they can't see or forget.
fn pattern_stays_published(before: State, after: State, edit tx: Tx) {
  stays_published = after.patterns.all_changes(before.patterns, (_, earlier, later) => {
    not (earlier?.is_published == true and later?.is_published == false)
  })

  kept = tx.keeps_rule("a pattern is never unpublished", stays_published)
  proved require kept
}

fn pattern_leaves_nothing_behind(before: State, after: State, edit tx: Tx) {
  nothing_left = after.patterns.all_changes(before.patterns, (id, earlier, later) => {
    (some(was), none) = (earlier, later) else return true
    after.pieces.count_under((was.designer, id)) == 0
      and after.sheets.count_under((was.designer, id)) == 0
      and not after.removed_sheets.has((was.designer, id))
      and after.draft_sheets.count_under((was.designer, id)) == 0
      and after.draft_pieces.count_under((was.designer, id)) == 0
  })

  kept = tx.keeps_rule("a removed pattern leaves nothing behind", nothing_left)
  proved require kept
}

fn only_designer_changes_piece(before: State, after: State, edit tx: Tx) {
  own_pieces =
    after.pieces.all_changes(before.pieces, ((designer, _, _), _, _) => designer == tx.user_id)
  kept = tx.keeps_rule("only its designer can change a piece", own_pieces)
  proved require kept
}

// The planner requires this. It stays true because a layout never changes, and a pattern takes
// its pieces and sheets with it.
fn outline_lies_on_grid(before: State, after: State, edit tx: Tx) {
  pieces_on_grid = after.pieces.all_changes(before.pieces, ((designer, id, _), _, later) => {
    piece = later else return true
    after.layout(designer, id) is some(layout) and piece.is_on(layout)
  })

  kept = tx.keeps_rule("an outline lies on its pattern's grid", pieces_on_grid)
  proved require kept
}

fn only_designer_changes_sheet(before: State, after: State, edit tx: Tx) {
  own_sheets =
    after.sheets.all_changes(before.sheets, ((designer, _, _), _, _) => designer == tx.user_id)
  own_removals = after.removed_sheets.all_changes(before.removed_sheets, ((designer, _), _, _) => {
    designer == tx.user_id
  })

  kept = tx.keeps_rule("only its designer can change a sheet", own_sheets and own_removals)
  proved require kept
}

fn sheet_lies_on_grid(before: State, after: State, edit tx: Tx) {
  sheets_on_grid = after.sheets.all_changes(before.sheets, (key, _, later) => {
    later is none or after.is_on_grid(key)
  })

  have_patterns = after.removed_sheets.all_changes(before.removed_sheets, (key, _, later) => {
    (designer, id) = key
    later is none or after.layout(designer, id) is not none
  })

  kept = tx.keeps_rule("a sheet lies on its pattern's grid", sheets_on_grid and have_patterns)
  proved require kept
}

fn State.is_on_grid(self, key: SheetKey) -> Bool {
  (designer, id, cell) = key
  @layout(designer, id) is some(layout) and layout.has(cell)
}

// A cell's last revision is remembered for as long as its pattern exists, or a sheet that was
// removed and then uploaded again would start over at revision 1.
fn revision_is_never_reused(before: State, after: State, edit tx: Tx) {
  revisions_rise = after.sheets.all_changes(before.sheets, (key, earlier, later) => {
    now = later else return keeps_last_revision(before, after, key)
    now.revision > before.last_revision(key) or (earlier is some(was) and is_same_sheet(was, now))
  })

  removals_are_kept = after.removed_sheets.all_changes(before.removed_sheets, (key, earlier, _) => {
    (designer, id) = key
    was = earlier else return true
    was.revisions.all((cell, _) => keeps_last_revision(before, after, (designer, id, cell)))
  })

  kept =
    tx.keeps_rule("a sheet's revision is never used again", revisions_rise and removals_are_kept)
  proved require kept
}

// They differ at most in which copy of the file they have.
fn is_same_sheet(was: Sheet, now: Sheet) -> Bool {
  now.revision == was.revision
    and now.file.sha256 == was.file.sha256
    and now.media_type == was.media_type
}

// The cell's last revision doesn't fall, unless its pattern is gone.
fn keeps_last_revision(before: State, after: State, key: SheetKey) -> Bool {
  (designer, id, _) = key
  after.last_revision(key) >= before.last_revision(key) or after.layout(designer, id) is none
}

fn only_designer_changes_draft(before: State, after: State, edit tx: Tx) {
  State { draft_sheets, draft_pieces, .. } = after
  user = tx.user_id
  own_sheets = draft_sheets.all_new_values(before.draft_sheets, row => row.owner, id => id == user)
    and draft_sheets.all_changes(before.draft_sheets, ((designer, _, _), _, _) => designer == user)
  own_pieces = draft_pieces.all_new_values(before.draft_pieces, row => row.owner, id => id == user)
    and draft_pieces.all_changes(before.draft_pieces, ((designer, _, _), _, _) => designer == user)
  kept = tx.keeps_rule("only its designer can change a draft", own_sheets and own_pieces)
  proved require kept
}

fn draft_lies_on_grid(before: State, after: State, edit tx: Tx) {
  staged_sheets_on_grid = after.draft_sheets.all_changes(before.draft_sheets, (key, _, later) => {
    later is none or after.is_on_grid(key)
  })

  staged_pieces_on_grid = after.draft_pieces.all_changes(before.draft_pieces, (key, _, later) => {
    (designer, id, _) = key
    staged = later?.read(private_rows.read_as(designer)) else return true
    layout = after.layout(designer, id) else return false
    :drawn(piece) = staged.change else return true
    piece.is_on(layout)
  })

  drafts_on_grid = staged_sheets_on_grid and staged_pieces_on_grid
  kept = tx.keeps_rule("a draft lies on its pattern's grid", drafts_on_grid)
  proved require kept
}

fn staging_changes_only_drafts(before: State, after: State, edit tx: Tx) {
  State { draft_sheets, draft_pieces, .. } = after
  stages_nothing = draft_sheets.all_changes(before.draft_sheets, (_, _, later) => later is none)
    and draft_pieces.all_changes(before.draft_pieces, (_, _, later) => later is none)
  only_drafts = stages_nothing
    or (after.patterns.all_changes(before.patterns, (_, _, _) => false)
      and after.sheets.all_changes(before.sheets, (_, _, _) => false)
      and after.removed_sheets.all_changes(before.removed_sheets, (_, _, _) => false)
      and after.pieces.all_changes(before.pieces, (_, _, _) => false)
      and after.printed.all_changes(before.printed, (_, _, _) => false))
  kept = tx.keeps_rule("staging changes nothing but a draft", only_drafts)
  proved require kept
}

// Publishing goes by this to tell what's newer than a staged change.
fn staging_records_what_it_replaces(before: State, after: State, edit tx: Tx) {
  sheets_are_seen = after.draft_sheets.all_changes(before.draft_sheets, (key, _, later) => {
    (designer, _, _) = key
    staged = later?.read(private_rows.read_as(designer)) else return true
    staged.seen_revision == before.last_revision(key)
      and staged.seen_resends == (before.sheets.get(key)?.resends else 0)
  })

  pieces_are_seen = after.draft_pieces.all_changes(before.draft_pieces, (key, _, later) => {
    (designer, _, _) = key
    staged = later?.read(private_rows.read_as(designer)) else return true
    staged.seen == before.see_piece(key)
  })

  kept = tx.keeps_rule("staging records what it would replace", sheets_are_seen and pieces_are_seen)
  proved require kept
}

fn only_sewer_changes_printouts(before: State, after: State, edit tx: Tx) {
  own_rows = after.printed.all_changes(before.printed, ((sewer, _), _, _) => sewer == tx.user_id)
    and after.printed.all_new_values(before.printed, row => row.owner, id => id == tx.user_id)
  kept = tx.keeps_rule("only a sewer can change what they've printed", own_rows)
  proved require kept
}

// An earlier revision is of no use, and a later one would count as printed once the designer
// got that far.
fn printout_is_recorded_when_current(before: State, after: State, edit tx: Tx) {
  printed_when_current = after.printed.all_changes(before.printed, (key, earlier, later) => {
    (sewer, id) = key
    reader = private_rows.read_as(sewer)
    now = later?.read(reader) else return true
    was = earlier?.read(reader)
    now.revisions.all((cell, revision) => {
      was?.revisions.get(cell) == revision or after.revision(id, cell) == revision
    })
  })

  kept = tx.keeps_rule("a printout is recorded only at the current revision", printed_when_current)
  proved require kept
}

// The revision that a sheet has now, if it has been uploaded.
fn State.revision(self, id: Str, cell: Cell) -> Revision? {
  pattern = try @patterns.get(id)
  @sheets.get((pattern.designer, id, cell))?.revision
}

// Every other writer waits while a change is made.
const max_rows_per_change = 5_000

fn change_edits_few_rows(before: State, after: State, edit tx: Tx) {
  changed_rows = count_changes(before.patterns, after.patterns)
    + count_changes(before.sheets, after.sheets)
    + count_changes(before.removed_sheets, after.removed_sheets)
    + count_changes(before.pieces, after.pieces)
    + count_changes(before.draft_sheets, after.draft_sheets)
    + count_changes(before.draft_pieces, after.draft_pieces)
    + count_changes(before.printed, after.printed)
  tx.guard_rule("a change edits few rows", changed_rows <= max_rows_per_change)
}

fn count_changes<K: store.SavedKey, V: Copy + Owned + Equal, By: store.Indexes<K, V>>(
  before: store.Table<K, V, store.InMemory, By>,
  after: store.Table<K, V, store.InMemory, By>,
) -> Int {
  var count = 0
  _ = after.all_changes(before, (_, _, _) => {
    count += 1
    true
  })

  count
}
