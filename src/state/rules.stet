// The rules that every change to the stored data follows.
part of state

// Every other writer waits while a change is made.
const max_rows_per_change = 5_000

pub State is saved_state.Stored {
  keeps_members = true
  keeps_files = true

  // This runs after every change, whichever route made it. If a rule is broken, nothing is saved.
  fn rules(before: State, after: State, edit tx: Tx) {
    // A new table won't compile until it's listed here.
    State { patterns, sheets, removed_sheets, pieces, draft_sheets, draft_pieces, printed } = after

    own_patterns = patterns.all_old_rows(before.patterns, row => row.designer == tx.user_id)
      and patterns.all_new_values(before.patterns, row => row.designer, id => id == tx.user_id)
    kept_own_patterns = tx.keeps_rule("only its designer can change a pattern", own_patterns)
    proved require kept_own_patterns

    layout_is_fixed = patterns.all_changes(before.patterns, (_, earlier, later) => {
      earlier is none or later is none or earlier?.layout == later?.layout
    })

    kept_layout_is_fixed = tx.keeps_rule("a pattern's layout never changes", layout_is_fixed)
    proved require kept_layout_is_fixed

    // Others may have printed it, and would be left with records that they can't see or forget.
    stays_published = patterns.all_changes(before.patterns, (_, earlier, later) => {
      not (earlier?.is_published == true and later?.is_published == false)
    })

    kept_stays_published = tx.keeps_rule("a pattern is never unpublished", stays_published)
    proved require kept_stays_published

    own_pieces = pieces.all_changes(before.pieces, (key, _, _) => key.0 == tx.user_id)
    kept_own_pieces = tx.keeps_rule("only its designer can change a piece", own_pieces)
    proved require kept_own_pieces

    own_sheets = sheets.all_changes(before.sheets, (key, _, _) => key.0 == tx.user_id)
      and removed_sheets.all_changes(before.removed_sheets, (key, _, _) => key.0 == tx.user_id)
    kept_own_sheets = tx.keeps_rule("only its designer can change a sheet", own_sheets)
    proved require kept_own_sheets

    own_drafts = draft_sheets.all_changes(before.draft_sheets, (key, _, _) => key.0 == tx.user_id)
      and draft_sheets.all_new_values(before.draft_sheets, row => row.owner, id => id == tx.user_id)
      and draft_pieces.all_changes(before.draft_pieces, (key, _, _) => key.0 == tx.user_id)
      and draft_pieces.all_new_values(before.draft_pieces, row => row.owner, id => id == tx.user_id)
    kept_own_drafts = tx.keeps_rule("only its designer can change a draft", own_drafts)
    proved require kept_own_drafts

    // The planner requires this. It stays true because a layout never changes, and a pattern takes
    // its pieces and sheets with it.
    pieces_on_grid = pieces.all_changes(before.pieces, (key, _, later) => {
      piece = later else return true
      after.layout(key.0, key.1) is some(layout) and piece.is_on(layout)
    })

    kept_pieces_on_grid = tx.keeps_rule("an outline lies on its pattern's grid", pieces_on_grid)
    proved require kept_pieces_on_grid

    sheets_on_grid = sheets.all_changes(before.sheets, (key, _, later) => {
      later is none or (after.layout(key.0, key.1) is some(layout) and layout.has(key.2))
    })

    removals_have_patterns = removed_sheets.all_changes(before.removed_sheets, (key, _, later) => {
      later is none or after.layout(key.0, key.1) is not none
    })

    kept_sheets_on_grid =
      tx.keeps_rule("a sheet lies on its pattern's grid", sheets_on_grid and removals_have_patterns)
    proved require kept_sheets_on_grid

    staged_sheets_on_grid = draft_sheets.all_changes(before.draft_sheets, (key, _, later) => {
      later is none or (after.layout(key.0, key.1) is some(layout) and layout.has(key.2))
    })

    staged_pieces_on_grid = draft_pieces.all_changes(before.draft_pieces, (key, _, later) => {
      staged = later?.read(private_rows.read_as(key.0)) else return true
      layout = after.layout(key.0, key.1) else return false
      :drawn(piece) = staged.change else return true
      piece.is_on(layout)
    })

    drafts_on_grid = staged_sheets_on_grid and staged_pieces_on_grid
    kept_drafts_on_grid = tx.keeps_rule("a draft lies on its pattern's grid", drafts_on_grid)
    proved require kept_drafts_on_grid

    stages_nothing = draft_sheets.all_changes(before.draft_sheets, (_, _, later) => later is none)
      and draft_pieces.all_changes(before.draft_pieces, (_, _, later) => later is none)
    only_drafts = stages_nothing
      or (patterns.all_changes(before.patterns, (_, _, _) => false)
        and sheets.all_changes(before.sheets, (_, _, _) => false)
        and removed_sheets.all_changes(before.removed_sheets, (_, _, _) => false)
        and pieces.all_changes(before.pieces, (_, _, _) => false)
        and printed.all_changes(before.printed, (_, _, _) => false))
    kept_only_drafts = tx.keeps_rule("staging changes nothing but a draft", only_drafts)
    proved require kept_only_drafts

    // Publishing goes by this to tell what's newer than a staged change.
    sheets_are_seen = draft_sheets.all_changes(before.draft_sheets, (key, _, later) => {
      staged = later?.read(private_rows.read_as(key.0)) else return true
      staged.seen_revision == before.last_revision(key)
        and staged.seen_resends == (before.sheets.get(key)?.resends else 0)
    })

    pieces_are_seen = draft_pieces.all_changes(before.draft_pieces, (key, _, later) => {
      staged = later?.read(private_rows.read_as(key.0)) else return true
      staged.seen == before.see_piece(key)
    })

    kept_all_seen =
      tx.keeps_rule("staging records what it would replace", sheets_are_seen and pieces_are_seen)
    proved require kept_all_seen

    nothing_left = patterns.all_changes(before.patterns, (id, earlier, later) => {
      (some(was), none) = (earlier, later) else return true
      pieces.count_under((was.designer, id)) == 0
        and sheets.count_under((was.designer, id)) == 0
        and not removed_sheets.has((was.designer, id))
        and draft_sheets.count_under((was.designer, id)) == 0
        and draft_pieces.count_under((was.designer, id)) == 0
    })

    kept_nothing_left = tx.keeps_rule("a removed pattern leaves nothing behind", nothing_left)
    proved require kept_nothing_left

    // A cell's last revision is remembered for as long as its pattern exists, or a sheet that was
    // removed and then uploaded again would start over at revision 1.
    revisions_rise = sheets.all_changes(before.sheets, (key, earlier, later) => {
      now = later else return keeps_last_revision(before, after, key)
      now.revision > before.last_revision(key) or (earlier is some(was) and is_same_sheet(was, now))
    })

    removals_are_kept = removed_sheets.all_changes(before.removed_sheets, (key, earlier, _) => {
      was = earlier else return true
      was.revisions.all((cell, _) => keeps_last_revision(before, after, (key.0, key.1, cell)))
    })

    kept_revisions_rise =
      tx.keeps_rule("a sheet's revision is never used again", revisions_rise and removals_are_kept)
    proved require kept_revisions_rise

    own_printouts = printed.all_changes(before.printed, (key, _, _) => key.0 == tx.user_id)
      and printed.all_new_values(before.printed, row => row.owner, id => id == tx.user_id)
    kept_own_printouts =
      tx.keeps_rule("only a sewer can change what they've printed", own_printouts)
    proved require kept_own_printouts

    // An earlier revision is of no use, and a later one would count as printed once the designer
    // got that far.
    printed_when_current = printed.all_changes(before.printed, (key, earlier, later) => {
      reader = private_rows.read_as(key.0)
      now = later?.read(reader) else return true
      was = earlier?.read(reader)
      now.revisions.all((cell, revision) => {
        was?.revisions.get(cell) == revision or after.revision(key.1, cell) == revision
      })
    })

    kept_printed_when_current =
      tx.keeps_rule("a printout is recorded only at the current revision", printed_when_current)
    proved require kept_printed_when_current

    changed_rows = count_changes(before.patterns, patterns)
      + count_changes(before.sheets, sheets)
      + count_changes(before.removed_sheets, removed_sheets)
      + count_changes(before.pieces, pieces)
      + count_changes(before.draft_sheets, draft_sheets)
      + count_changes(before.draft_pieces, draft_pieces)
      + count_changes(before.printed, printed)
    tx.guard_rule("a change edits few rows", changed_rows <= max_rows_per_change)

    after.guard_quotas(before, edit tx)

    // The rules above look only at the rows that change. These say what they add up to.
    if not tx.skips_proof {
      proved require if before.outlines_are_on_grids() { after.outlines_are_on_grids() }
      proved require if before.no_printout_is_ahead() and new_ids_are_fresh(before, after) {
        after.no_printout_is_ahead()
      }

      proved require if before.no_printout_is_ahead() {
        replaced_sheets_are_unprinted(before, after)
      }
    }
  }
}

// They differ at most in which copy of the file they have.
fn is_same_sheet(was: Sheet, now: Sheet) -> Bool {
  now.revision == was.revision
    and now.file.sha256 == was.file.sha256
    and now.media_type == was.media_type
}

// The cell's last revision doesn't fall, unless its pattern is gone.
fn keeps_last_revision(before: State, after: State, key: (Text, Text, Cell)) -> Bool {
  after.last_revision(key) >= before.last_revision(key) or after.layout(key.0, key.1) is none
}

fn count_changes<K: store.SavedKey, V: Copy + Owned + Equal, By: store.Indexes<K, V>>(
  before: store.Table<K, V, store.InMemory, By>,
  after: store.Table<K, V, store.InMemory, By>,
) -> Int {
  var count = 0
  _ = after.all_changes(before, (_, _, _) => {
    count += 1
    true
  })

  count
}

// The revision that a sheet has now, if it has been uploaded.
fn State.revision(self, id: Str, cell: Cell) -> Revision? {
  pattern = try @patterns.get(id)
  @sheets.get((pattern.designer, id, cell))?.revision
}

// Returns none unless the member has a pattern with that id.
fn State.layout(self, designer: Str, id: Str) -> Layout? {
  pattern = try @patterns.get(id)
  if pattern.designer == designer { pattern.layout } else { none }
}
