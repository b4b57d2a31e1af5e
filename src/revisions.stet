// What a new file does to a sheet. Another file gets the position's next revision, so sewers print
// it again. The very same file keeps its revision, and the sheet takes the copy that was sent last,
// since an earlier one may have been damaged.
import server/attachments { File }
import ./layout { Revision }
import ./state { Sheet, SheetKey, StagedSheet, State }

// The sheet, if it already has this very file.
fn sheet_with_same_file(state: State, key: SheetKey, file: File) -> Sheet? {
  sheet = try state.sheets.get(key)
  if sheet.file.sha256 == file.sha256 { sheet } else { none }
}

fn next_revision(state: State, key: SheetKey) -> Revision { state.last_revision(key) + 1 }

// The revision that saving this file would give the sheet, or none if it would keep its own.
pub fn new_revision(state: State, key: SheetKey, file: File) -> Revision? {
  if sheet_with_same_file(state, key, file) is none { next_revision(state, key) } else { none }
}

// Returns the sheet's revision.
pub fn save(edit state: State, key: SheetKey, file: File, media_type: Str) -> Revision {
  claim state.sheets.row(key) is some(sheet)
    and sheet.revision == result
    and sheet.file.sha256 == file.sha256
  claim takes_file(old state, key, file, media_type, state.sheets.row(key))
  claim state.sheets.differs_only_at(old state.sheets, key)

  sheet = match sheet_with_same_file(state, key, file) {
    some(same) => Sheet { ..same, file, resends: same.resends + 1 }
    none => Sheet { file, media_type, revision: next_revision(state, key) }
  }

  revision = sheet.revision
  state.sheets.put(key, sheet)
  revision
}

// Saves a staged file, unless the sheet has been given that very file since it was staged. The
// later copy may have been sent to mend the sheet, and the staged one may be damaged too.
pub fn save_staged(edit state: State, key: SheetKey, staged: StagedSheet) {
  claim takes_staged_file(old state, key, staged, state.sheets.row(key))
  claim state.sheets.differs_only_at(old state.sheets, key)

  if sheet_with_same_file(state, key, staged.file) is some(same) {
    is_newer = staged.seen_revision is some(seen) and same.revision > seen
    if is_newer or same.resends > staged.seen_resends { return }
  }

  _ = save(edit state, key, staged.file, staged.media_type)
}

// The sheet has the copy that was sent. The very same file keeps its revision, and any other gets
// its cell's next, starting at 1.
spec fn takes_file(before: State, key: SheetKey, file: File, media_type: Str, now: Sheet?) -> Bool {
  (designer, id, cell) = key
  was = before.sheets.row(key)
  removed = before.removed_sheets.row((designer, id))?.revisions.get(cell)
  sheet = now else return false
  if was is some(same) and same.file.sha256 == file.sha256 {
    return identical(sheet.file, file)
      and sheet.media_type == same.media_type
      and sheet.revision == same.revision
      and sheet.resends > same.resends
  }

  identical(sheet.file, file)
    and sheet.media_type == media_type
    and sheet.revision == (was?.revision else removed else 0) + 1
}

// The sheet has the staged file, in the copy that was sent last.
pub spec fn takes_staged_file(
  before: State,
  key: SheetKey,
  staged: StagedSheet,
  now: Sheet?,
) -> Bool {
  if before.sheets.row(key) is some(was) and was.file.sha256 == staged.file.sha256 {
    was_sent_since = (staged.seen_revision is some(seen) and seen < was.revision)
      or staged.seen_resends < was.resends
    if was_sent_since { return identical(now, some(was)) }
  }

  takes_file(before, key, staged.file, staged.media_type, now)
}
