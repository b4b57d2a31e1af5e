// What happens when a pattern changes between its check and the change that publishes it.
import server/attachments
import server/private_rows { Private }
import ./geometry { Outline, Point }
import ./layout { Axis, Layout }
import ./state { Pattern, Piece, SizeName, StagedPiece, StagedSheet }

const tent = Layout {
  across: Axis { count: 40, length: 100, overlap: 0 },
  down: Axis { count: 25, length: 100, overlap: 0 },
}

fn draft() -> Draft { Draft(private_rows.read_as("ann"), "tent", tent) }

// It's on one sheet of the first row. With three sizes, it's too slow to check in a change.
fn piece_in(column: Int, sizes: Int) -> Piece {
  outline: Outline = List.filled(2_000, Point { x: column * 100 - 50, y: 50 })
  var outlines = Map<SizeName, Outline>()
  for size in 0..sizes { outlines["{size}"] = outline }
  Piece { outlines }
}

// The tent has a slow wall, whose sheet is only staged.
fn sample_state() -> State {
  var state = State {}
  state.patterns.put("tent", Pattern { designer: "ann", title: "Tent", layout: tent })
  state.pieces.put(("ann", "tent", "wall"), piece_in(column: 1, sizes: 3))
  state.stage_sheet(
    ("ann", "tent", Cell { row: 1, column: 1 }),
    attachments.fake_file("wall"),
    "image/png",
  )
  state
}

// Checks the sample, edits it, and then tries to publish it.
fn publish_after(make_edit: fn(edit State)) -> Bool {
  var state = sample_state()
  checked = check(Frozen.of(copy state), draft())
  make_edit(edit state)
  publish(edit state, draft(), checked)
}

fn put_piece(edit state: State, name: Str, piece: Piece, is_staged: Bool) {
  if is_staged {
    state.stage_piece(("ann", "tent", name), :drawn(piece))
  } else {
    state.pieces.put(("ann", "tent", name), piece)
  }
}

test "a slow pattern is published only with a check" {
  var state = sample_state()
  expect not publish(edit state, draft(), none) and state.sheets.size() == 0
  expect publish_after(_ => {})
}

test "a small piece that has changed since the check is checked in the change" {
  (name, is_staged) = (each("wall", "door"), each(false, true))
  expect publish_after(state => put_piece(edit state, name, piece_in(1, sizes: 1), is_staged))
  expect publish_after(
    state => put_piece(edit state, name, piece_in(2, sizes: 1), is_staged)
  ) fails error.Error { status: 409, .. }
}

test "a slow piece that has changed since the check, or has lost a sheet, takes another" {
  (name, is_staged) = (each("wall", "door"), each(false, true))
  expect not publish_after(state => put_piece(edit state, name, piece_in(2, sizes: 3), is_staged))
  expect not publish_after(state => state.empty_draft("ann", "tent"))
}

test "a sheet that has been removed since the check is missed" {
  var state = sample_state()
  (door, file) = (Cell { row: 1, column: 2 }, attachments.fake_file("door"))
  _ = revisions.save(edit state, ("ann", "tent", door), file, "image/png")
  put_piece(edit state, "door", piece_in(2, sizes: 1), is_staged: false)
  checked = check(Frozen.of(copy state), draft())

  expect state.remove_sheet(("ann", "tent", door))
  expect not publish(edit state, draft(), checked)
  expect check(Frozen.of(copy state), draft()) fails error.Error { status: 409, .. }
}

test "a change that has been overtaken since the check is refused" {
  expect publish_after(state => {
    if each(false, true) {
      key: SheetKey = ("ann", "tent", Cell { row: 1, column: 1 })
      _ = revisions.save(edit state, key, attachments.fake_file("fix"), "image/png")
    } else {
      state.stage_piece(("ann", "tent", "wall"), :removed)
      put_piece(edit state, "wall", piece_in(1, sizes: 1), is_staged: false)
    }
  }) fails error.Error { status: 409, .. }
}

test "what an older release staged is never overtaken" {
  var state = sample_state()
  key: SheetKey = ("ann", "tent", Cell { row: 1, column: 1 })
  (file, door) = (attachments.fake_file("staged"), piece_in(1, sizes: 1))
  state.draft_sheets.put(key, Private("ann", StagedSheet { file, media_type: "image/png" }))
  state.draft_pieces.put(("ann", "tent", "wall"), Private("ann", StagedPiece.upgrade(:removed)))
  state.draft_pieces.put(("ann", "tent", "door"), Private("ann", StagedPiece.upgrade(:drawn(door))))
  _ = revisions.save(edit state, key, attachments.fake_file("fix"), "image/png")
  put_piece(edit state, "door", piece_in(1, sizes: 2), is_staged: false)

  expect publish(edit state, draft(), none)
  expect state.sheets.get(key)?.file.sha256 == file.sha256
  expect state.pieces.all().values() == [door]
}
