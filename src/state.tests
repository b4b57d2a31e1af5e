// These tests break each rule in `State.rules` on purpose. The routes never do, so nothing else
// would notice if a rule were weakened or removed.
import codec
import ./geometry { Point }
import ./layout { Axis }

fn pattern_by(designer: Str) -> Pattern {
  axis = Axis { count: 2, length: 100, overlap: 10 }
  Pattern { designer, title: "Cape", layout: Layout { across: axis, down: axis } }
}

const corner = Cell { row: 1, column: 1 }
const beside = Cell { row: 1, column: 2 }
const below = Cell { row: 2, column: 1 }

fn put_sheet(edit state: State, contents: Str, revision: Revision, cell: Cell = corner) {
  file = attachments.fake_file(contents)
  state.sheets.put(("ann", "cape", cell), Sheet { file, media_type: "image/png", revision })
}

// Says that this is the only sheet that Ann has removed from the pattern.
fn note_removal(edit state: State, revision: Revision, cell: Cell = below, id: Str = "cape") {
  state.removed_sheets.put(("ann", id), RemovedSheets {
    revisions: Map.of_pairs([(cell, revision)]),
  })
}

fn piece_of(sizes: Int, corners: Int) -> Piece {
  outline: Outline = List.filled(corners, Point { x: 1, y: 1 })
  var outlines = Map<SizeName, Outline>()
  for size in 0..sizes { outlines["{size}"] = outline }
  Piece { outlines }
}

fn put_piece(edit state: State, sizes: Int, corners: Int) {
  state.pieces.put(("ann", "cape", "hood"), piece_of(sizes, corners))
}

fn stage_piece(
  edit state: State,
  name: Str,
  change: PieceChange,
  id: Str = "cape",
  owner: Str = "ann",
) {
  key: PieceKey = ("ann", id, name)
  state.draft_pieces.put(key, Private(owner, StagedPiece { change, seen: state.see_piece(key) }))
}

fn stage_sheet(
  edit state: State,
  contents: Str,
  cell: Cell = corner,
  id: Str = "cape",
  owner: Str = "ann",
) {
  key: SheetKey = ("ann", id, cell)
  file = attachments.fake_file(contents)
  sheet = StagedSheet { file, media_type: "image/png", seen_revision: state.last_revision(key) }
  state.draft_sheets.put(key, Private(owner, sheet))
}

fn printed_by(sewer: Str, sheets: List<(Cell, Revision)> = [(corner, 1)]) -> Private<Printed> {
  Private(sewer, Printed { revisions: Map.of_pairs(sheets) })
}

// Ann has designed a cape, and has replaced its one sheet since she and Bo printed it. She has
// staged another, and the removal of its hood. She removed the sheet below it at revision 3.
fn sample_state() -> State {
  var state = State {}
  state.patterns.put("cape", pattern_by("ann"))
  put_sheet(edit state, "second", 2)
  note_removal(edit state, 3)
  put_piece(edit state, sizes: 1, corners: 3)
  stage_sheet(edit state, "staged")
  stage_piece(edit state, "hood", :removed)
  for sewer in ["ann", "bo"] { state.printed.put((sewer, "cape"), printed_by(sewer)) }
  state
}

// Has `user_id` edit the sample, and returns the name or message of the first rule that it breaks.
// The tests look at which that is, or one rule could hide the loss of another.
fn refusal(user_id: Str, make_edit: fn(edit State)) -> Text? {
  before = sample_state()
  var after = copy before, tx = saved_state.fake_tx(user_id, Moment.epoch())
  make_edit(edit after)
  saved_state.run_rules(before, after, edit tx)
  tx.broken_rule.map(broken => "{broken.text()}")
}

fn is_allowed(user_id: Str, make_edit: fn(edit State)) -> Bool {
  refusal(user_id, make_edit) is none
}

test "only its designer can change a pattern" {
  rule = "only its designer can change a pattern"
  expect is_allowed("ann", state => state.remove_pattern("ann", "cape"))
  expect refusal("bo", state => state.patterns.remove("cape")) == rule
  expect refusal("bo", state => state.patterns.put("cape", pattern_by("bo"))) == rule
  expect refusal("bo", state => state.patterns.put("hat", pattern_by("ann"))) == rule
}

test "a pattern's layout never changes" {
  rule = "a pattern's layout never changes"
  var moved = pattern_by("ann")
  moved.layout.across.overlap = 20
  expect refusal("ann", state => state.patterns.put("cape", moved)) == rule
}

test "a pattern is never unpublished" {
  hidden = Pattern { ..pattern_by("ann"), is_published: false }
  expect is_allowed("ann", state => state.patterns.put("hat", hidden))
  expect refusal("ann", state => state.patterns.put("cape", hidden))
    == "a pattern is never unpublished"
}

test "only its designer can change a sheet" {
  rule = "only its designer can change a sheet"
  expect is_allowed("ann", state => put_sheet(edit state, "third", 3))
  expect refusal("bo", state => put_sheet(edit state, "third", 3)) == rule
  expect refusal("bo", state => { expect state.remove_sheet(("ann", "cape", corner)) }) == rule
  expect refusal("bo", state => note_removal(edit state, 4)) == rule
}

test "a sheet's revision is never used again" {
  rule = "a sheet's revision is never used again"
  expect refusal("ann", state => put_sheet(edit state, "third", 2)) == rule
  expect refusal("ann", state => put_sheet(edit state, "third", 1)) == rule
  expect refusal("ann", state => put_sheet(edit state, "second", 1)) == rule
  for media_type in ["image/png", "image/jpeg"] {
    again = Sheet { file: attachments.fake_file("second"), media_type, revision: 2, resends: 1 }
    expect refusal("ann", state => state.sheets.put(("ann", "cape", corner), again))
      == if media_type == "image/png" { none } else { rule }
  }

  expect refusal("ann", state => state.sheets.remove(("ann", "cape", corner))) == rule
  expect is_allowed("ann", state => state.remove_pattern("ann", "cape"))
}

test "a removed sheet's revision is remembered, and never used again" {
  rule = "a sheet's revision is never used again"
  expect is_allowed("ann", state => { expect state.remove_sheet(("ann", "cape", corner)) })
  expect is_allowed("ann", state => put_sheet(edit state, "new", 4, below))
  expect refusal("ann", state => put_sheet(edit state, "new", each(1, 3), below)) == rule
  expect refusal("ann", state => state.removed_sheets.remove(("ann", "cape"))) == rule
  expect refusal("ann", state => note_removal(edit state, 2)) == rule
  expect refusal("ann", state => note_removal(edit state, 3, cell: beside)) == rule
}

test "only its designer can change a piece" {
  rule = "only its designer can change a piece"
  expect is_allowed("ann", state => put_piece(edit state, sizes: 2, corners: 3))
  expect refusal("bo", state => put_piece(edit state, sizes: 2, corners: 3)) == rule
}

// The last size has a corner at (x, y).
fn draw(edit state: State, designer: Str, id: Str, x: Int, y: Int) {
  origin = Point { x: 0, y: 0 }
  var outlines = Map<SizeName, Outline>()
  outlines["S"] = [origin, origin, origin]
  outlines["M"] = [origin, origin, Point { x, y }]
  state.pieces.put((designer, id, "hood"), Piece { outlines })
}

test "an outline lies on its pattern's grid" {
  rule = "an outline lies on its pattern's grid"
  expect is_allowed("ann", state => draw(edit state, "ann", "cape", 190, 190))
  expect refusal("ann", state => draw(edit state, "ann", "cape", 191, 190)) == rule
  expect refusal("ann", state => draw(edit state, "ann", "cape", 190, 191)) == rule
  expect refusal("ann", state => draw(edit state, "ann", "hat", 1, 1)) == rule
  expect refusal("bo", state => draw(edit state, "bo", "cape", 1, 1)) == rule
}

test "a sheet lies on its pattern's grid" {
  (row, column) = (each(2, 3), each(2, 3))
  refused = refusal("ann", state => put_sheet(edit state, "new", 1, Cell { row, column }))
  expect refused
    == if row == 2 and column == 2 { none } else { "a sheet lies on its pattern's grid" }
}

test "a removal is remembered only for a pattern that exists" {
  expect refusal("ann", state => note_removal(edit state, 1, id: "hat"))
    == "a sheet lies on its pattern's grid"
}

test "only its designer can change a draft" {
  rule = "only its designer can change a draft"
  expect is_allowed("ann", state => stage_sheet(edit state, "new"))
  expect refusal("bo", state => stage_sheet(edit state, "new", owner: "bo")) == rule
  expect refusal("ann", state => stage_sheet(edit state, "new", owner: "bo")) == rule
  expect refusal("bo", state => state.empty_draft("ann", "cape")) == rule
  expect is_allowed("ann", state => stage_piece(edit state, "cuff", :removed))
  expect refusal("bo", state => stage_piece(edit state, "cuff", :removed, owner: "bo")) == rule
  expect refusal("ann", state => stage_piece(edit state, "cuff", :removed, owner: "bo")) == rule
}

test "a draft lies on its pattern's grid" {
  rule = "a draft lies on its pattern's grid"
  expect refusal("ann", state => stage_sheet(edit state, "new", Cell { row: 3, column: 1 })) == rule
  expect refusal("ann", state => stage_sheet(edit state, "new", id: "hat")) == rule
  expect refusal("ann", state => stage_piece(edit state, "cuff", :removed, id: "hat")) == rule

  var piece = piece_of(sizes: 1, corners: 3)
  piece.outlines["M"] = List.filled(3, Point { x: 191, y: 0 })
  expect refusal("ann", state => stage_piece(edit state, "cuff", :drawn(piece))) == rule
}

test "staging changes nothing but a draft" {
  refused = refusal("ann", state => {
    if each(false, true) {
      stage_sheet(edit state, "new")
    } else {
      stage_piece(edit state, "cuff", :removed)
    }

    match each(0..5) {
      0 => state.patterns.put("hat", pattern_by("ann"))
      1 => put_sheet(edit state, "third", 3)
      2 => put_piece(edit state, sizes: 2, corners: 3)
      3 => note_removal(edit state, 4)
      else => state.printed.remove(("ann", "cape"))
    }
  })

  expect refused == "staging changes nothing but a draft"
}

test "staging records what it would replace" {
  rule = "staging records what it would replace"
  file = attachments.fake_file("new")
  for (seen_revision, seen_resends) in [(none, 0), (some(1), 0), (some(3), 0), (some(2), 1)] {
    sheet =
      Private("ann", StagedSheet { file, media_type: "image/png", seen_revision, seen_resends })
    expect refusal("ann", state => state.draft_sheets.put(("ann", "cape", corner), sheet)) == rule
  }

  for seen in [SeenPiece.unknown, :absent, :fingerprint(piece_of(2, 3).fingerprint())] {
    piece = Private("ann", StagedPiece { change: :removed, seen })
    expect refusal("ann", state => state.draft_pieces.put(("ann", "cape", "hood"), piece)) == rule
  }
}

test "a pattern can't be removed without its pieces, sheets and draft" {
  kept = each("piece", "sheet", "removal", "staged sheet", "staged piece")
  refused = refusal("ann", state => {
    state.patterns.remove("cape")
    if kept != "piece" { state.pieces.remove(("ann", "cape", "hood")) }
    if kept != "sheet" { state.sheets.remove(("ann", "cape", corner)) }
    if kept != "removal" { state.removed_sheets.remove(("ann", "cape")) }
    if kept != "staged sheet" { state.draft_sheets.remove(("ann", "cape", corner)) }
    if kept != "staged piece" { state.draft_pieces.remove(("ann", "cape", "hood")) }
  })

  expect refused == "a removed pattern leaves nothing behind"
}

test "a designer's outlines and corners have quotas" {
  rule = "Your outlines take too much room."
  expect is_allowed("ann", state => put_piece(edit state, sizes: 50_000, corners: 100))
  expect refusal("ann", state => put_piece(edit state, sizes: 50_001, corners: 3)) == rule
  expect refusal("ann", state => put_piece(edit state, sizes: 2_501, corners: 2_000)) == rule
}

// The sample's hood already counts as one outline of three corners.
test "staged pieces count toward those quotas, on top of what they'd replace" {
  (sizes, corners, fits) = each((49_999, 100, true), (50_000, 3, false), (2_500, 2_000, false))
  refused =
    refusal("ann", state => stage_piece(edit state, "hood", :drawn(piece_of(sizes, corners))))
  expect refused == if fits { none } else { "Your outlines take too much room." }
}

test "a draft changes at most 1,000 pieces, removals included" {
  count = each(1_000, 1_001)
  refused = refusal("ann", state => {
    for name in 1..count {
      stage_piece(edit state, "{name}", :drawn(piece_of(sizes: 1, corners: 3)))
    }
  })

  expect refused == if count == 1_000 { none } else { "The draft changes too many pieces." }
}

test "a designer has at most 1,000 patterns" {
  count = each(1_000, 1_001)
  refused = refusal("bo", state => {
    for i in 0..count { state.patterns.put("{i}", pattern_by("bo")) }
  })

  expect refused == if count == 1_000 { none } else { "You have too many patterns." }
}

fn add_pieces(edit state: State, id: Str, count: Int) {
  piece = state.pieces.get(("ann", "cape", "hood")) else panic("the sample has a hood")
  for name in 0..count { state.pieces.put(("ann", id, "{name}"), piece) }
}

test "a pattern has at most 1,000 pieces" {
  count = each(1_000, 1_001)
  refused = refusal("ann", state => {
    state.patterns.put("hat", pattern_by("ann"))
    add_pieces(edit state, "hat", count)
  })

  expect refused == if count == 1_000 { none } else { "The pattern has too many pieces." }
}

test "a change edits at most 5,000 rows, of all tables together" {
  count = each(5_000, 5_001)
  refused = refusal("ann", state => {
    for id in 0..4 {
      state.patterns.put("{id}", pattern_by("ann"))
      add_pieces(edit state, "{id}", 1_000)
    }

    put_sheet(edit state, "third", 3)
    note_removal(edit state, 4)
    state.printed.remove(("ann", "cape"))
    state.empty_draft("ann", "cape")
    add_pieces(edit state, "cape", count - 4 * 1_001 - 5)
  })

  expect refused == if count == 5_000 { none } else { "a change edits few rows" }
}

// How many pieces and sheets one of the member's patterns has.
fn count_parts(state: State, member: Str, id: Str) -> (Int, Int) {
  (state.pieces.count_under((member, id)), state.sheets.count_under((member, id)))
}

// Does what the library does, and expects each change to keep the rules. A crash can come after any
// of them, so each has to leave every pattern whole or gone.
fn remove_member(edit state: State, member: Str) {
  loop {
    before = copy state
    var tx = saved_state.fake_tx(member, Moment.epoch())
    has_more = state.remove_some_of_member(edit tx, member)
    saved_state.run_rules(before, state, edit tx)
    expect tx.broken_rule is none
    for id in state.patterns.all().keys() {
      expect count_parts(state, member, id) == count_parts(before, member, id)
    }

    if not has_more { return }
  }
}

test "a member is removed within the rules, however their rows are spread" {
  (patterns, pieces, sheets) = each((6, 1_000, 1_000), (6, 0, 1_000), (100, 60, 1), (0, 0, 0))
  var state = sample_state()
  for id in 0..patterns {
    state.patterns.put("{id}", pattern_by("ann"))
    add_pieces(edit state, "{id}", pieces)
    sheet = Sheet { file: attachments.fake_file("{id}"), media_type: "image/png", revision: 1 }
    for i in 0..sheets {
      cell = Cell { row: i / 40 + 1, column: i % 40 + 1 }
      state.sheets.put(("ann", "{id}", cell), sheet)
      stage_sheet(edit state, "staged", cell, "{id}")
    }

    note_removal(edit state, 1, id: "{id}")
    for name in 0..pieces { stage_piece(edit state, "{name}", :removed, "{id}") }
  }

  for id in 1..2_000 { state.printed.put(("ann", "{id}"), printed_by("ann")) }

  remove_member(edit state, "ann")
  expect state.patterns.size() == 0 and state.sheets.size() == 0 and state.pieces.size() == 0
  expect state.draft_sheets.size() == 0 and state.draft_pieces.size() == 0
  expect state.removed_sheets.size() == 0
  expect state.printed.all().keys() == [("bo", "cape")]
}

test "a removed member's rows are deleted, and nobody else's are" {
  var state = sample_state()
  state.patterns.put("hat", pattern_by("bo"))
  remove_member(edit state, "ann")
  expect state.patterns.all().keys() == ["hat"]
  expect state.sheets.size() == 0 and state.pieces.size() == 0
  expect state.printed.size() == 1 and state.printed.has(("bo", "cape"))
}

test "a removed pattern leaves no sheets or pieces behind" {
  var state = sample_state()
  state.remove_pattern("ann", "cape")
  expect state.sheets.size() == 0 and state.pieces.size() == 0
}

test "only a sewer can change what they've printed" {
  rule = "only a sewer can change what they've printed"
  expect is_allowed("bo", state => state.printed.remove(("bo", "cape")))
  expect refusal("ann", state => state.printed.remove(("bo", "cape"))) == rule
  expect refusal("bo", state => state.printed.put(("bo", "cape"), printed_by("ann"))) == rule
}

fn record(edit state: State, sewer: Str, id: Str, sheets: List<(Cell, Revision)>) {
  state.printed.put((sewer, id), printed_by(sewer, sheets))
}

test "a printout is recorded only at the current revision" {
  rule = "a printout is recorded only at the current revision"
  expect is_allowed("cy", state => record(edit state, "cy", "cape", [(corner, 2)]))
  expect refusal("cy", state => record(edit state, "cy", "cape", [(corner, 1)])) == rule
  expect refusal("cy", state => record(edit state, "cy", "cape", [(corner, 3)])) == rule
  expect refusal("bo", state => record(edit state, "bo", "cape", [(corner, 3)])) == rule
  expect refusal("bo", state => record(edit state, "bo", "hat", [(corner, 2)])) == rule
  expect refusal("bo", state => record(edit state, "bo", "cape", [(corner, 2), (beside, 1)]))
    == rule
}

test "a printout that's out of date can stay while another is recorded" {
  expect is_allowed("ann", state => {
    put_sheet(edit state, "beside", 1, beside)
    record(edit state, "ann", "cape", [(corner, 1), (beside, 1)])
  })
}

test "a sewer's quota is 2,000 patterns, and deleted ones are dropped from it" {
  (count, drops) = (each(2_000, 2_001), each(false, true))
  refused = refusal("bo", state => {
    for i in 1..count { state.printed.put(("bo", "{i}"), printed_by("bo", [])) }
    if drops { state.forget_deleted_patterns("bo") }
    expect state.printed.has(("bo", "cape"))
  })

  rule = "You have printed sheets of too many patterns. Forget some first."
  expect refused == if count == 2_000 or drops { none } else { rule }
}

test "a pattern whose every sheet is forgotten leaves the sewer's quota" {
  expect is_allowed("bo", state => {
    state.set_printed(("bo", "cape"), Map())
    for i in 0..2_000 { state.printed.put(("bo", "{i}"), printed_by("bo", [])) }
  })
}

fn piece_with(sizes: [(Text, List<(Int, Int)>)]) -> Piece {
  var outlines = Map<SizeName, Outline>()
  for (size, corners) in sizes { outlines[size] = corners.map(((x, y)) => Point { x, y }) }
  Piece { outlines }
}

test "a piece's fingerprint is the one that drafts have saved" {
  piece = piece_with([("XL", [(7, 8), (9, 10), (11, 70_000)]), ("M", [(1, 2), (3, 4), (5, 6)])])
  expect codec.hex(piece.fingerprint())
    == "a8f1f4de3a8e9dc75d39b68b7ca8c4da8780128489c469cab13cc21c4920a106"
}

test "two pieces have one fingerprint just when they have the same outlines" {
  a: List<(Int, Int)> = [(1, 2), (3, 4), (5, 6)]
  b: List<(Int, Int)> = [(2, 1), (3, 4), (5, 6)]
  pieces = [
    piece_with([("S", a)]),
    piece_with([("M", a)]),
    piece_with([("S", b)]),
    piece_with([("S", a.reversed())]),
    piece_with([("S", a + b)]),
    piece_with([("S", a), ("M", b)]),
    piece_with([("M", b), ("S", a)]),
    piece_with([("S", b), ("M", a)]),
  ]

  for first in pieces {
    for second in pieces {
      expect (first.fingerprint() == second.fingerprint()) == (first == second)
    }
  }
}
