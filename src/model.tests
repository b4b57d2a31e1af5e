// A slow, plain model of one pattern, written from SPEC.md and NOTES.md. It mustn't call the code
// that it's compared with, or a slip there would be in both.
import json { Json }

// A row and a column.
pub type Place = (Int, Int)

pub type Corners = List<(Int, Int)>

// A piece, by size.
pub type Outlines = Map<Text, Corners>

pub data Rectangle { left: Int, top: Int, right: Int, bottom: Int }

// This walks along each edge in steps so fine that it stops on every grid line, and finds the
// inside by adding up angles.
pub fn touches(corners: Corners, area: Rectangle) -> Bool {
  var angle = 0.0
  for i, from in corners {
    to = corners[(i + 1) % corners.size]
    (dx, dy) = (to.0 - from.0, to.1 - from.1)
    n = max(dx.abs(), 1) * max(dy.abs(), 1)
    for step in 0..=n {
      (x, y) = (from.0 * n + dx * step, from.1 * n + dy * step)
      if area.left * n <= x <= area.right * n and area.top * n <= y <= area.bottom * n {
        return true
      }
    }

    (ax, ay) = (F64(from.0 - area.right), F64(from.1 - area.bottom))
    (bx, by) = (F64(to.0 - area.right), F64(to.1 - area.bottom))
    angle += (ax * by - ay * bx).atan2(ax * bx + ay * by)
  }

  angle.abs() > 3.0
}

// The model's lengths are small whole numbers, so that corners often fall on a sheet's very edge.
pub fn millimeters(length: Int) -> Millimeters { Millimeters.units(length * 2_105) }

pub type Millimeters = Decimal(2)

pub data Grid {
  rows: Int,
  columns: Int,
  sheet_width: Int,
  sheet_height: Int,
  column_overlap: Int,
  row_overlap: Int,
}

pub fn Grid.sheet(self, place: Place) -> Rectangle {
  var left = 0, top = 0
  for _ in 1..place.0 { top += @sheet_height - @row_overlap }
  for _ in 1..place.1 { left += @sheet_width - @column_overlap }
  Rectangle { left, top, right: left + @sheet_width, bottom: top + @sheet_height }
}

// The sheets that an outline is on, or none if it leaves the grid.
pub fn Grid.places_under(self, corners: Corners) -> List<Place>? {
  last = @sheet((@rows, @columns))
  if corners.any(((x, y)) => x > last.right or y > last.bottom) { return none }

  var places = List<Place>()
  for row in 1..=@rows {
    for column in 1..=@columns {
      if touches(corners, @sheet((row, column))) { places.push((row, column)) }
    }
  }

  places
}

// A printout is marked when its sheet is replaced or removed, so the model never compares revisions
// for that.
data Printout { sewer: Text, place: Place, revision: Int, is_replaced: Bool = false }

pub type Pattern {
  pub readonly path: Text,
  pub readonly grid: Grid,
  files: Map<Place, Text> = Map(),
  // A place is listed once for each file that it has ever had.
  uploads: List<Place> = [],
  pieces: Map<Text, Outlines> = Map(),
  // The sheets that each choice, such as "sleeve:S", is on.
  choices: Map<Text, List<Place>> = Map(),
  printouts: List<Printout> = [],
  staged_files: Map<Place, Text> = Map(),
  // Each staged piece's outlines, or none for a removal.
  staged_pieces: Map<Text, Outlines?> = Map(),
  // The places that have got a new file since they were last staged.
  corrected: Set<Place> = Set(),
  // What each piece was when it was last staged, if it existed.
  pieces_when_staged: Map<Text, Outlines?> = Map(),
}

pub fn Pattern.new(path: Str, grid: Grid) -> Pattern { Pattern { path, grid } }

pub fn Pattern.file(self, place: Place) -> Text? { @files.get(place) }

// The revision of the last file that a place had, or 0 if it has never had one.
pub fn Pattern.revision(self, place: Place) -> Int { @uploads.count(it => it == place) }

pub fn Pattern.offers(self, choice: Str) -> Bool { @choices.has(choice) }

pub fn Pattern.upload(edit self, place: Place, file: Str) {
  if @file(place) == file { return }
  _ = @remove(place)
  @files[place] = file
  @uploads.push(place)
  @corrected.add(place)
}

// Returns false if the server should refuse.
pub fn Pattern.remove(edit self, place: Place) -> Bool {
  if @files.swap_remove(place) is none { return false }
  for edit printout in @printouts {
    if printout.place == place { printout.is_replaced = true }
  }

  true
}

// This, `erase` and `forget` return false if the server should refuse.
pub fn Pattern.draw(edit self, name: Str, outlines: Outlines) -> Bool {
  var drawn = Map<Text, List<Place>>()
  for size, corners in outlines {
    drawn["{name}:{size}"] = @grid.places_under(corners) else return false
  }

  _ = @erase(name)
  @pieces[name] = outlines
  for choice, places in drawn { @choices[choice] = places }
  true
}

pub fn Pattern.erase(edit self, name: Str) -> Bool {
  @choices.retain((choice, _) => not choice.starts_with("{name}:"))
  @pieces.swap_remove(name) is not none
}

pub fn Pattern.stage_file(edit self, place: Place, file: Str) {
  @staged_files[place] = file
  _ = @corrected.swap_remove(place)
}

// This and `stage_removal` return false if the server should refuse.
pub fn Pattern.stage_piece(edit self, name: Str, outlines: Outlines) -> Bool {
  if outlines.any((_, corners) => @grid.places_under(corners) is none) { return false }
  @staged_pieces[name] = some(outlines)
  @pieces_when_staged[name] = @pieces.get(name)
  true
}

pub fn Pattern.stage_removal(edit self, name: Str) -> Bool {
  if not @has_piece(name) and not @as_drafted().has_piece(name) { return false }
  @pieces_when_staged[name] = @pieces.get(name)
  if @has_piece(name) { @staged_pieces[name] = none } else { _ = @staged_pieces.swap_remove(name) }
  true
}

fn Pattern.has_piece(self, name: Str) -> Bool { @pieces.has(name) }

pub fn Pattern.empty_draft(edit self) {
  @staged_files = Map()
  @staged_pieces = Map()
}

// What the pattern would be if each staged change were sent by the ordinary routes.
pub fn Pattern.as_drafted(self) -> Pattern {
  var drafted = copy self
  for place, file in @staged_files { drafted.upload(place, file) }
  for name, staged in @staged_pieces {
    _ = if staged is some(outlines) { drafted.draw(name, outlines) } else { drafted.erase(name) }
  }

  drafted.empty_draft()
  drafted
}

// The places that some choice needs and that have no file, in reading order.
pub fn Pattern.missing(self) -> List<Place> {
  Set.of(@choices.values().flat_map(places => places))
    .keys()
    .filter(place => not @files.has(place))
    .sorted()
}

pub fn Pattern.needs(self, choice: Str, place: Place) -> Bool {
  @choices.get(choice) is some(places) and places.has(place)
}

pub fn Pattern.staged_places(self) -> List<Place> { @staged_files.keys().sorted() }

pub fn Pattern.staged_names(self) -> List<Text> { @staged_pieces.keys().sorted() }

// Where publishing would take away a file that's newer than the staged one.
pub fn Pattern.overtaken_places(self) -> List<Place> {
  drafted = @as_drafted()
  @files.keys()
    .sorted()
    .filter(place => drafted.file(place) != @file(place) and @corrected.has(place))
}

// The pieces whose outlines publishing would take away, and that had others when they were staged.
pub fn Pattern.overtaken_names(self) -> List<Text> {
  drafted = @as_drafted()
  @pieces.keys().sorted().filter(name => {
    now = @pieces.get(name)
    drafted.pieces.get(name) != now and @pieces_when_staged[name] != now
  })
}

pub data Change { row: Int, column: Int, revision: Int }
pub data Position { row: Int, column: Int }
pub data Overtaken { sheets: List<Position>, pieces: List<Text> }

pub data Changes {
  sheets: List<Change>,
  pieces: List<Text>,
  removed: List<Text>,
  overtaken: Overtaken,
}

pub Changes is Json

// What publishing would change.
pub fn Pattern.changes(self) -> Changes {
  drafted = @as_drafted()
  names = @staged_names()
  Changes {
    sheets: drafted.files.keys()
      .sorted()
      .filter(place => drafted.file(place) != @file(place))
      .map(place => Change { row: place.0, column: place.1, revision: drafted.revision(place) }),
    pieces: names.filter(name => drafted.has_piece(name)),
    removed: names.filter(name => @has_piece(name) and not drafted.has_piece(name)),
    overtaken: Overtaken {
      sheets: @overtaken_places().map(((row, column)) => Position { row, column }),
      pieces: @overtaken_names(),
    },
  }
}

pub fn Pattern.url(self, place: Place, revision: Int) -> Text {
  "{@path}/sheets/{place.0}/{place.1}/{revision}"
}

// A sheet that a sewer says that they've printed.
pub data Entry { row: Int, column: Int, revision: Int, url: Text? }
pub Entry is Json

pub type Recording = recorded | wrong_url | not_current

pub fn Pattern.record(edit self, sewer: Str, entries: [Entry]) -> Recording {
  if entries.any(it => it.url is some(url) and url != @url((it.row, it.column), it.revision)) {
    return :wrong_url
  }

  if entries.any(it => not @files.has((it.row, it.column))) { return :not_current }
  if entries.any(it => it.revision != @revision((it.row, it.column))) { return :not_current }
  for entry in entries {
    place = (entry.row, entry.column)
    _ = @forget(sewer, place)
    @printouts.push(Printout { sewer, place, revision: entry.revision })
  }

  :recorded
}

pub fn Pattern.forget(edit self, sewer: Str, place: Place) -> Bool {
  found = @printouts.find_where(printout => printout.sewer == sewer and printout.place == place)
  @printouts.remove(found else return false)
  true
}

pub fn Pattern.forget_all(edit self, sewer: Str) {
  @printouts.retain(printout => printout.sewer != sewer)
}

data PrintedSheet { row: Int, column: Int, revision: Int, replaced: Bool }
data Printed is Json { sheets: List<PrintedSheet> }

pub fn Pattern.printed_json(self, sewer: Str) -> Text {
  own = @printouts.filter(printout => printout.sewer == sewer).sorted_by(printout => printout.place)
  json.encode(Printed {
    sheets: own.map(printout => PrintedSheet {
      row: printout.place.0,
      column: printout.place.1,
      revision: printout.revision,
      replaced: printout.is_replaced,
    }),
  })
}

pub data Link { row: Int, column: Int, revision: Int, url: Text }
pub data Seam { edge: Text, over_row: Int, over_column: Int, overlap: Millimeters }
pub data Sheet { row: Int, column: Int, revision: Int, printed: Bool, tape: List<Seam> }
pub data TapingMap { pieces: List<Text>, diagram: List<Text>, sheets: List<Sheet> }
pub data Plan { to_print: List<Link>, maps: List<TapingMap> }
pub Plan is Json

// `missing` has every needed sheet that hasn't been uploaded.
pub type Answer =
  | plan(Plan)
  | unknown_name(Text)
  | unknown_piece(Text)
  | unknown_size(Text)
  | missing(List<Place>)

// `query` has each name and its value.
pub fn Pattern.plan(self, sewer: Str, query: [(Text, Text)]) -> Answer {
  var chosen = List<Text>()
  for (name, choice) in query {
    if name != "piece" { return :unknown_name(name) }
    chosen.push_unique(choice)
  }

  if chosen.first_where(choice => not @offers(choice)) is some(choice) {
    has_piece = @choices.any((offered, _) => offered.cut(':').0 == choice.cut(':').0)
    return if has_piece { :unknown_size(choice) } else { :unknown_piece(choice) }
  }

  needed = chosen.flat_map(choice => @choices[choice]).sorted()
  missing = needed.filter(place => not @files.has(place))
  if not missing.is_empty() { return :missing(missing) }

  var plan = Plan { to_print: [], maps: [] }, done = List<Place>()
  for first in needed {
    if done.has(first) { continue }
    places = @linked_to(first, chosen)
    done.extend(places)
    sheets = places.map(place => @sheet_on_map(sewer, places, place))
    plan.to_print.extend(sheets.filter(sheet => not sheet.printed).map(sheet => @link(sheet)))
    pieces = chosen.filter(choice => @choices[choice].all(place => places.has(place)))
    plan.maps.push(TapingMap { pieces, diagram: diagram(places), sheets })
  }

  :plan(plan)
}

// The sheets that a chain of chosen pieces links to `first`, in reading order.
fn Pattern.linked_to(self, first: Place, chosen: [Text]) -> List<Place> {
  var linked = Set.of([first])
  for _ in chosen {
    for choice in chosen {
      if @choices[choice].any(place => linked.has(place)) { linked.extend(@choices[choice]) }
    }
  }

  linked.keys().sorted()
}

fn Pattern.sheet_on_map(self, sewer: Str, places: [Place], place: Place) -> Sheet {
  (row, column) = place
  seams = [
    Seam {
      edge: "top",
      over_row: row - 1,
      over_column: column,
      overlap: millimeters(@grid.row_overlap),
    },
    Seam {
      edge: "left",
      over_row: row,
      over_column: column - 1,
      overlap: millimeters(@grid.column_overlap),
    },
  ]

  Sheet {
    row,
    column,
    revision: @revision(place),
    printed: @printouts.any(it => it.sewer == sewer and it.place == place and not it.is_replaced),
    tape: seams.filter(seam => places.has((seam.over_row, seam.over_column))),
  }
}

fn Pattern.link(self, sheet: Sheet) -> Link {
  Sheet { row, column, revision, .. } = sheet
  Link { row, column, revision, url: @url((row, column), revision) }
}

// Writes each sheet's name at its position, in columns that are as wide as the longest name.
fn diagram(places: [Place]) -> List<Text> {
  var width = 0, left = 100, right = 0
  for (row, column) in places {
    width = max(width, "r{row}c{column}".size)
    left = min(left, column)
    right = max(right, column)
  }

  var lines = List<Text>()
  for row in places[0].0..=places[places.size - 1].0 {
    var line = ""
    for column in left..=right {
      line = line.pad_end((column - left) * (width + 1))
      line.add(if places.has((row, column)) { "r{row}c{column}" } else { "." })
    }

    lines.push(line)
  }

  lines
}
