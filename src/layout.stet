// How a pattern's drawing is tiled over sheets. Lengths are whole hundredths of a millimeter, so
// that all of the geometry is exact.
import ./geometry { Area, Coordinate, ExactPoint, Outline, is_in_piece }

pub const max_sheets = 1_000

// A length as clients write it. Its `units` are the hundredths that the rest of the code uses.
pub type Millimeters = Decimal(2)

// A row or a column, counted from 1 at the top left.
pub type Position = Int where 1 <= it <= 100

// Up to 2 m, which is more than an A0 sheet.
pub type Length = Int where 0 <= it <= 200_000

// One direction of the grid: `count` sheets, each of which shows `length` of the drawing and shares
// the last `overlap` of that with the next.
pub data Axis { count: Position, length: Length, overlap: Length } where overlap < length

fn Axis.start(self, position: Position) -> Coordinate { (position - 1) * (@length - @overlap) }

fn Axis.end(self, position: Position) -> Coordinate { @start(position) + @length }

// The place of one sheet in the grid. Cells sort in reading order.
pub data Cell { row: Position, column: Position }
pub Cell is Ordered

// Counts the files that a cell has had, so the first is 1.
pub type Revision = Int where it >= 1

pub data Layout { across: Axis, down: Axis } where across.count * down.count <= max_sheets

pub fn Layout.has(self, cell: Cell) -> Bool {
  cell.row <= @down.count and cell.column <= @across.count
}

// Every cell of the grid, in reading order.
pub fn Layout.cells(self) -> List<Cell> {
  claim every other: Cell { result.has(other) == @has(other) }

  var cells = List<Cell>()
  for row in 1..@down.count + 1 {
    for column in 1..@across.count + 1 { cells.push(Cell { row, column }) }
  }

  cells
}

// The part of the drawing that a sheet shows, with its overlap margins.
pub fn Layout.area(self, cell: Cell) -> Area {
  Area {
    left: @across.start(cell.column),
    top: @down.start(cell.row),
    right: @across.end(cell.column),
    bottom: @down.end(cell.row),
  }
}

// Whether the outline stays on the grid.
pub fn Layout.holds(self, outline: Outline) -> Bool {
  (width, height) = (@across.end(@across.count), @down.end(@down.count))
  outline.all(corner => corner.x <= width and corner.y <= height)
}

// Whether a point of the drawing is on the sheet at `cell`. This is worked out apart from `area`,
// so that the claims check that too.
pub spec fn Layout.shows(self, cell: Cell, point: ExactPoint) -> Bool {
  @across.shows(cell.column, point.x, point.scale) and @down.shows(cell.row, point.y, point.scale)
}

spec fn Axis.shows(self, position: Int, at: Int, scale: Int) -> Bool {
  1 <= position <= @count
    and 0 <= at - (position - 1) * (@length - @overlap) * scale <= @length * scale
}

// The last sheet that starts at or before at / scale.
spec fn Axis.position_of(self, at: Int, scale: Int) -> Position {
  require scale >= 1
  claim if 0 <= at <= @end(@count) * scale { @shows(result, at, scale) }

  min(max(at, 0) / ((@length - @overlap) * scale) + 1, @count)
}

pub spec fn Layout.cell_of(self, point: ExactPoint) -> Cell {
  Cell {
    row: @down.position_of(point.y, point.scale),
    column: @across.position_of(point.x, point.scale),
  }
}

// Some part of the piece is on the sheet.
pub spec fn Layout.needs(self, outline: Outline, cell: Cell) -> Bool {
  any point: ExactPoint { @shows(cell, point) and is_in_piece(outline, point) }
}

pub fn Layout.is_touched(self, outline: Outline, cell: Cell) -> Bool {
  require @has(cell)
  claim result == @needs(outline, cell)

  geometry.touches(outline, @area(cell))
}

// The cells that a piece touches, in reading order.
pub fn Layout.footprint(self, outline: Outline) -> List<Cell> {
  claim every other: Cell { result.has(other) == @needs(outline, other) }

  var cells = List<Cell>()
  for row in 1..@down.count + 1 {
    for column in 1..@across.count + 1 {
      invariant every other: Cell {
        is_done = other.row < row or (other.row == row and other.column < column)
        cells.has(other) == (is_done and @needs(outline, other))
      }

      cell = Cell { row, column }
      if @is_touched(outline, cell) { cells.push(cell) }
    }
  }

  cells
}

// Each point of the piece is on a sheet, which the piece therefore needs.
pub spec fn Layout.covers(self, outline: Outline) -> Bool {
  every point: ExactPoint {
    if is_in_piece(outline, point) {
      @shows(@cell_of(point), point) and @needs(outline, @cell_of(point))
    }
  }
}

pub proof fn needed_sheets_cover(layout: Layout, outline: Outline) {
  require layout.holds(outline)
  claim layout.covers(outline)

  Layout { across, down } = layout
  prove every point: ExactPoint {
    if is_in_piece(outline, point) {
      layout.shows(layout.cell_of(point), point) and layout.needs(outline, layout.cell_of(point))
    }
  } by {
    geometry.stays_within_corners(outline, point, across.end(across.count), down.end(down.count))
  }
}
