// How a pattern's drawing is tiled over sheets. Lengths are whole hundredths of a millimeter, so
// that all of the geometry is exact.
import ./geometry { Area, Coordinate, Outline }

pub const max_sheets = 1_000

// A length as clients write it. Its `units` are the hundredths that the rest of the code uses.
pub type Millimeters = Decimal(2)

// A row or a column, counted from 1 at the top left.
pub type Position = Int where 1 <= it <= 100

// Up to 2 m, which is more than an A0 sheet.
pub type Length = Int where 0 <= it <= 200_000

// One direction of the grid: `count` sheets, each of which shows `length` of the drawing and shares
// the last `overlap` of that with the next.
pub data Axis { count: Position, length: Length, overlap: Length } where overlap < length

fn Axis.start(self, position: Position) -> Coordinate { (position - 1) * (@length - @overlap) }

fn Axis.end(self, position: Position) -> Coordinate { @start(position) + @length }

// The place of one sheet in the grid. Cells sort in reading order.
pub data Cell { row: Position, column: Position }
pub Cell is Ordered

// Counts the files that a cell has had, so the first is 1.
pub type Revision = Int where it >= 1

pub data Layout { across: Axis, down: Axis } where across.count * down.count <= max_sheets

pub fn Layout.has(self, cell: Cell) -> Bool {
  cell.row <= @down.count and cell.column <= @across.count
}

// The part of the drawing that a sheet shows, with its overlap margins.
pub fn Layout.area(self, cell: Cell) -> Area {
  Area {
    left: @across.start(cell.column),
    top: @down.start(cell.row),
    right: @across.end(cell.column),
    bottom: @down.end(cell.row),
  }
}

// Whether the outline stays on the grid.
pub fn Layout.holds(self, outline: Outline) -> Bool {
  (width, height) = (@across.end(@across.count), @down.end(@down.count))
  outline.all(corner => corner.x <= width and corner.y <= height)
}

// The cells that a piece touches, in reading order.
pub fn Layout.footprint(self, outline: Outline) -> List<Cell> {
  var cells = List<Cell>()
  for row in 1..@down.count + 1 {
    for column in 1..@across.count + 1 {
      cell = Cell { row, column }
      if geometry.touches(outline, @area(cell)) { cells.push(cell) }
    }
  }

  cells
}
