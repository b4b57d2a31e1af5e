// Groups sheets into taping maps, and says how to tape each. Pieces go on one map only if they
// share a sheet, directly or through other pieces, and not just because they're neighbors.
import ./layout { Cell, Layout, Length }

// Takes the cells of each piece, and returns those of each map. Both the maps and their cells are
// in reading order.
pub fn group(footprints: [List<Cell>]) -> List<List<Cell>> {
  labels = label_cells(footprints)
  cells = labels.keys().sorted()
  var order = List<Int>()
  for cell in cells { _ = order.push_unique(labels[cell]) }
  order.map(label => cells.filter(cell => labels.get(cell) == label))
}

// Gives the same label to the cells that belong on one map.
fn label_cells(footprints: [List<Cell>]) -> Map<Cell, Int> {
  var labels = Map<Cell, Int>()
  for index, footprint in footprints { labels = with_piece(labels, footprint, index) }
  labels
}

// Gives `new_label` to a piece's cells, and to all of each map that has one of them.
fn with_piece(labels: Map<Cell, Int>, footprint: [Cell], new_label: Int) -> Map<Cell, Int> {
  joined = Set.of(footprint.filter_map(cell => labels.get(cell)))
  var merged = Map<Cell, Int>()
  for cell, label in labels {
    merged[cell] = if joined.has(label) { new_label } else { label }
  }

  for cell in footprint { merged[cell] = new_label }
  merged
}

pub type Edge = left | top

// Says to lay one edge of a sheet over its neighbor, by `overlap`.
pub data Join { edge: Edge, neighbor: Cell, overlap: Length }

// A sheet is joined only to those before it in reading order, so that each seam is given once.
pub fn joins(layout: Layout, map: [Cell], cell: Cell) -> List<Join> {
  var found = List<Join>()
  for neighbor in map {
    match (cell.row - neighbor.row, cell.column - neighbor.column) {
      (0, 1) => found.push(Join { edge: :left, neighbor, overlap: layout.across.overlap })
      (1, 0) => found.push(Join { edge: :top, neighbor, overlap: layout.down.overlap })
      else => {}
    }
  }

  found
}

// Draws a map as it lies on the table, with a line for each row and a dot for each gap.
pub fn diagram(map: [Cell]) -> List<Text> {
  width = map.map(cell => name(cell).size).max() else return []
  rows = Set.of(map.map(cell => cell.row)).keys().sorted()
  columns = Set.of(map.map(cell => cell.column)).keys().sorted()
  rows.map(row => {
    cells = columns.map(column => Cell { row, column })
    labels = cells.map(cell => if map.has(cell) { name(cell) } else { "." })
    copy labels.map(label => label.pad_end(width)).join(" ").trim_end()
  })
}

fn name(cell: Cell) -> Text { "r{cell.row}c{cell.column}" }
