// Groups sheets into taping maps. Pieces go on one map only if they share a sheet, directly or
// through other pieces, so nobody tapes two sheets just because they're neighbors.
import ./layout { Cell }

// Takes the cells of each piece, and returns those of each map. Both the maps and their cells are
// in reading order.
pub fn group(footprints: [List<Cell>]) -> List<List<Cell>> {
  labels = label_cells(footprints)
  cells = labels.keys().sorted()
  var order = List<Int>()
  for cell in cells { _ = order.push_unique(labels[cell]) }
  order.map(label => cells.filter(cell => labels.get(cell) == label))
}

// Gives the same label to the cells that belong on one map.
fn label_cells(footprints: [List<Cell>]) -> Map<Cell, Int> {
  var labels = Map<Cell, Int>()
  for index, footprint in footprints { labels = with_piece(labels, footprint, index) }
  labels
}

// Gives `new_label` to a piece's cells, and to all of each map that has one of them.
fn with_piece(labels: Map<Cell, Int>, footprint: [Cell], new_label: Int) -> Map<Cell, Int> {
  joined = Set.of(footprint.filter_map(cell => labels.get(cell)))
  var merged = Map<Cell, Int>()
  for cell, label in labels {
    merged[cell] = if joined.has(label) { new_label } else { label }
  }

  for cell in footprint { merged[cell] = new_label }
  merged
}
