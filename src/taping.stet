// Groups sheets into taping maps, and says how to tape each. Pieces go on one map only if they
// share a sheet, directly or through other pieces, and not just because they're neighbors.
import ./layout { Cell, Layout, Length }

pub spec fn is_in_any(lists: [List<Cell>], cell: Cell) -> Bool {
  any list in lists { list.has(cell) }
}

// No cell is on one map twice, or on two maps.
pub spec fn lists_each_once(maps: [List<Cell>]) -> Bool {
  every i in 0..maps.size {
    maps[i].all_distinct(cell => cell) and every j in 0..i {
      every cell in maps[i] { not maps[j].has(cell) }
    }
  }
}

// Takes the cells of each piece, and returns those of each map. Both the maps and their cells are
// in reading order.
pub fn group(footprints: [List<Cell>]) -> List<List<Cell>> {
  claim every cell: Cell { is_in_any(result, cell) == is_in_any(footprints, cell) }
  claim lists_each_once(result)

  // No piece is split between maps.
  claim every footprint in footprints {
    every map in result {
      every a in footprint {
        every b in footprint { map.has(a) == map.has(b) }
      }
    }
  }

  labels = label_cells(footprints)
  cells = labels.keys().sorted()
  prove cells.all_distinct(cell => cell)
  prove every cell: Cell { cells.has(cell) == labels.has(cell) }
  split_by_label(cells, labels)
}

fn split_by_label(cells: [Cell], labels: Map<Cell, Int>) -> List<List<Cell>> {
  proved require cells.all_distinct(cell => cell)
  claim every cell: Cell { is_in_any(result, cell) == cells.has(cell) }
  claim lists_each_once(result)
  claim every map in result { has_whole_labels(map, cells, labels) }

  var maps = List<List<Cell>>()
  for done, first in cells {
    invariant every map in maps { has_whole_labels(map, cells, labels) }
    invariant every i in 0..done { is_in_any(maps, cells[i]) }

    if maps.any(map => map.has(first)) { continue }
    next = with_same_label(cells, labels, first)
    maps.push(next)
  }

  maps
}

// The map has some of `cells`, and with each of them, all that share its label.
spec fn has_whole_labels(map: [Cell], cells: [Cell], labels: Map<Cell, Int>) -> Bool {
  every a in map {
    cells.has(a) and every b in cells { labels.get(a) != labels.get(b) or map.has(b) }
  }
}

fn with_same_label(cells: [Cell], labels: Map<Cell, Int>, first: Cell) -> List<Cell> {
  proved require cells.all_distinct(cell => cell)
  claim result.all_distinct(cell => cell)
  claim every cell: Cell {
    result.has(cell) == (cells.has(cell) and labels.get(cell) == labels.get(first))
  }

  cells.filter(cell => labels.get(cell) == labels.get(first))
}

// Just these pieces' cells have labels, and all the cells of a piece have the same one.
spec fn labels_fit(labels: Map<Cell, Int>, footprints: [List<Cell>]) -> Bool {
  (every cell: Cell { labels.has(cell) == is_in_any(footprints, cell) })
    and every footprint in footprints {
      every a in footprint {
        every b in footprint { labels.get(a) == labels.get(b) }
      }
    }
}

// Gives the same label to the cells that belong on one map.
fn label_cells(footprints: [List<Cell>]) -> Map<Cell, Int> {
  claim labels_fit(result, footprints)

  var labels = Map<Cell, Int>()
  for index, footprint in footprints {
    invariant labels_fit(labels, footprints[..index])

    labels = with_piece(labels, footprint, index)
  }

  labels
}

// Gives `new_label` to a piece's cells, and to all of each map that has one of them.
fn with_piece(labels: Map<Cell, Int>, footprint: [Cell], new_label: Int) -> Map<Cell, Int> {
  claim every cell: Cell {
    result.has(cell) == (labels.has(cell) or footprint.has(cell))
  }

  claim every cell in footprint { result.get(cell) == new_label }
  claim every a: Cell {
    every b: Cell {
      if labels.has(a) and labels.get(a) == labels.get(b) { result.get(a) == result.get(b) }
    }
  }

  joined = Set.of(footprint.filter_map(cell => labels.get(cell)))

  var merged = Map<Cell, Int>()
  for cell, label in labels {
    merged[cell] = if joined.has(label) { new_label } else { label }
  }

  prove every cell: Cell {
    merged.get(cell)
      == labels.get(cell).map(label => if joined.has(label) { new_label } else { label })
  }

  spec relabeled = merged
  for done, cell in footprint {
    invariant every other: Cell {
      if footprint[..done].has(other) {
        merged.get(other) == new_label
      } else {
        merged.get(other) == relabeled.get(other)
      }
    }

    merged[cell] = new_label
  }

  merged
}

pub type Edge = left | top

// Says to lay one edge of a sheet over its neighbor, by `overlap`.
pub data Join { edge: Edge, neighbor: Cell, overlap: Length }

// A sheet is joined only to those before it in reading order, so that each seam is given once.
pub fn joins(layout: Layout, map: [Cell], cell: Cell) -> List<Join> {
  var found = List<Join>()
  for neighbor in map {
    match (cell.row - neighbor.row, cell.column - neighbor.column) {
      (0, 1) => found.push(Join { edge: :left, neighbor, overlap: layout.across.overlap })
      (1, 0) => found.push(Join { edge: :top, neighbor, overlap: layout.down.overlap })
      else => {}
    }
  }

  found
}

// Draws a map as it lies on the table, with a line for each row and a dot for each gap.
pub fn diagram(map: [Cell]) -> List<Text> {
  width = map.map(cell => name(cell).size).max() else return []
  rows = Set.of(map.map(cell => cell.row)).keys().sorted()
  columns = Set.of(map.map(cell => cell.column)).keys().sorted()
  rows.map(row => {
    cells = columns.map(column => Cell { row, column })
    labels = cells.map(cell => if map.has(cell) { name(cell) } else { "." })
    copy labels.map(label => label.pad_end(width)).join(" ").trim_end()
  })
}

fn name(cell: Cell) -> Text { "r{cell.row}c{cell.column}" }

pub proof fn joined_maps(maps: [List<Cell>]) {
  require lists_each_once(maps)
  claim every cell: Cell {
    maps.flat_map(cells => cells).has(cell) == is_in_any(maps, cell)
  }

  claim maps.flat_map(cells => cells).all_distinct(cell => cell)

  if maps.size > 0 { joined_maps(maps[..maps.size - 1]) }
}
