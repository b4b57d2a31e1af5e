// Works out a plan: the sheets that some pieces need, on their taping maps, and which to print.
import ./geometry { Outline }
import ./layout { Cell, Layout, Revision }
import ./taping

pub data Plan { maps: List<TapingMap>, to_print: List<Cell> }

// `pieces` are positions in the list of chosen outlines.
pub data TapingMap { pieces: List<Int>, cells: List<Cell> }

// A piece touches this cell, but the designer hasn't uploaded a sheet for it.
pub data MissingSheet { cell: Cell }

// A printout counts only while it's of the sheet's current revision.
pub fn is_printed(cell: Cell, current: Map<Cell, Revision>, printed: Map<Cell, Revision>) -> Bool {
  printed.get(cell) is some(revision) and current.get(cell) == revision
}

// `current` has each sheet that the designer has uploaded, and `printed` those that the sewer has.
pub fn plan(
  layout: Layout,
  outlines: [Outline],
  current: Map<Cell, Revision>,
  printed: Map<Cell, Revision>,
) -> Plan {
  require outlines.all(outline => layout.holds(outline))

  footprints = outlines.map(outline => layout.footprint(outline))
  groups = taping.group(footprints)
  needed = groups.flat_map(cells => cells)
  if needed.first_where(cell => not current.has(cell)) is some(cell) { fail MissingSheet { cell } }

  Plan {
    maps: groups.map(cells => TapingMap { pieces: pieces_on(cells, footprints), cells }),
    to_print: needed.filter(cell => not is_printed(cell, current, printed)),
  }
}

// A piece is whole on one map, so any one of its cells says which.
fn pieces_on(cells: [Cell], footprints: [List<Cell>]) -> List<Int> {
  var pieces = List<Int>()
  for index, footprint in footprints {
    if footprint.first() is some(cell) and cells.has(cell) { pieces.push(index) }
  }

  pieces
}
