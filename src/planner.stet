// Works out a plan: the sheets that some pieces need, on their taping maps, and which to print.
import ./geometry { ExactPoint, Outline, is_in_piece }
import ./layout { Cell, Layout, Revision, needed_sheets_cover }
import ./taping

pub data Plan { maps: List<TapingMap>, to_print: List<Cell> }

// `pieces` are positions in the list of chosen outlines.
pub data TapingMap { pieces: List<Int>, cells: List<Cell> }

// A piece touches this cell, but the designer hasn't uploaded a sheet for it.
pub data MissingSheet { cell: Cell }

// A printout counts only while it's of the sheet's current revision.
pub fn is_printed(cell: Cell, current: Map<Cell, Revision>, printed: Map<Cell, Revision>) -> Bool {
  printed.get(cell) is some(revision) and current.get(cell) == revision
}

pub spec fn is_needed(layout: Layout, outlines: [Outline], cell: Cell) -> Bool {
  any outline in outlines { layout.needs(outline, cell) }
}

spec fn has_all_or_none(cells: [Cell], layout: Layout, outline: Outline) -> Bool {
  every a: Cell {
    every b: Cell {
      if layout.needs(outline, a) and layout.needs(outline, b) { cells.has(a) == cells.has(b) }
    }
  }
}

// `current` has each sheet that the designer has uploaded, and `printed` those that the sewer has.
pub fn plan(
  layout: Layout,
  outlines: [Outline],
  current: Map<Cell, Revision>,
  printed: Map<Cell, Revision>,
) -> Plan {
  require outlines.all(outline => layout.holds(outline))

  // Every point of a chosen piece is on a sheet that exists, and that the sewer is given or has.
  claim every outline in outlines {
    every point: ExactPoint {
      cell = layout.cell_of(point)
      if succeeds and is_in_piece(outline, point) {
        layout.shows(cell, point)
          and current.has(cell)
          and (result.to_print.has(cell) or printed.get(cell) == current.get(cell))
      }
    }
  }

  // A needed sheet is left out just if its current revision was printed. No other is listed.
  claim if succeeds {
    every cell: Cell {
      result.to_print.has(cell)
        == (is_needed(layout, outlines, cell) and printed.get(cell) != current.get(cell))
    }
  }

  // No sheet is listed twice.
  claim if succeeds { result.to_print.all_distinct(cell => cell) }
  claim if succeeds { taping.lists_each_once(result.maps.map(map => map.cells)) }

  // The maps have just the needed sheets, and one that has any of a piece's has them all.
  claim if succeeds {
    every cell: Cell {
      is_needed(layout, outlines, cell) == any map in result.maps { map.cells.has(cell) }
    }
  }

  claim if succeeds {
    every outline in outlines {
      every map in result.maps { has_all_or_none(map.cells, layout, outline) }
    }
  }

  // A map names just the pieces that are on it.
  claim if succeeds {
    every map in result.maps {
      every i in 0..outlines.size {
        map.pieces.has(i) == any cell in map.cells { layout.needs(outlines[i], cell) }
      }
    }
  }

  // No piece is left out.
  claim if succeeds {
    every i in 0..outlines.size {
      any map in result.maps { map.pieces.has(i) }
    }
  }

  // A plan is refused only for a missing sheet.
  claim if fails {
    any cell: Cell { is_needed(layout, outlines, cell) and not current.has(cell) }
  }

  footprints = outlines.map(outline => layout.footprint(outline))
  groups = taping.group(footprints)
  needed = groups.flat_map(cells => cells)
  proof taping.joined_maps(groups)
  prove every cell: Cell { needed.has(cell) == is_needed(layout, outlines, cell) }
  prove every outline in outlines { layout.covers(outline) } by {
    needed_sheets_cover(layout, outline)
  }

  // Each piece needs at least the sheet that its first corner is on.
  prove every outline in outlines {
    layout.needs(outline, layout.cell_of(geometry.exactly(outline[0].x, outline[0].y)))
  } by {
    prove is_in_piece(outline, geometry.exactly(outline[0].x, outline[0].y))
  }

  if needed.first_where(cell => not current.has(cell)) is some(cell) { fail MissingSheet { cell } }

  Plan {
    maps: groups.map(cells => TapingMap { pieces: pieces_on(cells, footprints), cells }),
    to_print: needed.filter(cell => not is_printed(cell, current, printed)),
  }
}

// A piece is whole on one map, so any one of its cells says which.
fn pieces_on(cells: [Cell], footprints: [List<Cell>]) -> List<Int> {
  claim every i: Int {
    result.has(i) == (footprints.get(i)?.first() is some(cell) and cells.has(cell))
  }

  var pieces = List<Int>()
  for index, footprint in footprints {
    if footprint.first() is some(cell) and cells.has(cell) { pieces.push(index) }
  }

  pieces
}
