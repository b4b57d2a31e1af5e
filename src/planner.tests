import ./geometry { Point }
import ./layout { Axis }

type Small = Int where 0 <= it <= 30
type Triangle = [(Small, Small); 3]
type Overlap = Int where 0 <= it <= 3

test "each piece is named on one map, whose seams hold it together" (
  triangles: [Triangle; 3],
  overlap: Overlap,
) {
  axis = Axis { count: 14, length: 5, overlap }
  layout = Layout { across: axis, down: axis }
  var current = Map<Cell, Revision>(), outlines = List<Outline>()
  for row in 1..=14 {
    for column in 1..=14 { current[Cell { row, column }] = 1 }
  }

  for corners in triangles { outlines.push(corners.map(((x, y)) => Point { x, y })) }

  maps = plan(layout, outlines, current, Map()).maps
  expect maps.flat_map(map => map.pieces).sorted() == [0, 1, 2]
  for map in maps {
    for piece in map.pieces {
      expect layout.footprint(outlines[piece]).all(cell => map.cells.has(cell))
    }

    expect taped_to_first(layout, map.cells) == Set.of(map.cells)
  }
}

// The sheets that come along when the first one is picked up.
fn taped_to_first(layout: Layout, map: [Cell]) -> Set<Cell> {
  seams = map.flat_map(cell => taping.joins(layout, map, cell).map(join => [cell, join.neighbor]))
  var held = Set.of([map[0]])
  loop {
    count = held.size
    for seam in seams {
      if seam.any(cell => held.has(cell)) { held.extend(seam) }
    }

    if held.size == count { return held }
  }
}
