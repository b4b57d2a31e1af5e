// Why one corner of an area that no edge reaches tells whether all of it is inside a piece.
part of geometry

proof fn one_corner_tells(outline: Outline, area: Area) {
  require every i in 0..outline.size { not edge_touches(edge_start(outline, i), outline[i], area) }
  claim every point: Point {
    if area.has(point) and is_in_piece(outline, point) {
      winding(outline, outline.size, Point { x: area.left, y: area.top }) != 0
    }
  } by {
    windings_differ_by_ends(outline, outline.size, area, point)
  }
}

// A cross product is linear in its point, so it's least and greatest at an area's corners.
proof fn is_between_corners(from: Point, to: Point, area: Area, point: Point) {
  require area.has(point)

  spec (a, b) = (side(from, to, area.left, area.top), side(from, to, area.right, area.top))
  spec (c, d) = (side(from, to, area.left, area.bottom), side(from, to, area.right, area.bottom))
  claim min(min(a, b), min(c, d)) <= cross_product(from, to, point) <= max(max(a, b), max(c, d))
}

// The rays from the area's top left and from `point` enclose a band to the right of the area. This
// is 1 for a corner in that band.
spec fn in_band(corner: Point, area: Area, point: Point) -> Int {
  if corner.x > area.right and area.top < corner.y <= point.y { 1 } else { 0 }
}

// An edge crosses one of those rays and not the other only by entering or leaving the band.
proof fn edge_differs_by_ends(from: Point, to: Point, area: Area, point: Point) {
  require area.has(point), not edge_touches(from, to, area)
  claim edge_winding(from, to, point) - edge_winding(from, to, Point { x: area.left, y: area.top })
    == in_band(from, area, point) - in_band(to, area, point)

  winding_of_edge_to_one_side(from, to, point)
  winding_of_edge_to_one_side(from, to, Point { x: area.left, y: area.top })
  (by_from, by_to) = (Point { x: area.right, y: from.y }, Point { x: area.right, y: to.y })
  if area.has(by_from) { is_between_corners(from, to, area, by_from) }
  if area.has(by_to) { is_between_corners(from, to, area, by_to) }
}

proof fn winding_of_edge_to_one_side(from: Point, to: Point, point: Point) {
  claim if max(from.x, to.x) < point.x { edge_winding(from, to, point) == 0 }
  claim if min(from.x, to.x) > point.x and from.y <= point.y < to.y {
    edge_winding(from, to, point) == 1
  }

  claim if min(from.x, to.x) > point.x and to.y <= point.y < from.y {
    edge_winding(from, to, point) == -1
  }
}

// So over a run of edges, only its two ends count. For a whole outline, they're the same corner.
proof fn windings_differ_by_ends(outline: Outline, edges: Int, area: Area, point: Point) {
  require 0 <= edges <= outline.size, area.has(point)
  require every i in 0..edges { not edge_touches(edge_start(outline, i), outline[i], area) }
  claim winding(outline, edges, point)
      - winding(outline, edges, Point { x: area.left, y: area.top })
    == in_band(edge_start(outline, 0), area, point)
      - in_band(edge_start(outline, edges), area, point)

  if edges > 0 {
    windings_differ_by_ends(outline, edges - 1, area, point)
    edge_differs_by_ends(edge_start(outline, edges - 1), outline[edges - 1], area, point)
  }
}

// No part of a piece is further right, or further down, than all of its corners.
pub proof fn stays_within_corners(outline: Outline, point: Point, width: Int, height: Int) {
  require is_in_piece(outline, point)
  require every corner in outline { corner.x <= width and corner.y <= height }
  claim point.x <= width and point.y <= height

  if point.x > width or point.y > height {
    no_winding_beyond(outline, outline.size, point, width, height)
  }
}

proof fn no_winding_beyond(outline: Outline, edges: Int, point: Point, width: Int, height: Int) {
  require 0 <= edges <= outline.size, point.x > width or point.y > height
  require every corner in outline { corner.x <= width and corner.y <= height }
  claim winding(outline, edges, point) == 0

  if edges > 0 { no_winding_beyond(outline, edges - 1, point, width, height) }
}
