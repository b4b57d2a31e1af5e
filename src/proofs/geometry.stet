// Why an edge that's said to reach an area has a point in it, and why one corner of an area that no
// edge reaches tells whether all of it is inside a piece.
part of geometry

// The point that's done / whole of the way along an edge.
spec fn along(from: Point, to: Point, done: Int, whole: Int) -> ExactPoint {
  require whole >= 1

  ExactPoint {
    x: from.x * whole + (to.x - from.x) * done,
    y: from.y * whole + (to.y - from.y) * done,
    scale: whole,
  }
}

// How far `at` is outside the range from `low` to `high`.
spec fn gap(at: Int, low: Int, high: Int) -> Int { max(max(low - at, at - high), 0) }

// Where an edge enters an area, which is once it has closed both the gap across and the gap down.
spec fn entry_point(from: Point, to: Point, area: Area) -> ExactPoint {
  (gap_x, gap_y) = (gap(from.x, area.left, area.right), gap(from.y, area.top, area.bottom))
  (span_x, span_y) = (max((to.x - from.x).abs(), 1), max((to.y - from.y).abs(), 1))
  if gap_x * span_y >= gap_y * span_x {
    along(from, to, gap_x, span_x)
  } else {
    along(from, to, gap_y, span_y)
  }
}

proof fn is_along_edge(from: Point, to: Point, done: Int, whole: Int) {
  require 0 <= done <= whole, whole >= 1
  claim is_on_edge(from, to, along(from, to, done, whole))
}

proof fn edge_enters(from: Point, to: Point, area: Area) {
  require edge_touches(from, to, area)
  claim is_on_edge(from, to, entry_point(from, to, area))
  claim area.has(entry_point(from, to, area))

  (gap_x, gap_y) = (gap(from.x, area.left, area.right), gap(from.y, area.top, area.bottom))
  (span_x, span_y) = (max((to.x - from.x).abs(), 1), max((to.y - from.y).abs(), 1))
  (done, whole) = if gap_x * span_y >= gap_y * span_x { (gap_x, span_x) } else { (gap_y, span_y) }

  // Neither gap is longer than the edge, so the point is between its ends.
  is_along_edge(from, to, done, whole)

  // The edge closes each gap in time. The second call has x and y swapped.
  closes_gap_in_time(from, to, area)
  closes_gap_in_time(
    Point { x: from.y, y: from.x },
    Point { x: to.y, y: to.x },
    Area { left: area.top, top: area.left, right: area.bottom, bottom: area.right },
  )

  is_in_range(from.x, to.x - from.x, area.left, area.right, done, whole)
  is_in_range(from.y, to.y - from.y, area.top, area.bottom, done, whole)
}

// How far one can go from `at`, in the direction of `step`, before leaving the range behind.
spec fn room(at: Int, step: Int, low: Int, high: Int) -> Int {
  if step >= 0 { high - at } else { at - low }
}

// An edge closes the gap across before it leaves the area's rows, or it would pass a corner by.
proof fn closes_gap_in_time(from: Point, to: Point, area: Area) {
  require edge_touches(from, to, area)

  spec (dx, dy) = (to.x - from.x, to.y - from.y)
  claim gap(from.x, area.left, area.right) * dy.abs()
      <= room(from.y, dy, area.top, area.bottom) * max(dx.abs(), 1) by {
    cases dx >= 0
    scaling_keeps_order(area.left, area.right, dy.abs())
    scaling_keeps_order(area.top, area.bottom, dx.abs())
  }
}

// A move of done / whole of `step`, which closes the gap but doesn't use up the room, ends in
// range.
proof fn is_in_range(at: Int, step: Int, low: Int, high: Int, done: Int, whole: Int) {
  require whole >= 1, done >= 0, min(at, at + step) <= high, low <= max(at, at + step), low <= high
  require gap(at, low, high) * whole <= done * max(step.abs(), 1)
  require done * step.abs() <= room(at, step, low, high) * whole
  claim low * whole <= at * whole + step * done <= high * whole
}

proof fn one_corner_tells(outline: Outline, area: Area) {
  require every i in 0..outline.size { not edge_touches(edge_start(outline, i), outline[i], area) }
  claim every point: ExactPoint {
    if area.has(point) and is_in_piece(outline, point) {
      winding(outline, outline.size, exactly(area.left, area.top)) != 0
    }
  } by {
    windings_differ_by_ends(outline, outline.size, area, point)
    prove every i in 0..outline.size {
      not is_on_edge(edge_start(outline, i), outline[i], point)
    } by {
      edge_is_found(edge_start(outline, i), outline[i], area, point)
    }
  }
}

// An edge that's said to miss an area has no point in it.
proof fn edge_is_found(from: Point, to: Point, area: Area, point: ExactPoint) {
  require area.has(point), not edge_touches(from, to, area)
  claim not is_on_edge(from, to, point)

  is_between_corners(from, to, area, point)
}

// A cross product is linear in its point, so it's least and greatest at an area's corners.
proof fn is_between_corners(from: Point, to: Point, area: Area, point: ExactPoint) {
  require area.has(point)

  spec (a, b) = (side(from, to, area.left, area.top), side(from, to, area.right, area.top))
  spec (c, d) = (side(from, to, area.left, area.bottom), side(from, to, area.right, area.bottom))
  claim if min(min(a, b), min(c, d)) > 0 { cross_product(from, to, point) > 0 }
  claim if max(max(a, b), max(c, d)) < 0 { cross_product(from, to, point) < 0 }

  ExactPoint { x, y, scale } = point
  (dx, dy) = (to.x - from.x, to.y - from.y)
  (low_x, high_x) = if dy >= 0 { (area.right, area.left) } else { (area.left, area.right) }
  (low_y, high_y) = if dx >= 0 { (area.top, area.bottom) } else { (area.bottom, area.top) }
  (low, high) = (side(from, to, low_x, low_y), side(from, to, high_x, high_y))
  prove low * scale <= cross_product(from, to, point) <= high * scale

  // A positive scale keeps each sign.
  prove if low > 0 { low * scale > 0 }
  prove if high < 0 { high * scale < 0 }
}

// The rays from the area's top left and from `point` enclose a band to the right of the area. This
// is 1 for a corner in that band.
spec fn in_band(corner: Point, area: Area, point: ExactPoint) -> Int {
  if corner.x > area.right and area.top < corner.y and corner.y * point.scale <= point.y {
    1
  } else {
    0
  }
}

// An edge crosses one of those rays and not the other only by entering or leaving the band.
proof fn edge_differs_by_ends(from: Point, to: Point, area: Area, point: ExactPoint) {
  require area.has(point), not edge_touches(from, to, area)
  claim edge_winding(from, to, point) - edge_winding(from, to, exactly(area.left, area.top))
    == in_band(from, area, point) - in_band(to, area, point)

  scale = point.scale
  scaling_keeps_order(max(from.x, to.x), area.left, scale)
  scaling_keeps_order(area.right, min(from.x, to.x), scale)
  scaling_keeps_order(area.bottom, from.y, scale)
  scaling_keeps_order(area.bottom, to.y, scale)
  scaling_keeps_order(from.y, to.y, scale)
  is_between_corners(from, to, area, point)
  winding_of_edge_to_one_side(from, to, point)
  winding_of_edge_to_one_side(from, to, exactly(area.left, area.top))
  (by_from, by_to) = (exactly(area.right, from.y), exactly(area.right, to.y))
  if area.has(by_from) { is_between_corners(from, to, area, by_from) }
  if area.has(by_to) { is_between_corners(from, to, area, by_to) }
}

proof fn winding_of_edge_to_one_side(from: Point, to: Point, point: ExactPoint) {
  claim if max(from.x, to.x) * point.scale < point.x { edge_winding(from, to, point) == 0 }
  claim if min(from.x, to.x) * point.scale > point.x
      and from.y * point.scale <= point.y < to.y * point.scale {
    edge_winding(from, to, point) == 1
  }

  claim if min(from.x, to.x) * point.scale > point.x
      and to.y * point.scale <= point.y < from.y * point.scale {
    edge_winding(from, to, point) == -1
  }
}

// So over a run of edges, only its two ends count. For a whole outline, they're the same corner.
proof fn windings_differ_by_ends(outline: Outline, edges: Int, area: Area, point: ExactPoint) {
  require 0 <= edges <= outline.size, area.has(point)
  require every i in 0..edges { not edge_touches(edge_start(outline, i), outline[i], area) }
  claim winding(outline, edges, point) - winding(outline, edges, exactly(area.left, area.top))
    == in_band(edge_start(outline, 0), area, point)
      - in_band(edge_start(outline, edges), area, point)

  if edges > 0 {
    windings_differ_by_ends(outline, edges - 1, area, point)
    edge_differs_by_ends(edge_start(outline, edges - 1), outline[edges - 1], area, point)
  }
}

pub spec fn is_within(point: ExactPoint, width: Int, height: Int) -> Bool {
  0 <= point.x <= width * point.scale and 0 <= point.y <= height * point.scale
}

// A piece lies in any rectangle that starts at the origin and has all of its corners.
pub proof fn stays_within_corners(outline: Outline, point: ExactPoint, width: Int, height: Int) {
  require is_in_piece(outline, point)
  require every corner in outline { corner.x <= width and corner.y <= height }
  claim is_within(point, width, height)

  if not is_within(point, width, height) {
    winding_beyond(outline, outline.size, point, width, height)
  }
}

// This is 1 for a corner below the ray of a point that's left of the origin.
spec fn below_ray(corner: Point, point: ExactPoint) -> Int {
  if point.x < 0 and corner.y * point.scale > point.y { 1 } else { 0 }
}

// A ray from beyond the rectangle misses an edge, unless it comes from the left. Then it meets each
// one that crosses its line, and those cancel out over a whole outline.
proof fn edge_beyond(from: Point, to: Point, point: ExactPoint, width: Int, height: Int) {
  require not is_within(point, width, height)
  require max(from.x, to.x) <= width and max(from.y, to.y) <= height
  claim not is_on_edge(from, to, point)
  claim edge_winding(from, to, point) == below_ray(to, point) - below_ray(from, point)

  winding_of_edge_to_one_side(from, to, point)
}

proof fn winding_beyond(outline: Outline, edges: Int, point: ExactPoint, width: Int, height: Int) {
  require 0 <= edges <= outline.size, not is_within(point, width, height)
  require every corner in outline { corner.x <= width and corner.y <= height }
  claim winding(outline, edges, point)
    == below_ray(edge_start(outline, edges), point) - below_ray(edge_start(outline, 0), point)

  if edges > 0 {
    winding_beyond(outline, edges - 1, point, width, height)
    edge_beyond(edge_start(outline, edges - 1), outline[edges - 1], point, width, height)
  }
}
