// Whether a piece touches a rectangle. x runs to the right and y runs down, in hundredths of a
// millimeter. Nothing is divided or rounded, so the answer is exact.
part proofs/geometry

pub const max_corners = 2_000

// Up to 200 m, which is the longest that a grid can be.
pub type Coordinate = Int where 0 <= it <= 20_000_000

pub data Point { x: Coordinate, y: Coordinate }

// The corners of a piece, in either direction. The last one is joined to the first.
pub type Outline = List<Point> where 3 <= it.size <= max_corners

// A rectangle, including its border.
pub data Area { left: Coordinate, top: Coordinate, right: Coordinate, bottom: Coordinate }
  where left <= right and top <= bottom

// The point (x / scale, y / scale). The claims use these, since an edge can cross a sheet between
// two whole hundredths.
pub spec data ExactPoint { x: Int, y: Int, scale: Int } where scale >= 1

pub spec fn exactly(x: Int, y: Int) -> ExactPoint { ExactPoint { x, y, scale: 1 } }

pub spec fn Area.has(self, point: ExactPoint) -> Bool {
  ExactPoint { x, y, scale } = point
  @left * scale <= x <= @right * scale and @top * scale <= y <= @bottom * scale
}

// What it means for a point to be part of a piece: the outline runs through it, or winds around it.
pub spec fn is_in_piece(outline: Outline, point: ExactPoint) -> Bool {
  winding(outline, outline.size, point) != 0
    or any i in 0..outline.size { is_on_edge(edge_start(outline, i), outline[i], point) }
}

// Edge i ends at corner i.
spec fn edge_start(outline: Outline, i: Int) -> Point {
  outline.get(i - 1) else outline[outline.size - 1]
}

spec fn cross_product(from: Point, to: Point, point: ExactPoint) -> Int {
  ExactPoint { x, y, scale } = point
  (to.x - from.x) * (y - from.y * scale) - (to.y - from.y) * (x - from.x * scale)
}

spec fn is_on_edge(from: Point, to: Point, point: ExactPoint) -> Bool {
  ExactPoint { x, y, scale } = point
  cross_product(from, to, point) == 0
    and min(from.x, to.x) * scale <= x <= max(from.x, to.x) * scale
    and min(from.y, to.y) * scale <= y <= max(from.y, to.y) * scale
}

// The winding number, counting only the first `edges` edges.
spec fn winding(outline: Outline, edges: Int, point: ExactPoint) -> Int {
  if edges <= 0 or edges > outline.size { return 0 }
  winding(outline, edges - 1, point)
    + edge_winding(edge_start(outline, edges - 1), outline[edges - 1], point)
}

spec fn edge_winding(from: Point, to: Point, point: ExactPoint) -> Int {
  if (from.y * point.scale > point.y) == (to.y * point.scale > point.y) { return 0 }
  product = cross_product(from, to, point)
  if from.y < to.y and product > 0 { 1 } else if from.y > to.y and product < 0 { -1 } else { 0 }
}

// Whether any part of the piece, its inside included, lies in the area.
pub fn touches(outline: Outline, area: Area) -> Bool {
  claim result == any point: ExactPoint { area.has(point) and is_in_piece(outline, point) }

  spec corner = exactly(area.left, area.top)
  var turns = 0
  for i in 0..outline.size {
    invariant turns == winding(outline, i, corner)

    (from, to) = (corner_before(outline, i), outline[i])
    if edge_touches(from, to, area) {
      proof edge_enters(from, to, area)
      return true
    }

    turns += crossing(from, to, area.left, area.top)
  }

  // No edge reaches the area, so it's all inside the piece or all outside, and one corner tells.
  proof one_corner_tells(outline, area)
  turns != 0
}

fn corner_before(outline: Outline, i: Int) -> Point {
  require 0 <= i <= outline.size

  if i == 0 { outline[outline.size - 1] } else { outline[i - 1] }
}

// Zero if (x, y) is on the line through the edge. Otherwise the sign says which side it's on.
fn side(from: Point, to: Point, x: Coordinate, y: Coordinate) -> Int {
  (to.x - from.x) * (y - from.y) - (to.y - from.y) * (x - from.x)
}

// An edge misses an area only if it's beyond one of the area's sides, or the whole area is to one
// side of its line.
fn edge_touches(from: Point, to: Point, area: Area) -> Bool {
  if max(from.x, to.x) < area.left or min(from.x, to.x) > area.right { return false }
  if max(from.y, to.y) < area.top or min(from.y, to.y) > area.bottom { return false }

  (a, b) = (side(from, to, area.left, area.top), side(from, to, area.right, area.top))
  (c, d) = (side(from, to, area.left, area.bottom), side(from, to, area.right, area.bottom))
  min(min(a, b), min(c, d)) <= 0 <= max(max(a, b), max(c, d))
}

// How the edge crosses a ray that goes right from (x, y): 1 downward, -1 upward, or else 0.
fn crossing(from: Point, to: Point, x: Coordinate, y: Coordinate) -> Int {
  if from.y <= y < to.y and side(from, to, x, y) > 0 { return 1 }
  if to.y <= y < from.y and side(from, to, x, y) < 0 { return -1 }
  0
}
