// Whether a piece touches a rectangle. x runs to the right and y runs down, in hundredths of a
// millimeter. Nothing is divided or rounded, so the answer is exact.

pub const max_corners = 2_000

// Up to 200 m, which is the longest that a grid can be.
pub type Coordinate = Int where 0 <= it <= 20_000_000

pub data Point { x: Coordinate, y: Coordinate }

// The corners of a piece, in either direction. The last one is joined to the first.
pub type Outline = List<Point> where 3 <= it.size <= max_corners

// A rectangle, including its border.
pub data Area { left: Coordinate, top: Coordinate, right: Coordinate, bottom: Coordinate }
  where left <= right and top <= bottom

// Whether any part of the piece, its inside included, lies in the area.
pub fn touches(outline: Outline, area: Area) -> Bool {
  var turns = 0
  for i in 0..outline.size {
    (from, to) = (corner_before(outline, i), outline[i])
    if edge_touches(from, to, area) { return true }
    turns += crossing(from, to, area.left, area.top)
  }

  // No edge reaches the area, so it's all inside the piece or all outside, and one corner tells.
  turns != 0
}

fn corner_before(outline: Outline, i: Int) -> Point {
  require 0 <= i <= outline.size

  if i == 0 { outline[outline.size - 1] } else { outline[i - 1] }
}

// Zero if (x, y) is on the line through the edge. Otherwise the sign says which side it's on.
fn side(from: Point, to: Point, x: Coordinate, y: Coordinate) -> Int {
  (to.x - from.x) * (y - from.y) - (to.y - from.y) * (x - from.x)
}

// An edge misses an area only if it's beyond one of the area's sides, or the whole area is to one
// side of its line.
fn edge_touches(from: Point, to: Point, area: Area) -> Bool {
  if max(from.x, to.x) < area.left or min(from.x, to.x) > area.right { return false }
  if max(from.y, to.y) < area.top or min(from.y, to.y) > area.bottom { return false }

  (a, b) = (side(from, to, area.left, area.top), side(from, to, area.right, area.top))
  (c, d) = (side(from, to, area.left, area.bottom), side(from, to, area.right, area.bottom))
  min(min(a, b), min(c, d)) <= 0 <= max(max(a, b), max(c, d))
}

// How the edge crosses a ray that goes right from (x, y): 1 downward, -1 upward, or else 0.
fn crossing(from: Point, to: Point, x: Coordinate, y: Coordinate) -> Int {
  if from.y <= y < to.y and side(from, to, x, y) > 0 { return 1 }
  if to.y <= y < from.y and side(from, to, x, y) < 0 { return -1 }
  0
}
