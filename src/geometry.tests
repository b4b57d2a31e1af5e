import ./model { Rectangle }

fn shape(corners: [(Int, Int)]) -> Outline { corners.map(((x, y)) => Point { x, y }) }

fn square(left: Int, top: Int, size: Int) -> Area {
  Area { left, top, right: left + size, bottom: top + size }
}

test "a piece touches what's inside it, around it or on its edge" {
  triangle = shape([(10, 10), (110, 10), (10, 110)])
  expect touches(triangle, square(20, 20, 10))
  expect touches(triangle, square(0, 0, 200))
  expect touches(triangle, square(60, 60, 10))
  expect not touches(triangle, square(61, 60, 10))
}

test "a piece doesn't touch what's in its neckline" {
  front = shape([(0, 0), (30, 0), (30, 60), (70, 60), (70, 0), (100, 0), (100, 100), (0, 100)])
  expect not touches(front, square(31, 21, 38))
  expect touches(front, square(31, 22, 38))
}

test "a strap touches an area that has none of its corners" {
  expect touches(shape([(0, 50), (100, 50), (100, 51), (0, 51)]), square(40, 40, 20))
}

test "a sliver touches an area that it crosses between two whole points" {
  expect touches(shape([(0, 10), (100, 11), (99, 11)]), square(50, 10, 1))
}

test "a part that the outline goes around twice is inside" {
  twice = shape([(0, 0), (90, 0), (0, 90), (0, 0), (90, 0), (0, 90)])
  expect touches(twice, square(10, 10, 10))
}

test "the answer is exact at the largest coordinates" {
  half = shape([(0, 0), (20_000_000, 0), (0, 20_000_000)])
  expect touches(half, square(10_000_000, 10_000_000, 5))
  expect not touches(half, square(10_000_001, 10_000_000, 5))
}

type Small = Int where 0 <= it <= 12
type SmallShape = List<(Small, Small)> where 3 <= it.size <= 8

test "any outline touches just the areas that the model says" (corners: SmallShape) {
  outline: Outline = corners.map(((x, y)) => Point { x, y })
  for left in 0..12 {
    for top in 0..12 {
      (right, bottom) = (left + 1 + top % 2, top + 1 + left % 3)
      expect touches(outline, Area { left, top, right, bottom })
        == model.touches(corners.map(((x, y)) => (Int(x), Int(y))), Rectangle {
          left,
          top,
          right,
          bottom,
        })
    }
  }
}
