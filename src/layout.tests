import ./geometry { Point }

// Columns show 0 to 100, 90 to 190 and 180 to 280. Rows show 0 to 50, 45 to 95 and 90 to 140.
const nine = Layout {
  across: Axis { count: 3, length: 100, overlap: 10 },
  down: Axis { count: 3, length: 50, overlap: 5 },
}

fn rectangle(left: Int, top: Int, right: Int, bottom: Int) -> Outline {
  [(left, top), (right, top), (right, bottom), (left, bottom)].map(((x, y)) => Point { x, y })
}

fn touched(outline: Outline) -> Text {
  nine.footprint(outline).map(cell => "{cell.row}{cell.column}").join(" ")
}

test "a piece that reaches an overlap is on the sheets that share it" {
  expect touched(rectangle(0, 0, 89, 44)) == "11"
  expect touched(rectangle(0, 0, 90, 44)) == "11 12"
  expect touched(rectangle(0, 0, 89, 45)) == "11 21"
  expect touched(rectangle(101, 51, 179, 89)) == "22"
  expect touched(rectangle(100, 50, 179, 89)) == "11 12 21 22"
}

test "a large piece needs the blank sheet in its middle" {
  expect touched(rectangle(5, 5, 275, 135)) == "11 12 13 21 22 23 31 32 33"
}

test "an outline may reach the grid's edge, and no further" {
  expect nine.holds(rectangle(0, 0, 280, 140))
  expect not nine.holds(rectangle(0, 0, 281, 140))
  expect not nine.holds(rectangle(0, 0, 280, 141))
}
