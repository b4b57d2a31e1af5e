import ./layout { Axis }

// Each cell is written as two digits, its row and its column.
fn cells_of(digits: [Int]) -> List<Cell> { digits.map(n => Cell { row: n / 10, column: n % 10 }) }

fn grouped(pieces: List<List<Int>>) -> Text {
  footprints = pieces.map(piece => cells_of(piece))
  group(footprints).map(cells => cells.map(cell => "{cell.row}{cell.column}").join(" ")).join(" | ")
}

test "neighbors that share no sheet stay apart" {
  expect grouped([[12, 22], [11, 21]]) == "11 21 | 12 22"
  expect grouped([]) == ""
}

test "pieces that share a sheet are on one map, which lists it once" {
  expect grouped([[12, 13], [11, 12], [11, 12]]) == "11 12 13"
}

test "a later piece can join two earlier maps" {
  expect grouped([[11, 21], [55], [13, 23], [21, 22, 23]]) == "11 13 21 22 23 | 55"
}

type Column = Int where 1 <= it <= 12

test "two sheets share a map just when a chain of pieces links them" (
  pieces: List<(Column, Column)>,
) {
  footprints: List<List<Cell>> =
    pieces.map(((a, b)) => [a, b].map(column => Cell { row: 1, column }))
  maps = group(footprints)
  for start in footprints.flat_map(cells => cells) {
    var linked = Set.of([start])
    for _ in 0..12 {
      for cells in footprints {
        if cells.any(cell => linked.has(cell)) { linked.extend(cells) }
      }
    }

    expect maps.filter(cells => cells.has(start)) == [linked.keys().sorted()]
  }
}

test "a diagram keeps each sheet in its place" {
  expect diagram(cells_of([24, 32, 33, 34, 42]))
    == [".    .    r2c4", "r3c2 r3c3 r3c4", "r4c2 .    ."]
}

test "a sheet is taped over those above it and to its left, by the overlap of each" {
  layout = Layout {
    across: Axis { count: 3, length: 100, overlap: 10 },
    down: Axis { count: 3, length: 100, overlap: 5 },
  }

  map = cells_of([12, 21, 22, 23])
  expect joins(layout, map, map[0]).is_empty() and joins(layout, map, map[1]).is_empty()
  expect joins(layout, map, map[2]) == [
    Join { edge: :top, neighbor: map[0], overlap: 5 },
    Join { edge: :left, neighbor: map[1], overlap: 10 },
  ]
}
