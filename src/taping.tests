// Each cell is written as two digits, its row and its column.
fn grouped(pieces: List<List<Int>>) -> Text {
  footprints = pieces.map(piece => piece.map(n => Cell { row: n / 10, column: n % 10 }))
  group(footprints).map(cells => cells.map(cell => "{cell.row}{cell.column}").join(" ")).join(" | ")
}

test "neighbors that share no sheet stay apart" {
  expect grouped([[12, 22], [11, 21]]) == "11 21 | 12 22"
  expect grouped([]) == ""
}

test "pieces that share a sheet are on one map, which lists it once" {
  expect grouped([[12, 13], [11, 12], [11, 12]]) == "11 12 13"
}

test "a later piece can join two earlier maps" {
  expect grouped([[11, 21], [55], [13, 23], [21, 22, 23]]) == "11 13 21 22 23 | 55"
}

type Column = Int where 1 <= it <= 12

test "two sheets share a map just when a chain of pieces links them" (
  pieces: List<(Column, Column)>,
) {
  footprints: List<List<Cell>> =
    pieces.map(((a, b)) => [a, b].map(column => Cell { row: 1, column }))
  maps = group(footprints)
  for start in footprints.flat_map(cells => cells) {
    var linked = Set.of([start])
    for _ in 0..12 {
      for cells in footprints {
        if cells.any(cell => linked.has(cell)) { linked.extend(cells) }
      }
    }

    expect maps.filter(cells => cells.has(start)) == [linked.keys().sorted()]
  }
}
