fn line_from_origin(columns: Int, rows: Int) -> List<(Int, Int)> {
  squares = line(Square { column: 0, row: 0 }, Travel { columns, rows })
  squares.map(square => (square.column, square.row))
}

test "a line with no length is its own start" { expect line_from_origin(0, 0) == [(0, 0)] }

test "a straight line meets each square in turn" {
  expect line_from_origin(3, 0) == [(0, 0), (1, 0), (2, 0), (3, 0)]
  expect line_from_origin(0, -2) == [(0, 0), (0, -1), (0, -2)]
}

test "a slanted line meets even the squares that it only clips" {
  expect line_from_origin(2, 1) == [(0, 0), (1, 0), (1, 1), (2, 1)]
  expect line_from_origin(3, -2) == [(0, 0), (1, 0), (1, -1), (2, -1), (2, -2), (3, -2)]
}

test "a line through a corner misses the squares on either side" {
  expect line_from_origin(-1, 1) == [(0, 0), (-1, 1)]
  expect line_from_origin(3, 1) == [(0, 0), (1, 0), (2, 1), (3, 1)]
}
