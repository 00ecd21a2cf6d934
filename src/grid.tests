fn line_from_origin(columns: Int, rows: Int) -> List<(Int, Int)> {
  squares = line(Square { column: 0, row: 0 }, Travel { columns, rows })
  squares.map(square => (square.column, square.row))
}

test "a line with no length is its own start" { expect line_from_origin(0, 0) == [(0, 0)] }

test "a straight line meets each square in turn" {
  expect line_from_origin(3, 0) == [(0, 0), (1, 0), (2, 0), (3, 0)]
  expect line_from_origin(0, -2) == [(0, 0), (0, -1), (0, -2)]
}

test "a slanted line meets even the squares that it only clips" {
  expect line_from_origin(2, 1) == [(0, 0), (1, 0), (1, 1), (2, 1)]
  expect line_from_origin(3, -2) == [(0, 0), (1, 0), (1, -1), (2, -1), (2, -2), (3, -2)]
}

test "a line through a corner misses the squares on either side" {
  expect line_from_origin(-1, 1) == [(0, 0), (-1, 1)]
  expect line_from_origin(3, 1) == [(0, 0), (1, 0), (2, 1), (3, 1)]
}

// Walks along a line in steps so small that it misses nothing, and never stops on a square's edge.
fn sampled_line(columns: Int, rows: Int) -> List<(Int, Int)> {
  var squares = List.filled_by(256, step => {
    time = 2 * step + 1  // This is in 512ths of the way.
    ((columns * time + 256).floor_div(512), (rows * time + 256).floor_div(512))
  })

  squares.dedup()
  squares
}

test "every line meets its squares in the order that a point moving along it does" {
  (columns, rows) = (each(-7..=7), each(-7..=7))
  expect line_from_origin(columns, rows) == sampled_line(columns, rows)
}
