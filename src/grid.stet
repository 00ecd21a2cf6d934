// Squares, and the straight lines between them. Columns run downhill, from left to right on the
// screen, and rows run across the slope, from top to bottom.

pub data Square { column: Int, row: Int }

pub Square is Shown {
  fn text(self) -> Text { "{@column},{@row}" }
}

// How far one move goes.
pub data Travel { columns: Reach, rows: Reach }

// No move goes further than the top speed plus the glide of ice.
type Reach = Int where -7 <= it <= 7

// Whether a line from the middle of one square to the middle of another passes through the inside
// of the square that is this far from its start. Touching a corner doesn't count.
spec fn crosses_offset(travel: Travel, columns: Int, rows: Int) -> Bool {
  min(0, travel.columns) <= columns <= max(0, travel.columns)
    and min(0, travel.rows) <= rows <= max(0, travel.rows)
    and 2 * (columns * travel.rows - rows * travel.columns).abs()
      < max(1, travel.columns.abs() + travel.rows.abs())
}

pub spec fn crosses(from: Square, travel: Travel, square: Square) -> Bool {
  crosses_offset(travel, square.column - from.column, square.row - from.row)
}

pub spec fn are_neighbors(a: Square, b: Square) -> Bool {
  a != b and (a.column - b.column).abs() <= 1 and (a.row - b.row).abs() <= 1
}

// A straight line never turns back, so it meets `a` before `b` if `b` is at least as far from its
// start in both directions.
pub spec fn comes_before(from: Square, a: Square, b: Square) -> Bool {
  a != b
    and (a.column - from.column).abs() <= (b.column - from.column).abs()
    and (a.row - from.row).abs() <= (b.row - from.row).abs()
}

pub spec fn has_no_repeats(path: [Square]) -> Bool {
  every later in 0..path.size {
    every earlier in 0..later { path[earlier] != path[later] }
  }
}

// Returns the squares on a straight line in the order that it meets them, including both ends.
pub fn line(from: Square, travel: Travel) -> List<Square> {
  claim result.size >= 1 and result[0] == from
  claim result[result.size - 1].column == from.column + travel.columns
  claim result[result.size - 1].row == from.row + travel.rows
  claim every at in 1..result.size { are_neighbors(result[at - 1], result[at]) }
  claim every square: Square { result.has(square) == crosses(from, travel, square) }
  claim every later in 0..result.size {
    every earlier in 0..later { comes_before(from, result[earlier], result[later]) }
  }

  width = travel.columns.abs()
  height = travel.rows.abs()
  var squares: List<Square> = [from], here = from, columns = 0, rows = 0
  while columns < width or rows < height {
    invariant 0 <= columns <= width and 0 <= rows <= height
    invariant here.column == from.column + if travel.columns < 0 { -columns } else { columns }
    invariant here.row == from.row + if travel.rows < 0 { -rows } else { rows }
    invariant 2 * (columns * height - rows * width).abs() < max(1, width + height)
    invariant squares.size >= 1 and squares[0] == from and squares[squares.size - 1] == here
    invariant every square: Square {
      squares.has(square)
        == (crosses(from, travel, square)
          and (square.column - from.column).abs() <= columns
          and (square.row - from.row).abs() <= rows)
    }

    invariant every later in 0..squares.size {
      every earlier in 0..later { comes_before(from, squares[earlier], squares[later]) }
    }

    // The line leaves a square by the edge that it reaches first, or by the corner in a tie. Both
    // times are multiplied by 2 * width * height, to keep them whole.
    next_column_at = (2 * columns + 1) * height
    next_row_at = (2 * rows + 1) * width
    if next_column_at <= next_row_at {
      columns += 1
      here.column += travel.columns.sign()
    }

    if next_row_at <= next_column_at {
      rows += 1
      here.row += travel.rows.sign()
    }

    squares.push(here)
  }

  squares
}
