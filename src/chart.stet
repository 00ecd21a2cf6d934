// A picture of the slope in characters, which can be marked before it's printed.
import ./grid { Square }
import ./slope { Slope, length, width }

const sea_columns = 3

pub type Chart { rows: List<List<Char>> }

pub fn Chart.new(course: Slope) -> Chart {
  rows = List.filled_by(width, row => {
    List.filled_by(length + sea_columns, column => course.at(Square { column, row }).symbol)
  })

  Chart { rows }
}

pub fn Chart.mark(edit self, square: Square, symbol: Char) {
  @rows[square.row][square.column] = symbol
}

// Returns the picture's lines, with column numbers above it and row numbers beside it.
pub fn Chart.lines(self) -> List<Text> {
  var ruler = "   "
  for column in 0..length by 10 { ruler.add("{column}".pad_end(10)) }

  var lines: List<Text> = [ruler.trim_end()]
  for row, symbols in @rows {
    var line = "{row} ".pad_start(3)
    for symbol in symbols { line.push_char(symbol) }
    lines.push(line)
  }

  lines
}
