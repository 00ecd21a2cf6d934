// The ground that the race is run on, and what sliding does to it.
import ./grid { Square }

// The whole slope fits on a terminal that is 80 characters wide.
pub const length = 72
pub const width = 13

// `glide` is how many squares further downhill a slide goes if it begins on this ground.
pub table Ground | symbol: Char | title: Str   | glide: Int {
  fresh          | '.'          | "fresh snow" | 0
  slick          | '-'          | "slick snow" | 1
  ice            | '='          | "ice"        | 2
  drift          | '*'          | "a drift"    | 0
  rock           | '#'          | "rock"       | 0
  sea            | '~'          | "the sea"    | 0
}

pub table polished(ground: Ground) -> Ground {
  :drift         => :fresh
  :fresh         => :slick
  :slick or :ice => :ice
  :rock          => :rock
  :sea           => :sea
}

// Polish raises snow by one grade, as far as ice, and does nothing to rock or the sea.
const grades = [Ground.drift, :fresh, :slick, :ice]
claim every grade in 0..3 { polished(grades[grade]) == grades[grade + 1] }

claim every ground: Ground {
  (polished(ground) == ground) == (ground is :ice | :rock | :sea)
}

pub data Slope { columns: [[Ground; width]; length] }

pub fn Slope.filled(ground: Ground) -> Slope { Slope { columns: [[ground; width]; length] } }

// The sea lies beyond the last column, and rock beyond the other three edges.
pub fn Slope.at(self, square: Square) -> Ground {
  claim (result != :rock) == @is_open(square.column, square.row)
  claim if result != :rock and square.column >= length { result == :sea }
  claim if 0 <= square.column < length and 0 <= square.row < width {
    result == @columns[square.column][square.row]
  }

  if square.column < 0 or square.row < 0 or square.row >= width { return :rock }
  if square.column >= length { return :sea }
  @columns[square.column][square.row]
}

pub spec fn Slope.is_open(self, column: Int, row: Int) -> Bool {
  column >= 0 and 0 <= row < width and (column >= length or @columns[column][row] != :rock)
}

pub spec fn Slope.has_step_downhill(self, column: Int, row: Int) -> Bool {
  @is_open(column + 1, row - 1) or @is_open(column + 1, row) or @is_open(column + 1, row + 1)
}

// Whether there's a step downhill from every open square, and no sea before the shore.
pub spec fn Slope.is_passable(self) -> Bool {
  every column in 0..length {
    every row in 0..width {
      @columns[column][row] != :sea
        and (not @is_open(column, row) or @has_step_downhill(column, row))
    }
  }
}

// Polishes each square of a slide's path, apart from those that are spared.
pub fn Slope.polish(edit self, path: [Square], spared: [Square]) {
  claim every square: Square {
    if not path.has(square) or spared.has(square) { @at(square) == (old self).at(square) }
  }

  claim every square: Square { (@at(square) == :rock) == ((old self).at(square) == :rock) }
  claim if (old self).is_passable() { @is_passable() }
  claim if grid.has_no_repeats(path) {
    every square: Square {
      if path.has(square) and not spared.has(square) {
        @at(square) == polished((old self).at(square))
      }
    }
  }

  for done, square in path {
    invariant every other: Square {
      if not path[..done].has(other) or spared.has(other) { @at(other) == (old self).at(other) }
    }

    if spared.has(square) or @at(square) is :rock | :sea { continue }
    @columns[square.column][square.row] = polished(@at(square))
  }
}
