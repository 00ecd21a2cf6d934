// The ground that the race is run on, and what sliding does to it.
import ./grid { Square }

// The whole slope fits on a terminal that is 80 characters wide.
pub const length = 72
pub const width = 13

// `glide` is how many squares further downhill a slide goes if it begins on this ground.
pub table Ground | symbol: Char | title: Str   | glide: Int {
  fresh          | '.'          | "fresh snow" | 0
  slick          | '-'          | "slick snow" | 1
  ice            | '='          | "ice"        | 2
  drift          | '*'          | "a drift"    | 0
  rock           | '#'          | "rock"       | 0
  sea            | '~'          | "the sea"    | 0
}

pub table polished(ground: Ground) -> Ground {
  :drift         => :fresh
  :fresh         => :slick
  :slick or :ice => :ice
  :rock          => :rock
  :sea           => :sea
}

pub data Slope { columns: [[Ground; width]; length] }

pub fn Slope.filled(ground: Ground) -> Slope { Slope { columns: [[ground; width]; length] } }

// The sea lies beyond the last column, and rock beyond the other three edges.
pub fn Slope.at(self, square: Square) -> Ground {
  if square.column < 0 or square.row < 0 or square.row >= width { return :rock }
  if square.column >= length { return :sea }
  @columns[square.column][square.row]
}

// Polishes each square of a slide's path, apart from those that are spared.
pub fn Slope.polish(edit self, path: [Square], spared: [Square]) {
  claim every square: Square {
    if not path.has(square) or spared.has(square) { @at(square) == (old self).at(square) }
  }

  claim every square: Square { (@at(square) == :rock) == ((old self).at(square) == :rock) }

  for square in path {
    if spared.has(square) or @at(square) is :rock | :sea { continue }
    @columns[square.column][square.row] = polished(@at(square))
  }
}
