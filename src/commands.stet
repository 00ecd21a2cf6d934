// What the player can type.
import ./motion { Move, Nudge, Unit }

pub type Command = play(Move) | help | quit | show_table | retire | blank

// The keys lie on the keyboard as their landing squares do on the chart.
pub table Letter | nudge: Nudge {
  q              | Nudge { downhill: -1, sideways: -1 }
  w              | Nudge { downhill: 0, sideways: -1 }
  e              | Nudge { downhill: 1, sideways: -1 }
  a              | Nudge { downhill: -1, sideways: 0 }
  s              | Nudge { downhill: 0, sideways: 0 }
  d              | Nudge { downhill: 1, sideways: 0 }
  z              | Nudge { downhill: -1, sideways: 1 }
  x              | Nudge { downhill: 0, sideways: 1 }
  c              | Nudge { downhill: 1, sideways: 1 }
}

fn parse_unit(word: Str) -> Unit? { Unit.of(try word.to_int()) }

fn parse_nudge(words: [Str]) -> Nudge? {
  match words {
    [key] => Letter.from_name(key)?.nudge
    [downhill, sideways] => Nudge {
      downhill: try parse_unit(downhill),
      sideways: try parse_unit(sideways),
    }
    else => none
  }
}

pub fn parse(line: [u8]) -> Command? {
  text = (try line.utf8()).lower_ascii()
  words = text.words().list()
  match words {
    [] => :blank
    ["help"] | ["?"] => :help
    ["quit"] => :quit
    ["table"] => :show_table
    ["retire"] => :retire
    ["waddle", ..] => :play(:waddle(try parse_nudge(words[1..])))
    else => :play(:slide(try parse_nudge(words)))
  }
}
