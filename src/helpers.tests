// Short ways to set a scene in a test.
import ./grid { Square }
import ./motion { Move, Nudge, Pose, Unit, Velocity }
import ./race { Race }
import ./slope { Ground, Slope }

// Returns a slope of fresh snow, with this picture in its top left corner.
pub fn sketch(rows: [Str]) -> Slope {
  var course = Slope.filled(:fresh)
  for row, symbols in rows {
    for column, symbol in symbols.char_list() {
      ground = Ground.all.first_where(kind => kind.symbol == symbol) else panic("unknown symbol")
      course.columns[column][row] = ground
    }
  }

  course
}

pub fn pose_at(column: Int, row: Int, downhill: Int = 0, sideways: Int = 0) -> Pose {
  Pose { square: Square { column, row }, velocity: Velocity { downhill, sideways } }
}

pub fn race_on(rows: [Str], you: Pose, pip: Pose = pose_at(0, 10)) -> Race {
  Race.starting_at(sketch(rows), [pip, pose_at(0, 11), pose_at(0, 12), you])
}

pub fn slide(downhill: Unit, sideways: Unit) -> Move { :slide(Nudge { downhill, sideways }) }
pub fn waddle(downhill: Unit, sideways: Unit) -> Move { :waddle(Nudge { downhill, sideways }) }
