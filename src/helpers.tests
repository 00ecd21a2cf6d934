// Short ways to set a scene in a test.
import random
import ./grid { Square }
import ./motion { Move, Nudge, Pose, Unit, Velocity }
import ./race { Penguin, Race }
import ./slope { Ground, Slope }

// Returns a slope of fresh snow, with this picture in its top left corner.
pub fn sketch(rows: [Str]) -> Slope {
  var course = Slope.filled(:fresh)
  for row, symbols in rows {
    for column, symbol in symbols.char_list() {
      ground = Ground.all.first_where(kind => kind.symbol == symbol) else panic("unknown symbol")
      course.columns[column][row] = ground
    }
  }

  course
}

pub fn snow_squares(course: Slope) -> List<Square> {
  var snow = List<Square>()
  for column in 0..slope.length {
    for row in 0..slope.width {
      if course.columns[column][row] != :rock { snow.push(Square { column, row }) }
    }
  }

  snow
}

// Leaves the snow anywhere from untouched to mostly ice.
pub fn polish_at_random(edit course: Slope, edit rng: random.Rng) {
  snow = snow_squares(course)
  for _ in 0..rng.below(5) { course.polish(rng.sample(snow, snow.size / 2), []) }
}

pub fn pose_at(column: Int, row: Int, downhill: Int = 0, sideways: Int = 0) -> Pose {
  Pose { square: Square { column, row }, velocity: Velocity { downhill, sideways } }
}

pub fn race_on(rows: [Str], you: Pose, pip: Pose = pose_at(0, 10)) -> Race {
  Race.starting_at(sketch(rows), [pip, pose_at(0, 11), pose_at(0, 12), you])
}

pub fn slide(downhill: Unit, sideways: Unit) -> Move { :slide(Nudge { downhill, sideways }) }
pub fn waddle(downhill: Unit, sideways: Unit) -> Move { :waddle(Nudge { downhill, sideways }) }

// Returns a race that's over. Each bird crossed the line halfway through its round, or retired.
pub fn race_timed(rounds: [Int?]) -> Race {
  var race = Race.starting_at(sketch([]), Penguin.all.map(_ => pose_at(71, 0)))
  while not race.is_over() {
    for at, penguin in Penguin.all {
      if rounds[at] == race.round { _ = race.play(penguin, waddle(1, 0)) }
      if rounds[at] is none and race.round == 1 { race.retire(penguin) }
    }

    race.end_round()
  }

  race
}
