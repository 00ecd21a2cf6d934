// Makes a slope from a seed: a winding valley with boulders and drifts in it.
//
// There is a step downhill from every open square, because a bank moves by at most one row in each
// column, and a boulder is at most two rows wide and has open snow all around it.
import random
import ./grid { Square }
import ./slope { Slope, length, width }

// The first columns are straight and clear, and the birds start in them.
const run_up = 8
const half_valley = 3
const boulder_tries = 40
const drift_tries = 26

spec fn has_clear_start(course: Slope) -> Bool {
  every column in 0..run_up {
    every row in 3..10 { course.columns[column][row] == :fresh }
  }
}

pub fn generate(seed: Int) -> Slope uses nothing {
  claim result.is_passable() and has_clear_start(result)

  var rng = random.new(seed)
  var course = carve_valley(edit rng)
  for _ in 0..boulder_tries { try_boulder(edit course, edit rng) }
  for _ in 0..drift_tries { try_drift(edit course, edit rng) }
  course
}

// The valley's middle swings from one side of the slope to the other, and rests after each bend.
fn carve_valley(edit rng: random.Rng) -> Slope {
  claim result.is_passable() and has_clear_start(result)

  var course = Slope.filled(:rock), middle = width / 2, aim = width / 2, straight_until = run_up
  var side = if rng.below(2) == 0 { -1 } else { 1 }
  for column in 0..length {
    invariant if column <= run_up {
      middle == width / 2 and aim == middle and straight_until == run_up
    }

    invariant every other in 0..length {
      every row in 0..width {
        course.columns[other][row] is :rock | :fresh
          and if other >= column { course.columns[other][row] == :rock }
          and if other == column - 1 {
            course.is_open(other, row) == ((row - middle).abs() <= half_valley)
          }
          and if other < column - 1 and course.is_open(other, row) {
            course.has_step_downhill(other, row)
          }
      }
    }

    if middle != aim {
      if rng.below(4) > 0 { middle += (aim - middle).sign() }
      straight_until = column + 2 + rng.below(6)
    } else if column >= straight_until {
      side = -side
      aim = width / 2 + side * (1 + rng.below(width / 2 - half_valley))
    }

    for row in middle - half_valley..=middle + half_valley { course.columns[column][row] = :fresh }
  }

  course
}

fn random_square(edit rng: random.Rng) -> Square {
  Square { column: run_up + rng.below(length - run_up), row: rng.below(width) }
}

fn try_boulder(edit course: Slope, edit rng: random.Rng) {
  claim if (old course).is_passable() { course.is_passable() }
  claim if has_clear_start(old course) { has_clear_start(course) }

  corner = random_square(edit rng)
  end = Square { column: corner.column + 1 + rng.below(2), row: corner.row + 1 + rng.below(2) }
  for column in corner.column - 2..end.column + 2 {
    for row in corner.row - 1..end.row + 1 {
      if course.at(Square { column, row }) != :fresh { return }
    }
  }

  for column in corner.column..end.column {
    for row in corner.row..end.row { course.columns[column][row] = :rock }
  }
}

fn try_drift(edit course: Slope, edit rng: random.Rng) {
  claim if (old course).is_passable() { course.is_passable() }
  claim if has_clear_start(old course) { has_clear_start(course) }

  start = random_square(edit rng)
  row = start.row
  for column in start.column..start.column + 1 + rng.below(3) {
    if course.at(Square { column, row }) == :fresh { course.columns[column][row] = :drift }
  }
}
