// The steps that narrow down a bird's moves before it weighs them. Each keeps the moves that it
// prefers, in their order, and keeps them all if there are none of those.
import ./motion { Move, Nudge, Pose, is_safe, reaches_sea }
import ./planning { all_moves }
import ./race { Penguin, Race, is_on_snow }
import ./slope { Slope }

fn prefer(moves: [Move], is_preferred: fn(Move) -> Bool) -> List<Move> {
  preferred = moves.filter(is_preferred)
  if preferred.is_empty() { copy moves } else { preferred }
}

// Begins with every move that's allowed, and prefers those that don't crash.
pub fn candidates(course: Slope, pose: Pose) -> List<Move> {
  claim if motion.is_within_limits(pose.velocity.downhill, pose.velocity.sideways) {
    not result.is_empty()
  }

  claim every move in result { motion.is_allowed(course, pose, move) }
  claim every move: Move {
    if motion.is_allowed(course, pose, move) and not result.has(move) {
      every other in result { is_safe(course, pose, other) }
    }
  }

  claim every move: Move {
    if is_safe(course, pose, move) { result.has(move) }
  }

  claim every move: Move {
    if motion.is_allowed(course, pose, move) { motion.outcome(course, pose, move) returns _ }
  }

  claim every other: Move {
    if is_safe(course, pose, other) {
      every move in result { is_safe(course, pose, move) }
    }
  }

  prove every move: Move { all_moves.has(move) }
  allowed = all_moves.filter(move => motion.is_allowed(course, pose, move))
  prefer(allowed, move => motion.outcome(course, pose, move).ending != :crashed)
}

fn gains_ground(race: Race, penguin: Penguin, move: Move) -> Bool {
  pose = race.bird(penguin).pose
  motion.outcome(race.course, pose, move).gains_on(pose)
}

// Prefers the moves that go further downhill.
pub fn press_on(race: Race, penguin: Penguin, moves: [Move]) -> List<Move> {
  spec pose = race.bird(penguin).pose
  claim result.is_empty() == moves.is_empty()
  claim every move in result { moves.has(move) }
  claim every other in moves {
    if motion.outcome(race.course, pose, other).gains_on(pose) {
      result.has(other)
        and every move in result { motion.outcome(race.course, pose, move).gains_on(pose) }
    }
  }

  prefer(moves, move => gains_ground(race, penguin, move))
}

// So `press_on` always has a move to prefer, if the bird is slow enough to waddle.
pub proof fn a_slow_bird_can_step_downhill(course: Slope, pose: Pose) {
  spec can_waddle = is_on_snow(course, pose.square) and motion.is_slow(pose.velocity)
  claim if course.is_passable() and can_waddle {
    any move: Move { is_safe_gain(course, pose, move) }
  }

  // The move is a waddle to whichever of the three squares ahead is open.
  spec (column, row) = (pose.square.column + 1, pose.square.row)
  spec sideways = if course.is_open(column, row) {
    0
  } else if course.is_open(column, row - 1) {
    -1
  } else {
    1
  }

  prove if course.is_passable() and can_waddle {
    is_safe_gain(course, pose, :waddle(Nudge { downhill: 1, sideways }))
  }
}

spec fn is_safe_gain(course: Slope, pose: Pose, move: Move) -> Bool {
  motion.is_allowed(course, pose, move)
    and if motion.outcome(course, pose, move) returns outcome {
      outcome.ending != :crashed and outcome.gains_on(pose)
    }
}

// Returns none if the move doesn't reach the sea.
fn time_if_finished(race: Race, penguin: Penguin, move: Move) -> Int? {
  if motion.outcome(race.course, race.bird(penguin).pose, move).ending != :ashore { return none }
  race.finishing_time(penguin, move)
}

// Prefers the moves that reach the sea earliest.
pub fn go_for_the_sea(race: Race, penguin: Penguin, moves: [Move]) -> List<Move> {
  spec pose = race.bird(penguin).pose
  claim result.is_empty() == moves.is_empty()
  claim every move in result { moves.has(move) }
  claim every other in moves {
    if reaches_sea(race.course, pose, other) {
      every move in result {
        reaches_sea(race.course, pose, move)
          and race.finishing_time(penguin, move) <= race.finishing_time(penguin, other)
      }
    }
  }

  earliest = moves.filter_map(move => time_if_finished(race, penguin, move)).min()
  prefer(moves, move => earliest is some(time) and time_if_finished(race, penguin, move) == time)
}
