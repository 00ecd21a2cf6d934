// The steps that narrow down a bird's moves before it weighs them. Each keeps the moves that it
// prefers, in their order, and keeps them all if there are none of those.
import ./motion { Move, Pose, is_safe, reaches_sea }
import ./planning { all_moves }
import ./race { Penguin, Race }
import ./slope { Slope }

fn prefer(moves: [Move], is_preferred: fn(Move) -> Bool) -> List<Move> {
  preferred = moves.filter(is_preferred)
  if preferred.is_empty() { copy moves } else { preferred }
}

// Begins with every move that's allowed, and prefers those that don't crash.
pub fn candidates(course: Slope, pose: Pose) -> List<Move> {
  claim if motion.is_within_limits(pose.velocity.downhill, pose.velocity.sideways) {
    not result.is_empty()
  }

  claim every move in result { motion.is_allowed(course, pose, move) }
  claim every move: Move {
    if motion.is_allowed(course, pose, move) and not result.has(move) {
      every other in result { is_safe(course, pose, other) }
    }
  }

  claim every move: Move {
    if is_safe(course, pose, move) { result.has(move) }
  }

  claim every move: Move {
    if motion.is_allowed(course, pose, move) { motion.outcome(course, pose, move) returns _ }
  }

  claim every other: Move {
    if is_safe(course, pose, other) {
      every move in result { is_safe(course, pose, move) }
    }
  }

  prove every move: Move { all_moves.has(move) }
  allowed = all_moves.filter(move => motion.is_allowed(course, pose, move))
  prefer(allowed, move => motion.outcome(course, pose, move).ending != :crashed)
}

// Prefers the moves that go further downhill.
pub fn press_on(race: Race, penguin: Penguin, moves: [Move]) -> List<Move> {
  spec pose = race.bird(penguin).pose
  claim result.is_empty() == moves.is_empty()
  claim every move in result { moves.has(move) }
  claim every other in moves {
    if motion.outcome(race.course, pose, other).gains_on(pose) {
      result.has(other)
        and every move in result { motion.outcome(race.course, pose, move).gains_on(pose) }
    }
  }

  start = race.bird(penguin).pose
  prefer(moves, move => motion.outcome(race.course, start, move).gains_on(start))
}

// Returns none if the move doesn't reach the sea.
fn time_if_finished(race: Race, penguin: Penguin, move: Move) -> Int? {
  if motion.outcome(race.course, race.bird(penguin).pose, move).ending != :ashore { return none }
  race.finishing_time(penguin, move)
}

// Prefers the moves that reach the sea earliest.
pub fn go_for_the_sea(race: Race, penguin: Penguin, moves: [Move]) -> List<Move> {
  spec pose = race.bird(penguin).pose
  claim result.is_empty() == moves.is_empty()
  claim every move in result { moves.has(move) }
  claim every other in moves {
    if reaches_sea(race.course, pose, other) {
      every move in result {
        reaches_sea(race.course, pose, move)
          and race.finishing_time(penguin, move) <= race.finishing_time(penguin, other)
      }
    }
  }

  earliest = moves.filter_map(move => time_if_finished(race, penguin, move)).min()
  prefer(moves, move => earliest is some(time) and time_if_finished(race, penguin, move) == time)
}
