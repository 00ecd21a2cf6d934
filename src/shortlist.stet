// The steps that narrow down a bird's moves before it weighs them.
import ./motion { Move, Pose, is_safe, reaches_sea }
import ./planning { all_moves }
import ./race { Penguin, Race }
import ./slope { Slope }

// Returns the moves that don't crash, or if there are none, all those that are allowed.
pub fn candidates(course: Slope, pose: Pose) -> List<Move> {
  claim if motion.is_within_limits(pose.velocity.downhill, pose.velocity.sideways) {
    not result.is_empty()
  }

  claim every move in result { motion.is_allowed(course, pose, move) }
  claim every move: Move {
    if motion.is_allowed(course, pose, move) and not result.has(move) {
      every other in result { is_safe(course, pose, other) }
    }
  }

  claim every move: Move {
    if is_safe(course, pose, move) { result.has(move) }
  }

  claim every move: Move {
    if motion.is_allowed(course, pose, move) { motion.outcome(course, pose, move) returns _ }
  }

  claim every other: Move {
    if is_safe(course, pose, other) {
      every move in result { is_safe(course, pose, move) }
    }
  }

  prove every move: Move { all_moves.has(move) }
  var safe = List<Move>(), crashes = List<Move>()
  for at, move in all_moves {
    invariant every tried in all_moves[..at] {
      if is_safe(course, pose, tried) { safe.has(tried) }
    }

    invariant every tried in all_moves[..at] {
      if motion.is_allowed(course, pose, tried) { motion.outcome(course, pose, tried) returns _ }
    }

    invariant every tried in all_moves[..at] {
      if motion.is_allowed(course, pose, tried) { safe.has(tried) or crashes.has(tried) }
    }

    invariant if safe.is_empty() {
      every tried in all_moves[..at] { not is_safe(course, pose, tried) }
    }

    if not motion.is_allowed(course, pose, move) { continue }
    if motion.outcome(course, pose, move).ending == :crashed {
      crashes.push(move)
    } else {
      safe.push(move)
    }
  }

  if safe.is_empty() { crashes } else { safe }
}

// Returns those of the moves that go further downhill, or if there are none, all of them.
pub fn press_on(course: Slope, pose: Pose, moves: [Move]) -> List<Move> {
  proved require every move in moves {
    motion.is_allowed(course, pose, move) and motion.outcome(course, pose, move) returns _
  }

  claim result.is_empty() == moves.is_empty()
  claim every move in result { moves.has(move) }
  claim every other in moves {
    if motion.outcome(course, pose, other).gains_on(pose) {
      result.has(other)
        and every move in result { motion.outcome(course, pose, move).gains_on(pose) }
    }
  }

  var gaining = List<Move>()
  for at, move in moves {
    invariant every tried in moves[..at] {
      if motion.outcome(course, pose, tried).gains_on(pose) { gaining.has(tried) }
    }

    if motion.outcome(course, pose, move).gains_on(pose) { gaining.push(move) }
  }

  if gaining.is_empty() { copy moves } else { gaining }
}

// Returns those of the moves that finish earliest, or if none reaches the sea, all of them.
pub fn go_for_the_sea(race: Race, penguin: Penguin, moves: [Move]) -> List<Move> {
  spec pose = race.bird(penguin).pose
  claim result.is_empty() == moves.is_empty()
  claim every move in result { moves.has(move) }
  claim every other in moves {
    if reaches_sea(race.course, pose, other) {
      every move in result {
        reaches_sea(race.course, pose, move)
          and race.finishing_time(penguin, move) <= race.finishing_time(penguin, other)
      }
    }
  }

  var finishes = List<Move>(), earliest = 0
  for at, move in moves {
    invariant every kept in finishes {
      reaches_sea(race.course, pose, kept) and race.finishing_time(penguin, kept) == earliest
    }

    invariant every tried in moves[..at] {
      if reaches_sea(race.course, pose, tried) {
        not finishes.is_empty() and earliest <= race.finishing_time(penguin, tried)
      }
    }

    if motion.outcome(race.course, race.bird(penguin).pose, move).ending != :ashore { continue }
    time = race.finishing_time(penguin, move)
    if finishes.is_empty() or time < earliest {
      finishes = [move]
      earliest = time
    } else if time == earliest {
      finishes.push(move)
    }
  }

  if finishes.is_empty() { copy moves } else { finishes }
}
