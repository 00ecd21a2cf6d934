// A rival's guess at the player's next few moves, and whether some polish would spoil them.
import ./motion { Move, Pose }
import ./planning { score_from }
import ./race { Race }
import ./shortlist
import ./slope { Slope }

// Rivals expect the player to plan this many moves ahead.
const player_foresight = 4

// Whether a bird can make these moves in turn, and stay out of rocks and drifts.
pub spec fn can_hold(course: Slope, pose: Pose, line: [Move]) -> Bool {
  move = line.first() else return true
  if motion.is_allowed(course, pose, move) returns is_allowed {
    is_allowed
      and if motion.outcome(course, pose, move) returns outcome {
        match outcome.ending {
          :crashed | :in_drift => false
          :ashore => true
          :clear => can_hold(course, outcome.pose, line[1..])
        }
      }
  }
}

// Returns the moves that the player would be wise to make next, for as long as they run clear.
pub fn expected_line(race: Race) -> List<Move> {
  claim can_hold(race.course, race.bird(:you).pose, result)

  player = race.bird(:you)
  if not player.is_on_course() { return [] }

  var line = List<Move>(), pose = player.pose
  for moves_left in reverse 1..player_foresight + 1 {
    // The line so far can be held, and brings the player to `pose`.
    invariant every rest: [Move] {
      if can_hold(race.course, pose, rest) { can_hold(race.course, player.pose, line + rest) }
    }

    moves = shortlist.candidates(race.course, pose)
    best = moves.max_by(move => {
      score_from(race.course, motion.outcome(race.course, pose, move), moves_left)
    }) else panic("a bird can always coast")

    outcome = motion.outcome(race.course, pose, best)
    if outcome.ending is :crashed | :in_drift { break }
    prove every rest: [Move] {
      if outcome.ending == :ashore or can_hold(race.course, outcome.pose, rest) {
        can_hold(race.course, player.pose, (line + [best]) + rest)
      }
    } by {
      prove can_hold(race.course, pose, [best] + rest)
      prove (line + [best]) + rest == line + ([best] + rest)
    }

    line.push(best)
    if outcome.ending == :ashore { break }
    pose = outcome.pose
  }

  line
}

// Whether a bird that tried to hold this line would lose its grip, or end up in a rock or a drift.
pub fn goes_wide(course: Slope, start: Pose, line: [Move]) -> Bool {
  claim result == not can_hold(course, start, line)

  var pose = start
  for move in line {
    if not motion.is_allowed(course, pose, move) { return true }
    outcome = motion.outcome(course, pose, move)
    match outcome.ending {
      :crashed | :in_drift => return true
      :ashore => return false
      :clear => pose = outcome.pose
    }
  }

  false
}
