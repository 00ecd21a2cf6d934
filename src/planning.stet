// How a bird searches its plans for the next few moves, as if it had the slope to itself.
//
// A plan's score is the sum of the columns that it has reached after each of its moves, so ground
// that's gained sooner counts for more.
import ./motion { Move, Nudge, Outcome, Pose }
import ./slope { Slope }

const crash_penalty = 12
const shore_bonus = 8

pub const all_moves = list_moves()

// Beyond its first move, a plan only waddles downhill, which keeps the search small.
const later_moves = all_moves.filter(move => not (move is :waddle(step) and step.downhill < 1))

// The first of two equal moves is chosen, so these begin with the fastest and straightest.
fn list_moves() -> List<Move> {
  var moves = List<Move>()
  for downhill in [1, 0, -1] {
    for sideways in [0, -1, 1] {
      moves.push(:slide(Nudge { downhill, sideways }))
      moves.push(:waddle(Nudge { downhill, sideways }))
    }
  }

  moves
}

// Returns the score of the best plan of this many moves.
fn best_score(course: Slope, pose: Pose, moves: Int) -> Int {
  decreases max(0, 2 * moves + 1)

  if moves <= 0 { return 0 }

  var best = Int.min_value()
  for move in later_moves {
    if not motion.is_allowed(course, pose, move) { continue }
    best = max(best, score_from(course, motion.outcome(course, pose, move), moves))
  }

  best
}

// The same, for the plans whose first move has this outcome.
pub fn score_from(course: Slope, first: Outcome, moves: Int) -> Int {
  decreases max(1, 2 * moves)

  column = first.pose.square.column
  match first.ending {
    :ashore => (column + shore_bonus) * moves
    :crashed => column * moves - crash_penalty
    :clear | :in_drift => column + best_score(course, first.pose, moves - 1)
  }
}
