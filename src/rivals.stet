// How a computer bird chooses its move.
//
// A plan's score is the sum of the columns that it has reached after each of its moves, so ground
// that's gained sooner counts for more.
import ./motion { Move, Nudge, Outcome, Pose, is_safe, reaches_sea }
import ./race { Bird, Penguin, Race }
import ./slope { Slope }

// A bird plans `foresight` moves ahead, and will give up as much as `spite` points of its score to
// send the player wide.
pub data Style { foresight: Int, spite: Int }

pub table style_of(penguin: Penguin) -> Style? {
  :pip   => Style { foresight: 3, spite: 3 }
  :bruno => Style { foresight: 3, spite: 12 }
  :mako  => Style { foresight: 4, spite: 4 }
  :you   => none
}

// Whether a move's polish spoils the player's line, and if so, whether the bird left its own best
// line to do it.
pub type Mischief = harmless | in_passing | on_purpose

pub data Choice { move: Move, mischief: Mischief, eases_off: Bool = false }

type Option { move: Move, score: Int, sends_wide: Bool }

// Rivals expect the player to plan this many moves ahead.
const player_foresight = 4
const crash_penalty = 12
const crowding_penalty = 3
const shore_bonus = 8

// A plan can put off a costly move by waiting, and the next plan would do the same, forever. So
// after this many stalls in a race, a rival goes downhill whenever it safely can.
const patience = 3

// In an easy game, a rival brakes once it's this many columns ahead of the player, and this fast.
pub const easing_lead = 5
pub const easing_speed = 2
const brake = Move.slide(Nudge { downhill: -1, sideways: 0 })

const all_moves = list_moves()

// Beyond its first move, a plan only waddles downhill, which keeps the search small.
const later_moves = all_moves.filter(move => not (move is :waddle(step) and step.downhill < 1))

// The first of two equal moves is chosen, so these begin with the fastest and straightest.
fn list_moves() -> List<Move> {
  var moves = List<Move>()
  for downhill in [1, 0, -1] {
    for sideways in [0, -1, 1] {
      moves.push(:slide(Nudge { downhill, sideways }))
      moves.push(:waddle(Nudge { downhill, sideways }))
    }
  }

  moves
}

// Returns the score of the best plan of this many moves.
fn best_score(course: Slope, pose: Pose, moves: Int) -> Int {
  decreases max(0, 2 * moves + 1)

  if moves <= 0 { return 0 }

  var best = Int.min_value()
  for move in later_moves {
    if not motion.is_allowed(course, pose, move) { continue }
    best = max(best, score_from(course, motion.outcome(course, pose, move), moves))
  }

  best
}

// The same, for the plans whose first move has this outcome.
fn score_from(course: Slope, first: Outcome, moves: Int) -> Int {
  decreases max(1, 2 * moves)

  column = first.pose.square.column
  match first.ending {
    :ashore => (column + shore_bonus) * moves
    :crashed => column * moves - crash_penalty
    :clear | :in_drift => column + best_score(course, first.pose, moves - 1)
  }
}

// Whether a bird can make these moves in turn, and stay out of rocks and drifts.
spec fn can_hold(course: Slope, pose: Pose, line: [Move]) -> Bool {
  move = line.first() else return true
  if motion.is_allowed(course, pose, move) returns is_allowed {
    is_allowed
      and if motion.outcome(course, pose, move) returns outcome {
        match outcome.ending {
          :crashed | :in_drift => false
          :ashore => true
          :clear => can_hold(course, outcome.pose, line[1..])
        }
      }
  }
}

// Returns the moves that the player would be wise to make next, for as long as they run clear.
fn expected_line(race: Race) -> List<Move> {
  claim can_hold(race.course, race.bird(:you).pose, result)

  player = race.bird(:you)
  if not player.is_on_course() { return [] }

  var line = List<Move>(), pose = player.pose
  for moves_left in reverse 1..player_foresight + 1 {
    // The line so far can be held, and brings the player to `pose`.
    invariant every rest: [Move] {
      if can_hold(race.course, pose, rest) { can_hold(race.course, player.pose, line + rest) }
    }

    moves = candidates(race.course, pose)
    best = moves.max_by(move => {
      score_from(race.course, motion.outcome(race.course, pose, move), moves_left)
    }) else panic("a bird can always coast")

    outcome = motion.outcome(race.course, pose, best)
    if outcome.ending is :crashed | :in_drift { break }
    prove every rest: [Move] {
      if outcome.ending == :ashore or can_hold(race.course, outcome.pose, rest) {
        can_hold(race.course, player.pose, (line + [best]) + rest)
      }
    } by {
      prove can_hold(race.course, pose, [best] + rest)
      prove (line + [best]) + rest == line + ([best] + rest)
    }

    line.push(best)
    if outcome.ending == :ashore { break }
    pose = outcome.pose
  }

  line
}

// Whether a bird that tried to hold this line would lose its grip, or end up in a rock or a drift.
fn goes_wide(course: Slope, start: Pose, line: [Move]) -> Bool {
  claim result == not can_hold(course, start, line)

  var pose = start
  for move in line {
    if not motion.is_allowed(course, pose, move) { return true }
    outcome = motion.outcome(course, pose, move)
    match outcome.ending {
      :crashed | :in_drift => return true
      :ashore => return false
      :clear => pose = outcome.pose
    }
  }

  false
}

// Returns the moves that don't crash, or if there are none, all those that are allowed.
fn candidates(course: Slope, pose: Pose) -> List<Move> {
  claim if motion.is_within_limits(pose.velocity.downhill, pose.velocity.sideways) {
    not result.is_empty()
  }

  claim every move in result { motion.is_allowed(course, pose, move) }
  claim every move: Move {
    if motion.is_allowed(course, pose, move) and not result.has(move) {
      every other in result { is_safe(course, pose, other) }
    }
  }

  claim every move: Move {
    if is_safe(course, pose, move) { result.has(move) }
  }

  claim every move: Move {
    if motion.is_allowed(course, pose, move) { motion.outcome(course, pose, move) returns _ }
  }

  claim every other: Move {
    if is_safe(course, pose, other) {
      every move in result { is_safe(course, pose, move) }
    }
  }

  prove every move: Move { all_moves.has(move) }
  var safe = List<Move>(), crashes = List<Move>()
  for at, move in all_moves {
    invariant every tried in all_moves[..at] {
      if is_safe(course, pose, tried) { safe.has(tried) }
    }

    invariant every tried in all_moves[..at] {
      if motion.is_allowed(course, pose, tried) { motion.outcome(course, pose, tried) returns _ }
    }

    invariant every tried in all_moves[..at] {
      if motion.is_allowed(course, pose, tried) { safe.has(tried) or crashes.has(tried) }
    }

    invariant if safe.is_empty() {
      every tried in all_moves[..at] { not is_safe(course, pose, tried) }
    }

    if not motion.is_allowed(course, pose, move) { continue }
    if motion.outcome(course, pose, move).ending == :crashed {
      crashes.push(move)
    } else {
      safe.push(move)
    }
  }

  if safe.is_empty() { crashes } else { safe }
}

// Returns those of the moves that go further downhill, or if there are none, all of them.
fn press_on(course: Slope, pose: Pose, moves: [Move]) -> List<Move> {
  proved require every move in moves {
    motion.is_allowed(course, pose, move) and motion.outcome(course, pose, move) returns _
  }

  claim result.is_empty() == moves.is_empty()
  claim every move in result { moves.has(move) }
  claim every other in moves {
    if motion.outcome(course, pose, other).gains_on(pose) {
      result.has(other)
        and every move in result { motion.outcome(course, pose, move).gains_on(pose) }
    }
  }

  var gaining = List<Move>()
  for at, move in moves {
    invariant every tried in moves[..at] {
      if motion.outcome(course, pose, tried).gains_on(pose) { gaining.has(tried) }
    }

    if motion.outcome(course, pose, move).gains_on(pose) { gaining.push(move) }
  }

  if gaining.is_empty() { copy moves } else { gaining }
}

// Returns those of the moves that finish earliest, or if none reaches the sea, all of them.
fn go_for_the_sea(race: Race, penguin: Penguin, moves: [Move]) -> List<Move> {
  spec pose = race.bird(penguin).pose
  claim result.is_empty() == moves.is_empty()
  claim every move in result { moves.has(move) }
  claim every other in moves {
    if reaches_sea(race.course, pose, other) {
      every move in result {
        reaches_sea(race.course, pose, move)
          and race.finishing_time(penguin, move) <= race.finishing_time(penguin, other)
      }
    }
  }

  var finishes = List<Move>(), earliest = 0
  for at, move in moves {
    invariant every kept in finishes {
      reaches_sea(race.course, pose, kept) and race.finishing_time(penguin, kept) == earliest
    }

    invariant every tried in moves[..at] {
      if reaches_sea(race.course, pose, tried) {
        not finishes.is_empty() and earliest <= race.finishing_time(penguin, tried)
      }
    }

    if motion.outcome(race.course, race.bird(penguin).pose, move).ending != :ashore { continue }
    time = race.finishing_time(penguin, move)
    if finishes.is_empty() or time < earliest {
      finishes = [move]
      earliest = time
    } else if time == earliest {
      finishes.push(move)
    }
  }

  if finishes.is_empty() { copy moves } else { finishes }
}

spec fn changes_snow(race: Race, penguin: Penguin, move: Move) -> Bool {
  race.course_after(move, motion.outcome(race.course, race.bird(penguin).pose, move)) != race.course
}

fn weigh(race: Race, penguin: Penguin, style: Style, move: Move, player_line: [Move]) -> Option {
  outcome = motion.outcome(race.course, race.bird(penguin).pose, move)
  var score = score_from(race.course, outcome, style.foresight)

  // A bird that's already there will polish the square as it leaves, which upsets the plan.
  is_crowded = outcome.ending != :ashore
    and Penguin.all.any(
      other => other != penguin and race.bird(other).pose.square == outcome.pose.square
    )
  if is_crowded { score -= crowding_penalty }

  sends_wide = goes_wide(race.course_after(move, outcome), race.bird(:you).pose, player_line)
  Option { move, score, sends_wide }
}

fn pick(race: Race, penguin: Penguin, style: Style, moves: [Move]) -> Choice {
  proved require not moves.is_empty()
  claim moves.has(result.move)
  claim if result.mischief != :harmless { changes_snow(race, penguin, result.move) }
  claim not result.eases_off and if moves.size == 1 { result.mischief != :on_purpose }

  player_line = expected_line(race)
  options = moves.map(move => weigh(race, penguin, style, move, player_line))
  fastest = options.max_by(option => option.score) else panic("a bird can always coast")
  chosen = options.max_by(option => option.score + if option.sends_wide { style.spite } else { 0 })
    else panic("a bird can always coast")
  if not chosen.sends_wide { return Choice { move: chosen.move, mischief: :harmless } }
  Choice { move: chosen.move, mischief: if fastest.sends_wide { :in_passing } else { :on_purpose } }
}

spec fn must_press_on(bird: Bird) -> Bool {
  bird.status == :racing and bird.stalls >= patience and motion.is_slow(bird.pose.velocity)
}

fn is_running_away(rival: Pose, player: Bird) -> Bool {
  player.is_on_course()
    and rival.square.column - player.pose.square.column >= easing_lead
    and rival.velocity.downhill >= easing_speed
}

// This repeats the numbers on purpose, so that a slip in a constant is caught.
spec fn is_well_ahead(race: Race, penguin: Penguin) -> Bool {
  Pose { square, velocity } = race.bird(penguin).pose
  race.bird(:you).status is :racing | :dazed
    and square.column >= race.bird(:you).pose.square.column + 5
    and velocity.downhill >= 2
}

pub fn choose(race: Race, penguin: Penguin, style: Style, is_easy: Bool = false) -> Choice
    uses nothing {
  spec pose = race.bird(penguin).pose
  claim terminates
  claim motion.is_allowed(race.course, pose, result.move)

  // A rival never chooses an immediate crash when a safe move exists.
  claim every move: Move {
    if is_safe(race.course, pose, move) { is_safe(race.course, pose, result.move) }
  }

  // It's only said to have polished the player's bend if it really does polish some snow.
  claim if result.mischief != :harmless { changes_snow(race, penguin, result.move) }

  // An easy rival that's well ahead eases off, unless that would crash and another move wouldn't.
  spec straight_brake = Move.slide(Nudge { downhill: -1, sideways: 0 })
  claim if result.eases_off {
    is_easy
      and is_well_ahead(race, penguin)
      and result.move == straight_brake
      and result.mischief != :on_purpose
  }

  claim if is_easy and is_well_ahead(race, penguin) and not result.eases_off {
    not is_safe(race.course, pose, straight_brake) and is_safe(race.course, pose, result.move)
  }

  // One that can reach the sea, and isn't easing off, finishes now, as early as it can.
  claim if race.course.is_passable() and race.bird(penguin).status == :racing {
    every move: Move {
      if reaches_sea(race.course, pose, move) and not result.eases_off {
        reaches_sea(race.course, pose, result.move)
          and race.finishing_time(penguin, result.move) <= race.finishing_time(penguin, move)
      }
    }
  }

  // One that's out of patience, and slow enough to waddle, never fails to go downhill.
  claim if race.course.is_passable() and must_press_on(race.bird(penguin)) {
    motion.outcome(race.course, pose, result.move).gains_on(pose)
  }

  bird = race.bird(penguin)
  var moves = candidates(race.course, bird.pose)

  // A brake that crashes is only a candidate if every other move crashes too.
  if is_easy and is_running_away(bird.pose, race.bird(:you)) and moves.has(brake) {
    return Choice { ..pick(race, penguin, style, [brake]), eases_off: true }
  }

  spec (column, row) = (pose.square.column, pose.square.row)
  spec step = Move.waddle(Nudge {
    downhill: 1,
    sideways: if race.course.is_open(column + 1, row) {
      0
    } else if race.course.is_open(column + 1, row - 1) {
      -1
    } else {
      1
    },
  })

  prove if race.course.is_passable() and must_press_on(race.bird(penguin)) {
    is_safe(race.course, pose, step) and motion.outcome(race.course, pose, step).gains_on(pose)
  }

  if bird.stalls >= patience { moves = press_on(race.course, bird.pose, moves) }
  pick(race, penguin, style, go_for_the_sea(race, penguin, moves))
}

// The most turns that a rival can still need, which each of its turns brings down. A turn gains a
// column, or uses up patience, or else brings the bird nearer to being able to waddle: if it's too
// fast for that and gains nothing, it's sliding sideways toward an edge.
pub spec fn turns_left(bird: Bird) -> Int {
  if bird.status is :finished(_) { return 0 }

  Pose { square, velocity } = bird.pose
  rows_to_edge = if velocity.sideways > 0 { slope.width - 1 - square.row } else { square.row }
  to_slow_down = if motion.is_slow(velocity) { 0 } else { 2 + rows_to_edge }
  to_recover = if bird.status == :dazed { 1 } else { 0 }

  // A stall counts double, since it may be a waddle uphill. No bird needs 16 turns to get on its
  // feet.
  16 * (slope.length - square.column + 2 * max(0, patience - bird.stalls))
    + to_slow_down
    + to_recover
}
