// How a computer bird chooses its move.
import ./grid
import ./motion { Move, Nudge, Outcome, Pose, is_safe, reaches_sea }
import ./planning
import ./player_line { expected_line, goes_wide }
import ./race { Bird, Penguin, Race }
import ./shortlist

// A bird plans `foresight` moves ahead, and will give up as much as `spite` points of its score to
// send the player wide.
pub data Style { foresight: Int, spite: Int }

pub table style_of(penguin: Penguin) -> Style? {
  :pip   => Style { foresight: 3, spite: 3 }
  :bruno => Style { foresight: 3, spite: 12 }
  :mako  => Style { foresight: 4, spite: 4 }
  :you   => none
}

// Whether a move's polish spoils the player's line, and if so, whether the bird left its own best
// line to do it.
pub type Mischief = harmless | in_passing | on_purpose

pub data Choice { move: Move, mischief: Mischief, eases_off: Bool = false }

type Option { move: Move, score: Int, sends_wide: Bool }

const crowding_penalty = 3

// A plan can put off a costly move by waiting, and the next plan would do the same, forever. So
// after this many stalls in a race, a rival goes downhill whenever it safely can.
pub const patience = 3

// In an easy game, a rival brakes once it's this many columns ahead of the player, and this fast.
pub const easing_lead = 5
pub const easing_speed = 2
const brake = Move.slide(Nudge { downhill: -1, sideways: 0 })

spec fn changes_snow(race: Race, penguin: Penguin, move: Move) -> Bool {
  race.course_after(move, motion.outcome(race.course, race.bird(penguin).pose, move)) != race.course
}

fn sends_wide(race: Race, move: Move, outcome: Outcome, line: [Move]) -> Bool {
  proved require outcome.path.size >= 1 and grid.has_no_repeats(outcome.path)

  goes_wide(race.course_after(move, outcome), race.bird(:you).pose, line)
}

fn weigh(race: Race, penguin: Penguin, style: Style, move: Move, line: [Move]) -> Option {
  outcome = motion.outcome(race.course, race.bird(penguin).pose, move)
  var score = planning.score_from(race.course, outcome, style.foresight)

  // A bird that's already there will polish the square as it leaves, which upsets the plan.
  is_crowded = outcome.ending != :ashore
    and Penguin.all.any(
      other => other != penguin and race.bird(other).pose.square == outcome.pose.square
    )
  if is_crowded { score -= crowding_penalty }

  Option { move, score, sends_wide: sends_wide(race, move, outcome, line) }
}

// Takes the move that scores best once spite is counted.
fn pick(race: Race, penguin: Penguin, style: Style, moves: [Move]) -> Choice {
  proved require not moves.is_empty()
  claim moves.has(result.move) and not result.eases_off
  claim if result.mischief != :harmless { changes_snow(race, penguin, result.move) }

  line = expected_line(race)
  options = moves.map(move => weigh(race, penguin, style, move, line))
  fastest = options.max_by(option => option.score) else panic("a bird can always coast")
  chosen = options.max_by(option => option.score + if option.sends_wide { style.spite } else { 0 })
    else panic("a bird can always coast")
  if not chosen.sends_wide { return Choice { move: chosen.move, mischief: :harmless } }
  Choice { move: chosen.move, mischief: if fastest.sends_wide { :in_passing } else { :on_purpose } }
}

// Spite has no part in easing off, so if that spoils the player's line, it's only in passing.
fn ease_off(race: Race, penguin: Penguin) -> Choice {
  outcome = motion.outcome(race.course, race.bird(penguin).pose, brake)
  spoils_line = sends_wide(race, brake, outcome, expected_line(race))
  Choice {
    move: brake,
    mischief: if spoils_line { :in_passing } else { :harmless },
    eases_off: true,
  }
}

spec fn must_press_on(bird: Bird) -> Bool {
  bird.status == :racing and bird.stalls >= patience and motion.is_slow(bird.pose.velocity)
}

fn is_running_away(rival: Pose, player: Bird) -> Bool {
  player.is_on_course()
    and rival.square.column - player.pose.square.column >= easing_lead
    and rival.velocity.downhill >= easing_speed
}

// This repeats the numbers on purpose, so that a slip in a constant is caught.
spec fn is_well_ahead(race: Race, penguin: Penguin) -> Bool {
  Pose { square, velocity } = race.bird(penguin).pose
  race.bird(:you).status is :racing | :dazed
    and square.column >= race.bird(:you).pose.square.column + 5
    and velocity.downhill >= 2
}

// A rival goes by these in order, and each step has only the moves that the one before left:
// 1. Safety. It keeps a move that crashes only if they all do.
// 2. Easing off. If that's due, and the brake is still among its moves, it brakes.
// 3. Patience. Once that has run out, it goes downhill if it can.
// 4. The sea. It finishes if it can, as early as it can.
// 5. Spite. It takes its best plan, with a bonus for one that sends the player wide.
pub fn choose(race: Race, penguin: Penguin, style: Style, is_easy: Bool = false) -> Choice
    uses nothing {
  spec pose = race.bird(penguin).pose
  claim terminates
  claim motion.is_allowed(race.course, pose, result.move)

  // A rival never chooses an immediate crash when a safe move exists.
  claim every move: Move {
    if is_safe(race.course, pose, move) { is_safe(race.course, pose, result.move) }
  }

  // An easy rival that's well ahead eases off, unless that would crash and another move wouldn't.
  spec straight_brake = Move.slide(Nudge { downhill: -1, sideways: 0 })
  claim if result.eases_off {
    is_easy
      and is_well_ahead(race, penguin)
      and result.move == straight_brake
      and result.mischief != :on_purpose
  }

  claim if is_easy and is_well_ahead(race, penguin) and not result.eases_off {
    not is_safe(race.course, pose, straight_brake) and is_safe(race.course, pose, result.move)
  }

  // One that's out of patience, and slow enough to waddle, never fails to go downhill.
  claim if race.course.is_passable() and must_press_on(race.bird(penguin)) {
    motion.outcome(race.course, pose, result.move).gains_on(pose)
  } by {
    shortlist.a_slow_bird_can_step_downhill(race.course, pose)
  }

  // One that can reach the sea, and isn't easing off, finishes now, as early as it can.
  claim if race.course.is_passable() and race.bird(penguin).status == :racing {
    every move: Move {
      if reaches_sea(race.course, pose, move) and not result.eases_off {
        reaches_sea(race.course, pose, result.move)
          and race.finishing_time(penguin, result.move) <= race.finishing_time(penguin, move)
      }
    }
  }

  // It's only said to have polished the player's bend if it really does polish some snow.
  claim if result.mischief != :harmless { changes_snow(race, penguin, result.move) }

  bird = race.bird(penguin)
  var moves = shortlist.candidates(race.course, bird.pose)
  if is_easy and is_running_away(bird.pose, race.bird(:you)) and moves.has(brake) {
    return ease_off(race, penguin)
  }

  if bird.stalls >= patience { moves = shortlist.press_on(race, penguin, moves) }
  moves = shortlist.go_for_the_sea(race, penguin, moves)
  pick(race, penguin, style, moves)
}
