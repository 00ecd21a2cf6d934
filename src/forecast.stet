// What the menu can tell the player: the ground that a slide will land on, whether a crash has to
// follow, and the way out when no slide is safe.
import ./commands { Letter }
import ./grid { Square }
import ./motion { Move, Nudge, Pose, is_safe }
import ./race { Penguin, Race }
import ./slope { Ground, Slope, polished }

fn has_safe_slide(course: Slope, pose: Pose) -> Bool {
  Letter.all.any(letter => {
    move = Move.slide(letter.nudge)
    motion.is_allowed(course, pose, move) and motion.outcome(course, pose, move).ending != :crashed
  })
}

// Whether every move would crash. That's never so for a bird that can stand, since it may always
// waddle on the spot, and no waddle crashes.
fn is_bound_to_crash(course: Slope, pose: Pose) -> Bool {
  not pose.can_stand() and not has_safe_slide(course, pose)
}

// Returns the waddles that the menu names: if no slide is safe, those that go downhill.
pub fn ways_out(course: Slope, pose: Pose) -> List<Letter> {
  claim every letter in result { motion.is_allowed(course, pose, :waddle(letter.nudge)) }

  // A player who has any safe move has a safe slide, or else is told of a waddle.
  claim every move: Move {
    if course.is_passable() and course.at(pose.square) != :rock and is_safe(course, pose, move) {
      not result.is_empty() or any letter: Letter { is_safe(course, pose, :slide(letter.nudge)) }
    }
  }

  if has_safe_slide(course, pose) { return [] }
  Letter.all.filter(letter => {
    letter.nudge.downhill == 1 and motion.is_allowed(course, pose, :waddle(letter.nudge))
  })
}

// Returns the rivals on this square who will move before the player's next turn, in that order.
fn rivals_due_to_leave(race: Race, square: Square) -> List<Penguin> {
  Penguin.all.filter(penguin => {
    bird = race.bird(penguin)
    penguin != :you and bird.status == :racing and bird.pose.square == square
  })
}

spec fn is_racing_on(race: Race, rival: Penguin, square: Square) -> Bool {
  race.bird(rival).status == :racing and race.bird(rival).pose.square == square
}

// The ground on a square once the first few rivals have moved, if those on it slide off.
spec fn ground_after(race: Race, square: Square, rivals: Int) -> Ground {
  start = race.course.at(square)
  pip = if rivals >= 1 and is_racing_on(race, :pip, square) { polished(start) } else { start }
  bruno = if rivals >= 2 and is_racing_on(race, :bruno, square) { polished(pip) } else { pip }
  if rivals >= 3 and is_racing_on(race, :mako, square) { polished(bruno) } else { bruno }
}

// Returns the slope that the menu goes by for a slide that ends on this square. Each rival is
// expected to slide off it, and so to polish it.
fn expected_course(race: Race, landing: Square) -> Slope {
  claim result.at(landing) == ground_after(race, landing, 3)
  claim every other: Square {
    if other != landing { result.at(other) == race.course.at(other) }
  }

  var expected = race.course
  for _ in rivals_due_to_leave(race, landing) { expected.polish([landing], []) }
  expected
}

// The forecast for a slide that nothing stops. `last_rival` is the last of those due to leave the
// square, and the other two fields hold if they all slide off it.
pub data Landing { last_rival: Penguin?, ground: Ground, is_bound_to_crash: Bool }

pub fn landing_at(race: Race, pose: Pose) -> Landing {
  expected = expected_course(race, pose.square)
  Landing {
    last_rival: rivals_due_to_leave(race, pose.square).last(),
    ground: expected.at(pose.square),
    is_bound_to_crash: is_bound_to_crash(expected, pose),
  }
}

// This is never run. It plays any slide, and any replies up to the player's next turn, to prove
// that if the rivals on the landing square all slide off it, it's left as the menu expected.
pub fn lands_on_expected_ground(before: Race, nudge: Nudge, replies: [Move; 3]) -> Bool {
  claim result

  var race = before
  landing = race.play(:you, :slide(nudge)).outcome
  if landing.ending != :clear { return true }

  square = landing.pose.square
  race.end_round()
  for at, rival in [Penguin.pip, :bruno, :mako] {
    invariant race.course.at(square) == ground_after(before, square, at)
    invariant race.bird(:you).pose.square == square
    invariant every later: Penguin {
      if at <= Int(later) < 3 { race.bird(later) == before.bird(later) }
    }

    if race.bird(rival).status == :dazed {
      race.recover(rival)
    } else if race.bird(rival).status == :racing {
      was_there = race.bird(rival).pose.square == square
      leg = race.play(rival, replies[at])
      slid_off = leg.move is :slide(_) and leg.outcome.pose.square != square
      if was_there and not slid_off { return true }
    }
  }

  race.course.at(square) == expected_course(before, square).at(square)
}
