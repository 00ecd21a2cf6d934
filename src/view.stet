// What the player is shown before each move: the course, and where each slide would end.
import ./chart { Chart }
import ./commands { Letter }
import ./grid { Square }
import ./motion { Move, Nudge, Pose, is_safe }
import ./race { Penguin, Race }
import ./slope { Ground, Slope, polished }

const heading_width = 11
const cell_width = 23

// Draws the course and the birds. On the player's turn, each clear slide's letter marks its end.
pub fn course(race: Race) -> List<Text> {
  var picture = Chart.new(race.course)
  player = race.bird(:you)
  for letter in Letter.all {
    move = Move.slide(letter.nudge)
    if player.status != :racing or not motion.is_allowed(race.course, player.pose, move) {
      continue
    }

    outcome = motion.outcome(race.course, player.pose, move)
    if outcome.ending == :clear { picture.mark(outcome.pose.square, Char(letter.name[0])) }
  }

  // The player comes last, and so is never hidden by a rival.
  for penguin in Penguin.all { picture.mark(race.bird(penguin).pose.square, penguin.symbol) }
  picture.lines()
}

fn has_safe_slide(ground: Slope, pose: Pose) -> Bool {
  Letter.all.any(letter => {
    move = Move.slide(letter.nudge)
    motion.is_allowed(ground, pose, move) and motion.outcome(ground, pose, move).ending != :crashed
  })
}

fn is_bound_to_crash(ground: Slope, pose: Pose) -> Bool {
  not pose.can_stand() and not has_safe_slide(ground, pose)
}

// Returns the waddles that the menu names: if no slide is safe, those that go downhill.
fn ways_out(ground: Slope, pose: Pose) -> List<Letter> {
  claim every letter in result { motion.is_allowed(ground, pose, :waddle(letter.nudge)) }

  // A player who has any safe move has a safe slide, or else is told of a waddle.
  claim every move: Move {
    if ground.is_passable() and ground.at(pose.square) != :rock and is_safe(ground, pose, move) {
      not result.is_empty() or any letter: Letter { is_safe(ground, pose, :slide(letter.nudge)) }
    }
  }

  if has_safe_slide(ground, pose) { return [] }
  Letter.all.filter(letter => {
    letter.nudge.downhill == 1 and motion.is_allowed(ground, pose, :waddle(letter.nudge))
  })
}

// Returns the rivals on this square who will move before the player's next turn, in that order.
fn rivals_due_to_leave(race: Race, square: Square) -> List<Penguin> {
  Penguin.all.filter(penguin => {
    bird = race.bird(penguin)
    penguin != :you and bird.status == :racing and bird.pose.square == square
  })
}

spec fn is_racing_on(race: Race, rival: Penguin, square: Square) -> Bool {
  race.bird(rival).status == :racing and race.bird(rival).pose.square == square
}

// The ground on a square once the first few rivals have moved, if those on it slide off.
spec fn ground_after(race: Race, square: Square, rivals: Int) -> Ground {
  start = race.course.at(square)
  pip = if rivals >= 1 and is_racing_on(race, :pip, square) { polished(start) } else { start }
  bruno = if rivals >= 2 and is_racing_on(race, :bruno, square) { polished(pip) } else { pip }
  if rivals >= 3 and is_racing_on(race, :mako, square) { polished(bruno) } else { bruno }
}

// Returns the slope that the menu goes by for a slide that ends on this square. Each rival is
// expected to slide off it, and so to polish it.
fn expected_course(race: Race, landing: Square) -> Slope {
  claim result.at(landing) == ground_after(race, landing, 3)
  claim every other: Square {
    if other != landing { result.at(other) == race.course.at(other) }
  }

  var expected = race.course
  for _ in rivals_due_to_leave(race, landing) { expected.polish([landing], []) }
  expected
}

// This is never run. It plays any slide, and any replies up to the player's next turn, to prove
// that if the rivals on the landing square all slide off it, it's left as the menu expected.
pub fn lands_on_expected_ground(before: Race, nudge: Nudge, replies: [Move; 3]) -> Bool {
  claim result

  var race = before
  landing = race.play(:you, :slide(nudge)).outcome
  if landing.ending != :clear { return true }

  square = landing.pose.square
  race.end_round()
  for at, rival in [Penguin.pip, :bruno, :mako] {
    invariant race.course.at(square) == ground_after(before, square, at)
    invariant race.bird(:you).pose.square == square
    invariant every later: Penguin {
      if at <= Int(later) < 3 { race.bird(later) == before.bird(later) }
    }

    if race.bird(rival).status == :dazed {
      race.recover(rival)
    } else if race.bird(rival).status == :racing {
      was_there = race.bird(rival).pose.square == square
      leg = race.play(rival, replies[at])
      slid_off = leg.move is :slide(_) and leg.outcome.pose.square != square
      if was_there and not slid_off { return true }
    }
  }

  race.course.at(square) == expected_course(before, square).at(square)
}

// The forecast for a slide that nothing stops.
fn landing_forecast(race: Race, landing: Pose) -> Text {
  square = landing.square
  mark = if rivals_due_to_leave(race, square).last() is some(rival) {
    " {rival.symbol}"
  } else {
    ""
  }

  expected = expected_course(race, square)
  if is_bound_to_crash(expected, landing) { return "{square}{mark} then CRASH" }
  if expected.at(square) == :fresh { return "{square}{mark}" }
  "{square}{mark} {expected.at(square).name}"
}

fn forecast(race: Race, move: Move) -> Text {
  pose = race.bird(:you).pose
  if motion.refusal(race.course, pose, move) is some(refusal) { return "({refusal.label})" }

  outcome = motion.outcome(race.course, pose, move)
  match outcome.ending {
    :crashed => "CRASH"
    :ashore => "the sea!"
    :in_drift => "{outcome.pose.square} stop in drift"
    :clear => landing_forecast(race, outcome.pose)
  }
}

fn menu_line(heading: Str, cells: [Text]) -> Text {
  line = heading.pad_end(heading_width) + cells.map(cell => cell.pad_end(cell_width)).join("")
  line.trim_end()
}

// Lists the player's nine slides as their keys lie on the keyboard, and then any ways out.
pub fn menu(race: Race) -> List<Text> {
  pose = race.bird(:you).pose
  sideways = pose.velocity.sideways
  bearing = if sideways < 0 {
    " and {-sideways} north"
  } else if sideways > 0 {
    " and {sideways} south"
  } else {
    ""
  }

  ground = race.course.at(pose.square)
  glide = if ground.glide > 0 { " (glide +{ground.glide})" } else { "" }

  var lines: List<Text> = [
    "You are at {pose.square} on {ground.title}{glide}, going {pose.velocity.downhill} downhill{bearing}.",
    menu_line("", ["brake -1", "coast 0", "paddle +1"]),
  ]

  for row, heading in ["north -1", "hold   0", "south +1"] {
    letters = Letter.all.filter(letter => letter.nudge.sideways == row - 1)
    cells = letters.map(letter => "{letter.name}: {forecast(race, :slide(letter.nudge))}")
    lines.push(menu_line(heading, cells))
  }

  waddles = ways_out(race.course, pose).map(letter => "waddle {letter.name}")
  if not waddles.is_empty() {
    lines.push("No slide is safe, but you can step downhill: {waddles.join(", ")}")
  }

  lines
}

pub fn prompt(race: Race) -> Text {
  waddle = if race.bird(:you).pose.can_stand() { " waddle and a letter," } else { "" }
  "Your move? (a letter,{waddle} help or quit)"
}
