// What the player is shown before each move: the course, and where each slide would end.
import ./chart { Chart }
import ./commands { Letter }
import ./forecast
import ./motion { Move, Pose }
import ./race { Penguin, Race }

const heading_width = 11
const cell_width = 23

// Draws the course and the birds. On the player's turn, each clear slide's letter marks its end.
pub fn course(race: Race) -> List<Text> {
  var picture = Chart.new(race.course)
  player = race.bird(:you)
  for letter in Letter.all {
    move = Move.slide(letter.nudge)
    if player.status != :racing or not motion.is_allowed(race.course, player.pose, move) {
      continue
    }

    outcome = motion.outcome(race.course, player.pose, move)
    if outcome.ending == :clear { picture.mark(outcome.pose.square, Char(letter.name[0])) }
  }

  // The player comes last, and so is never hidden by a rival.
  for penguin in Penguin.all { picture.mark(race.bird(penguin).pose.square, penguin.symbol) }
  picture.lines()
}

fn landing_cell(race: Race, pose: Pose) -> Text {
  landing = forecast.landing_at(race, pose)
  mark = if landing.last_rival is some(rival) { " {rival.symbol}" } else { "" }
  if landing.is_bound_to_crash { return "{pose.square}{mark} then CRASH" }
  if landing.ground == :fresh { return "{pose.square}{mark}" }
  "{pose.square}{mark} {landing.ground.name}"
}

fn menu_cell(race: Race, move: Move) -> Text {
  pose = race.bird(:you).pose
  if motion.refusal(race.course, pose, move) is some(refusal) { return "({refusal.label})" }

  outcome = motion.outcome(race.course, pose, move)
  match outcome.ending {
    :crashed => "CRASH"
    :ashore => "the sea!"
    :in_drift => "{outcome.pose.square} stop in drift"
    :clear => landing_cell(race, outcome.pose)
  }
}

fn menu_line(heading: Str, cells: [Text]) -> Text {
  line = heading.pad_end(heading_width) + cells.map(cell => cell.pad_end(cell_width)).join("")
  line.trim_end()
}

// Lists the player's nine slides as their keys lie on the keyboard, and then any ways out.
pub fn menu(race: Race) -> List<Text> {
  pose = race.bird(:you).pose
  sideways = pose.velocity.sideways
  bearing = if sideways < 0 {
    " and {-sideways} north"
  } else if sideways > 0 {
    " and {sideways} south"
  } else {
    ""
  }

  ground = race.course.at(pose.square)
  glide = if ground.glide > 0 { " (glide +{ground.glide})" } else { "" }

  var lines: List<Text> = [
    "You are at {pose.square} on {ground.title}{glide}, going {pose.velocity.downhill} downhill{bearing}.",
    menu_line("", ["brake -1", "coast 0", "paddle +1"]),
  ]

  for row, heading in ["north -1", "hold   0", "south +1"] {
    letters = Letter.all.filter(letter => letter.nudge.sideways == row - 1)
    cells = letters.map(letter => "{letter.name}: {menu_cell(race, :slide(letter.nudge))}")
    lines.push(menu_line(heading, cells))
  }

  waddles = forecast.ways_out(race.course, pose).map(letter => "waddle {letter.name}")
  if not waddles.is_empty() {
    lines.push("No slide is safe, but you can step downhill: {waddles.join(", ")}")
  }

  lines
}

pub fn prompt(race: Race) -> Text {
  waddle = if race.bird(:you).pose.can_stand() { " waddle and a letter," } else { "" }
  "Your move? (a letter,{waddle} help or quit)"
}
