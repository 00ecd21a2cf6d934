// How a penguin moves: which moves it may make, and where each one takes it.
import ./grid { Square, Travel }
import ./slope { Ground, Slope, polished }

pub const top_speed = 5
pub const top_sideways_speed = 3
pub const waddling_speed = 1

pub data Velocity { downhill: Int, sideways: Int }

pub const at_rest = Velocity { downhill: 0, sideways: 0 }

pub data Pose { square: Square, velocity: Velocity = at_rest }

pub type Unit = Int where -1 <= it <= 1

// A change of velocity for a slide, or a single step for a waddle.
pub data Nudge { downhill: Unit, sideways: Unit }

pub type Move = slide(Nudge) | waddle(Nudge)

pub table Refusal   | label: Str  | reason: Str {
  no_grip           | "no grip"   | "No grip! Slick snow allows one change at a time, and ice no steering."
  too_fast          | "too fast"  | "You can't paddle any faster."
  too_fast_sideways | "too sharp" | "You can't go sideways any faster."
  uphill            | "uphill"    | "You can't slide uphill."
  too_fast_to_stand | "too fast"  | "You're going too fast to stand up. Slow down first."
  rock_in_the_way   | "rock"      | "There's a rock in the way."
}

pub type Ending = clear | in_drift | crashed | ashore

// `path` has every square that the bird was on, from where it began to where it stopped.
pub data Outcome { path: List<Square>, pose: Pose, ending: Ending }

pub fn Outcome.gains_on(self, start: Pose) -> Bool { @pose.square.column > start.square.column }

// The spec functions below give the rules as a player is told them. They repeat the numbers on
// purpose, so that a slip in a constant or in the table of grounds is caught.
pub spec fn is_within_limits(downhill: Int, sideways: Int) -> Bool {
  0 <= downhill <= 5 and -3 <= sideways <= 3
}

pub spec fn is_slow(velocity: Velocity) -> Bool {
  velocity.downhill <= 1 and -1 <= velocity.sideways <= 1
}

spec fn glide_on(ground: Ground) -> Int {
  if ground == :ice { 2 } else if ground == :slick { 1 } else { 0 }
}

pub spec fn is_offset(from: Square, to: Square, columns: Int, rows: Int) -> Bool {
  to.column == from.column + columns and to.row == from.row + rows
}

spec fn keeps_the_rules(course: Slope, pose: Pose, move: Move) -> Bool {
  ground = course.at(pose.square)
  velocity = pose.velocity
  match move {
    :slide(nudge) => is_within_limits(
      velocity.downhill + nudge.downhill,
      velocity.sideways + nudge.sideways,
    )
      and not (ground == :ice and nudge.sideways != 0)
      and not (ground == :slick and nudge.sideways != 0 and nudge.downhill != 0)
    :waddle(step) => is_slow(velocity) and every to: Square {
      if is_offset(pose.square, to, step.downhill, step.sideways) { course.at(to) != :rock }
    }
  }
}

// Whether these are the columns and rows that a move covers if nothing is in its way.
pub spec fn is_full_distance(
  ground: Ground,
  velocity: Velocity,
  move: Move,
  columns: Int,
  rows: Int,
) -> Bool {
  match move {
    :slide(nudge) => columns == velocity.downhill + nudge.downhill + glide_on(ground)
      and rows == velocity.sideways + nudge.sideways
    :waddle(step) => columns == step.downhill and rows == step.sideways
  }
}

fn has_grip(ground: Ground, nudge: Nudge) -> Bool {
  match ground {
    :ice => nudge.sideways == 0
    :slick => nudge.sideways == 0 or nudge.downhill == 0
    :fresh | :drift | :rock | :sea => true
  }
}

fn Velocity.plus(self, nudge: Nudge) -> Velocity {
  Velocity { downhill: @downhill + nudge.downhill, sideways: @sideways + nudge.sideways }
}

pub fn Pose.can_stand(self) -> Bool {
  @velocity.downhill <= waddling_speed and @velocity.sideways.abs() <= waddling_speed
}

// Returns why the move can't be made, or none if it can. A slide that crashes is allowed.
pub fn refusal(course: Slope, pose: Pose, move: Move) -> Refusal? {
  match move {
    :slide(nudge) => {
      velocity = pose.velocity.plus(nudge)
      if not has_grip(course.at(pose.square), nudge) { return :no_grip }
      if velocity.downhill < 0 { return :uphill }
      if velocity.downhill > top_speed { return :too_fast }
      if velocity.sideways.abs() > top_sideways_speed { return :too_fast_sideways }
    }
    :waddle(step) => {
      from = pose.square
      to = Square { column: from.column + step.downhill, row: from.row + step.sideways }
      if not pose.can_stand() { return :too_fast_to_stand }
      if course.at(to) == :rock { return :rock_in_the_way }
    }
  }

  none
}

pub fn is_allowed(course: Slope, pose: Pose, move: Move) -> Bool {
  // This covers `refusal` too. A claim on that function itself slows the rivals' search by a sixth.
  claim result == keeps_the_rules(course, pose, move)

  refusal(course, pose, move) is none
}

// Returns how far the move goes if nothing is in its way.
pub fn travel(course: Slope, pose: Pose, move: Move) -> Travel {
  require is_allowed(course, pose, move)
  claim is_full_distance(course.at(pose.square), pose.velocity, move, result.columns, result.rows)

  match move {
    :slide(nudge) => {
      velocity = pose.velocity.plus(nudge)
      Travel { columns: velocity.downhill + course.at(pose.square).glide, rows: velocity.sideways }
    }
    :waddle(step) => Travel { columns: step.downhill, rows: step.sideways }
  }
}

// Follows a line to the first thing that stops a bird, and returns how many of its squares the
// bird was on. It stops in a drift or the sea, but just short of a rock.
fn follow(course: Slope, line: [Square]) -> (Int, Ending) {
  for at in 1..line.size {
    match course.at(line[at]) {
      :rock => return (at, :crashed)
      :drift => return (at + 1, :in_drift)
      :sea => return (at + 1, :ashore)
      :fresh | :slick | :ice => {}
    }
  }

  (line.size, :clear)
}

pub fn outcome(course: Slope, pose: Pose, move: Move) -> Outcome {
  require is_allowed(course, pose, move)

  // The bird goes along its line without leaving a square out, and never onto a rock.
  spec whole_line = grid.line(pose.square, travel(course, pose, move))
  claim 1 <= result.path.size <= whole_line.size and result.path == whole_line[..result.path.size]
  claim result.path[0] == pose.square and grid.has_no_repeats(result.path)
  claim result.pose.square == result.path[result.path.size - 1]
  claim every at in 1..result.path.size { course.at(result.path[at]) != :rock }

  // It passes no drift, and stops early only for something that's really there.
  claim every at in 1..result.path.size - 1 { course.at(result.path[at]) is :fresh | :slick | :ice }
  claim match result.ending {
    :clear => result.path.size == whole_line.size
    :in_drift => course.at(result.pose.square) == :drift
    :ashore => course.at(result.pose.square) == :sea
    :crashed => whole_line.get(result.path.size) is some(next) and course.at(next) == :rock
  }

  // A drift or the sea stops it exactly when it moves into one, even at the very end of its line.
  spec entered = if result.path.size > 1 { course.at(result.pose.square) } else { Ground.fresh }
  claim (result.ending == :in_drift) == (entered == :drift)
  claim (result.ending == :ashore) == (entered == :sea)

  // It goes the full distance unless something stops it, and nothing cuts a waddle short.
  claim if result.ending == :clear or move is :waddle(_) {
    is_full_distance(
      course.at(pose.square),
      pose.velocity,
      move,
      result.pose.square.column - pose.square.column,
      result.pose.square.row - pose.square.row,
    )
  }

  claim if move is :waddle(_) { result.ending != :crashed }
  claim if move is :slide(_) { result.pose.square.column >= pose.square.column }

  // A slide keeps its velocity, apart from the nudge, unless something stops it.
  claim if move is :slide(nudge) and result.ending == :clear {
    result.pose.velocity.downhill == pose.velocity.downhill + nudge.downhill
      and result.pose.velocity.sideways == pose.velocity.sideways + nudge.sideways
  } else {
    result.pose.velocity == at_rest
  }

  var path = grid.line(pose.square, travel(course, pose, move))
  (reached, ending) = follow(course, path)
  path.truncate(reached)
  velocity = match move {
    :slide(nudge) if ending == :clear => pose.velocity.plus(nudge)
    else => at_rest
  }

  square = path[reached - 1]
  Outcome { path, pose: Pose { square, velocity }, ending }
}

pub spec fn is_safe(course: Slope, pose: Pose, move: Move) -> Bool {
  is_allowed(course, pose, move) and outcome(course, pose, move).ending != :crashed
}

pub spec fn reaches_sea(course: Slope, pose: Pose, move: Move) -> Bool {
  is_allowed(course, pose, move) and outcome(course, pose, move).ending == :ashore
}

// Polished snow is faster and harder to steer on. Each polish up to ice carries a slide one square
// further, and takes away a way to steer but adds none, whatever the bird's speed.
pub proof fn a_slide_from_polish_is_faster_and_harder_to_steer(
  rough: Slope,
  smooth: Slope,
  pose: Pose,
) {
  require rough.at(pose.square) is :fresh | :slick
  require smooth.at(pose.square) == polished(rough.at(pose.square))
  require is_within_limits(pose.velocity.downhill, pose.velocity.sideways)

  claim every nudge: Nudge {
    if is_allowed(smooth, pose, :slide(nudge)) { is_allowed(rough, pose, :slide(nudge)) }
  }

  claim any nudge: Nudge {
    nudge.sideways != 0
      and is_allowed(rough, pose, :slide(nudge))
      and not is_allowed(smooth, pose, :slide(nudge))
  }

  claim every nudge: Nudge {
    if is_allowed(smooth, pose, :slide(nudge))
        and outcome(rough, pose, :slide(nudge)) returns slow
        and slow.ending == :clear
        and outcome(smooth, pose, :slide(nudge)) returns fast
        and fast.ending == :clear {
      is_offset(slow.pose.square, fast.pose.square, 1, 0)
    }
  }

  spec lost = Nudge {
    downhill: if rough.at(pose.square) == :slick {
      0
    } else if pose.velocity.downhill > 0 {
      -1
    } else {
      1
    },
    sideways: if pose.velocity.sideways > 0 { -1 } else { 1 },
  }

  prove is_allowed(rough, pose, :slide(lost)) and not is_allowed(smooth, pose, :slide(lost))
}
