import ./helpers { pose_at, sketch, slide, waddle }

fn landing(rows: [Str], pose: Pose, move: Move) -> (Pose, Ending) {
  landed = outcome(sketch(rows), pose, move)
  (landed.pose, landed.ending)
}

test "a slide keeps its velocity, and a nudge changes it" {
  expect landing([], pose_at(0, 5, 3, 1), slide(0, 0)) == (pose_at(3, 6, 3, 1), :clear)
  expect landing([], pose_at(0, 5, 3, 1), slide(1, -1)) == (pose_at(4, 5, 4, 0), :clear)
}

test "a rock anywhere on the line stops a slide just short of it" {
  column = each(1..5)
  row = ".".repeat(column) + "#"
  expect landing([row], pose_at(0, 0, 4), slide(0, 0)) == (pose_at(column - 1, 0), :crashed)
}

test "a rock that the line only clips is hit" {
  expect landing([".#.", "..."], pose_at(0, 0, 2, 1), slide(0, 0)) == (pose_at(0, 0), :crashed)
  expect landing(["...", ".#."], pose_at(0, 0, 2, 1), slide(0, 0)) == (pose_at(1, 0), :crashed)
}

test "the sides of the slope are rock" {
  expect landing([], pose_at(0, 1, 0, -3), slide(0, 0)) == (pose_at(0, 0), :crashed)
  expect landing([], pose_at(0, 11, 0, 3), slide(0, 0)) == (pose_at(0, 12), :crashed)
}

test "a drift catches a slide before the rock behind it, and can be left" {
  expect landing(["..*#"], pose_at(0, 0, 4), slide(0, 0)) == (pose_at(2, 0), :in_drift)
  expect landing(["*"], pose_at(0, 0), slide(1, 0)) == (pose_at(1, 0, 1), :clear)
}

test "a slide ends in the first square of sea" {
  expect landing([], pose_at(70, 5, 4), slide(0, 0)) == (pose_at(72, 5), :ashore)
  expect landing([], pose_at(68, 5, 4), slide(0, 0)) == (pose_at(72, 5), :ashore)
}

test "polish under a bird carries it further, and polish along the way doesn't" {
  expect landing(["-"], pose_at(0, 0, 4), slide(0, 0)) == (pose_at(5, 0, 4), :clear)
  expect landing(["="], pose_at(0, 0, 4), slide(0, 0)) == (pose_at(6, 0, 4), :clear)
  expect landing([".===="], pose_at(0, 0, 4), slide(0, 0)) == (pose_at(4, 0, 4), :clear)
}

test "slick snow allows one change at a time, and ice no steering" {
  pose = pose_at(0, 0, 2)
  expect refusal(sketch(["."]), pose, slide(-1, 1)) is none
  expect refusal(sketch(["-"]), pose, slide(-1, 1)) == :no_grip
  expect refusal(sketch(["-"]), pose, slide(0, 1)) is none
  expect refusal(sketch(["="]), pose, slide(0, 1)) == :no_grip
  expect refusal(sketch(["="]), pose, slide(-1, 0)) is none
}

test "speed has limits" {
  expect refusal(sketch([]), pose_at(5, 5, 4), slide(1, 0)) is none
  expect refusal(sketch([]), pose_at(5, 5, 5), slide(1, 0)) == :too_fast
  expect refusal(sketch([]), pose_at(5, 5, 1, -3), slide(0, -1)) == :too_fast_sideways
  expect refusal(sketch([]), pose_at(5, 5), slide(-1, 0)) == :uphill
}

test "a waddle goes exactly one step in any direction, even on ice" {
  (downhill, sideways) = (each(-1..2), each(-1..2))
  expect landing(["===", "===", "==="], pose_at(1, 1, 1, -1), waddle(downhill, sideways))
    == (pose_at(1 + downhill, 1 + sideways), :clear)
}

test "a waddle needs a slow bird and an open square" {
  expect refusal(sketch([]), pose_at(0, 0, 2), waddle(1, 0)) == :too_fast_to_stand
  expect refusal(sketch([]), pose_at(0, 5, 0, -2), waddle(1, 0)) == :too_fast_to_stand
  expect refusal(sketch([".#"]), pose_at(0, 0), waddle(1, 0)) == :rock_in_the_way
}
