import random
import ./helpers { polish_at_random, pose_at, race_on, sketch, slide, snow_squares }
import ./terrain

test "the chart shows the birds, and where each clear slide ends" {
  lines = course(race_on(["", "....#"], pose_at(0, 1, 3), pose_at(1, 0)))
  expect lines[1..4].map(line => line[..9]) == [" 0 .Pqwe.", " 1 @.as#.", " 2 ..zxc."]
}

test "a player who has no move gets no letters" {
  var race = race_on([], pose_at(0, 1, 3))
  race.retire(:you)
  expect course(race)[2].starts_with(" 1 @.....")
}

test "the menu forecasts each slide" {
  race = race_on(["...*", "-.=.#", "...."], pose_at(0, 1, 2))
  expect menu(race) == [
    "You are at 0,1 on slick snow (glide +1), going 2 downhill.",
    "           brake -1               coast 0                paddle +1",
    "north -1   q: (no grip)           w: 3,0 stop in drift   e: (no grip)",
    "hold   0   a: 2,1 ice             s: 3,1                 d: CRASH",
    "south +1   z: (no grip)           x: 3,2                 c: (no grip)",
  ]
}

test "the menu warns of a slide that leaves no safe move" {
  race = race_on([".....=....#"], pose_at(0, 0, 5))
  expect menu(race)[3].contains("s: 5,0 then CRASH")
}

test "a slide onto rivals names the last to move, and counts a grade of polish for each" {
  (there, away) = (pose_at(2, 0), pose_at(0, 12))
  (snow, rivals, cell) = each(
    ("...", [there, away, away], "2,0 P slick"),
    ("...", [away, there, away], "2,0 B slick"),
    ("...", [there, there, away], "2,0 B ice"),
    ("...", [there, there, there], "2,0 M ice"),
    ("..-", [there, away, away], "2,0 P ice"),
    ("..=", [away, away, there], "2,0 M ice"),
  )
  race = Race.starting_at(sketch([snow]), [rivals[0], rivals[1], rivals[2], pose_at(0, 0, 2)])
  expect menu_cell(race, slide(0, 0)) == cell
}

test "a rival's polish on the landing square can bring a warning" {
  rows = [".....-.....#"]
  expect menu_cell(race_on(rows, pose_at(0, 0, 5)), slide(0, 0)) == "5,0 slick"
  expect menu_cell(race_on(rows, pose_at(0, 0, 5), pose_at(5, 0)), slide(0, 0))
    == "5,0 P then CRASH"
}

test "a dazed rival counts only once it has recovered" {
  poses = [pose_at(2, 0), pose_at(0, 12), pose_at(2, 0, 0, -1), pose_at(0, 0, 2)]
  var race = Race.starting_at(sketch([]), poses)
  expect race.play(:mako, slide(0, 0)).outcome.ending == :crashed
  expect menu_cell(race, slide(0, 0)) == "2,0 P slick"
  race.recover(:mako)
  expect menu_cell(race, slide(0, 0)) == "2,0 M ice"
}

test "a slide that something stops, or that hops over a rival, isn't marked" {
  (snow, cell) = each(("..*", "2,0 stop in drift"), ("...#", "CRASH"), ("", "3,0"))
  expect menu_cell(race_on([snow], pose_at(0, 0, 3), pose_at(2, 0)), slide(0, 0)) == cell
}

test "staying put is marked on a shared square, even in a drift" {
  here = pose_at(0, 0)
  expect menu_cell(race_on([], here), slide(0, 0)) == "0,0"
  expect menu_cell(race_on([], here, here), slide(0, 0)) == "0,0 P slick"
  expect menu_cell(race_on(["*"], here), slide(0, 0)) == "0,0 drift"
  expect menu_cell(race_on(["*"], here, here), slide(0, 0)) == "0,0 P"
}

test "the menu names no waddle if the only safe slides stay put, or stop in a drift" {
  (rows, pose, cell) = each(
    (["..", ".#", "##"], pose_at(0, 1, 0, 1), "w: 0,1 "),
    (["", "=*#", ""], pose_at(0, 1), "s: 1,1 stop in drift"),
  )
  text = menu(race_on(rows, pose)).join("\n")
  expect text.contains(cell) and not text.contains("waddle")
}

// Reads a menu as a player would, for the moves that it shows to be safe on this turn.
fn moves_shown_safe(lines: [Text]) -> List<Move> {
  text = lines.join("\n")
  var moves = List<Move>()
  for letter in Letter.all {
    cell = text.cut_text(" {letter.name}: ").1 else panic("the menu has every slide")
    if not cell.starts_with("(") and not cell.starts_with("CRASH") {
      moves.push(:slide(letter.nudge))
    }

    if text.contains("waddle {letter.name}") { moves.push(:waddle(letter.nudge)) }
  }

  moves
}

test "whenever the player has a safe move the menu shows one, and all that it shows are safe" (
  seed: Int,
) {
  var hillside = terrain.generate(seed), rng = random.new(seed)
  polish_at_random(edit hillside, edit rng)
  snow = snow_squares(hillside)

  every_move = Letter.all.flat_map(letter => [Move.slide(letter.nudge), :waddle(letter.nudge)])
  for square in rng.sample(snow, 50) {
    // Half of the birds are slow enough to waddle.
    (downhill, sideways) = if rng.below(2) == 0 { (1, 1) } else { (5, 3) }
    pose =
      pose_at(square.column, square.row, rng.between(0, downhill), rng.between(-sideways, sideways))
    safe = every_move.filter(move => {
      motion.is_allowed(hillside, pose, move)
        and motion.outcome(hillside, pose, move).ending != :crashed
    })

    rivals = rng.sample(snow, 3).map(at => Pose { square: at })
    shown = moves_shown_safe(menu(Race.starting_at(hillside, rivals + [pose])))
    expect shown.is_empty() == safe.is_empty()
    expect shown.all(move => safe.has(move))
  }
}

test "the prompt offers a waddle only to a slow bird" {
  expect prompt(race_on([], pose_at(0, 0, 1))).contains("waddle")
  expect not prompt(race_on([], pose_at(0, 0, 2))).contains("waddle")
}
