import ./helpers { pose_at, race_on }

test "the chart shows the birds, and where each clear slide ends" {
  lines = course(race_on(["", "....#"], pose_at(0, 1, 3), pose_at(1, 0)))
  expect lines[1..4].map(line => line[..9]) == [" 0 .Pqwe.", " 1 @.as#.", " 2 ..zxc."]
}

test "a player who has no move gets no letters" {
  var race = race_on([], pose_at(0, 1, 3))
  race.retire(:you)
  expect course(race)[2].starts_with(" 1 @.....")
}

test "the menu forecasts each slide" {
  race = race_on(["...*", "-.=.#", "...."], pose_at(0, 1, 2))
  expect menu(race) == [
    "You are at 0,1 on slick snow (glide +1), going 2 downhill.",
    "           brake -1               coast 0                paddle +1",
    "north -1   q: (no grip)           w: 3,0 stop in drift   e: (no grip)",
    "hold   0   a: 2,1 ice             s: 3,1                 d: CRASH",
    "south +1   z: (no grip)           x: 3,2                 c: (no grip)",
  ]
}

test "the menu warns of a slide that leaves no safe move" {
  race = race_on([".....=....#"], pose_at(0, 0, 5))
  expect menu(race)[3].contains("s: 5,0 then CRASH")
}

test "the prompt offers a waddle only to a slow bird" {
  expect prompt(race_on([], pose_at(0, 0, 1))).contains("waddle")
  expect not prompt(race_on([], pose_at(0, 0, 2))).contains("waddle")
}
