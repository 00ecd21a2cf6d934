import ./helpers { sketch, slide, waddle }

test "a path shows each square, each stop and each mishap" {
  course = sketch(["", "", "", "", "", "", "", "......*..#"])
  var race = Race.new(course)
  _ = race.play(:you, waddle(1, 0))
  for _ in 0..5 { _ = race.play(:you, slide(1, 0)) }

  bird = race.bird(:you)
  expect draw_path(course, :you, bird)[8].starts_with(" 7 @OOoOoOOX#.")
  expect list_stops(bird)
    == ["   from 0,7 > 1,7 waddle > 2,7 > 4,7 > 6,7 drift", "   > 7,7 > 8,7 crash"]
}

test "a path begins where the bird started, on the snow as the race began" {
  var race = Race.new(sketch(["", "", "", "", "", "=-....-...="]), [:you, :pip, :mako, :bruno])
  _ = race.play(:you, slide(1, 0))

  lines = report(race).last_items(22)
  expect lines[0].starts_with("You took this path")
  expect lines[7].starts_with(" 5 =-....@oO.=.") and lines[9].starts_with(" 7 ....")
  expect lines[15] == "   from 6,5 > 8,5"
}

test "the report has everyone's path, and ends with the finishing order" {
  var race = Race.new(sketch([]))
  race.retire(:you)
  while not race.is_over() {
    move = slide(if race.round <= 5 { 1 } else { 0 }, 0)
    for penguin in Penguin.all {
      if race.bird(penguin).is_on_course() { _ = race.play(penguin, move) }
    }

    race.end_round()
  }

  lines = report(race)
  headings = lines.filter(line => line.contains("took this path"))
  expect headings.map(line => line.cut(' ').0) == ["Bruno", "Pip", "Mako", "You"]
  expect lines.last_items(5) == [
    "Finishing order",
    "  1. Bruno  15.10 rounds",
    "  2. Pip    15.50 rounds",
    "  3. Mako   15.90 rounds",
    "  -  You    did not finish",
  ]
}
