import ./helpers { sketch, slide, waddle }

test "a path shows each square, each stop and each mishap" {
  course = sketch(["", "", "", "", "", "", "", "......*..#"])
  var race = Race.new(course)
  _ = race.play(:you, waddle(1, 0))
  for _ in 0..5 { _ = race.play(:you, slide(1, 0)) }

  legs = race.bird(:you).legs
  expect draw_path(course, :you, legs)[8].starts_with(" 7 @OOoOoOOX#.")
  expect list_stops(:you, legs)
    == ["   from 0,7 > 1,7 waddle > 2,7 > 4,7 > 6,7 drift", "   > 7,7 > 8,7 crash"]
}

test "the report has everyone's path, and ends with the finishing order" {
  var race = Race.new(sketch([]))
  race.retire(:you)
  while not race.is_over() {
    move = slide(if race.round <= 5 { 1 } else { 0 }, 0)
    for penguin in Penguin.all {
      if race.bird(penguin).is_on_course() { _ = race.play(penguin, move) }
    }

    race.end_round()
  }

  lines = report(race)
  headings = lines.filter(line => line.contains("took this path"))
  expect headings.map(line => line.cut(' ').0) == ["Bruno", "Pip", "Mako", "You"]
  expect lines.last_items(5) == [
    "Finishing order",
    "  1. Bruno  15.10 rounds",
    "  2. Pip    15.50 rounds",
    "  3. Mako   15.90 rounds",
    "  -  You    did not finish",
  ]
}
