import ./helpers { pose_at, slide }
import ./race { Bird }

// Plays a race in which only this bird moves, and nobody finishes.
fn Cup.slide_once(edit self, penguin: Penguin) -> Slope {
  var race = @next_race()
  _ = race.play(penguin, slide(1, 0))
  for bird in Penguin.all { race.retire(bird) }
  race.end_round()
  @record(race)
  race.course
}

test "the first race is a single race on the seed's slope" {
  expect Cup.new(7, 2).next_race() == Race.new(terrain.generate(7))
}

test "a second run is on the first's snow, and the next slope is untouched" {
  var cup = Cup.new(7, 3)
  for seed in 7..=9 {
    expect not cup.is_complete() and cup.next_race().course == terrain.generate(seed)
    left = cup.slide_once(:pip)
    expect left != terrain.generate(seed)
    expect not cup.is_complete() and cup.next_race().course == left
    _ = cup.slide_once(:you)
  }

  expect cup.is_complete()
}

test "a later race starts in the reverse of the table, and nothing else carries over" {
  var cup = Cup.new(7, 1)
  _ = cup.slide_once(:pip)
  race = cup.next_race()
  expect race.round == 1
  for at, pose in [pose_at(0, 7), pose_at(2, 9), pose_at(4, 3), pose_at(6, 5)] {
    expect race.bird(Penguin.all[at]) == Bird { start: pose.square, pose }
  }
}

test "the last slope can have the largest number, but no more" {
  slopes: SlopeCount = each(1, 2, 5)
  first_seed = Int.max_value() - (slopes - 1)
  expect has_seeds(first_seed, slopes) and has_seeds(Int.min_value(), slopes)
  if slopes > 1 { expect not has_seeds(first_seed + 1, slopes) }

  var cup = Cup.new(first_seed, slopes)
  while not cup.is_complete() { _ = cup.slide_once(:you) }
  expect cup.races[2 * slopes - 2].starting_course == terrain.generate(Int.max_value())
}
