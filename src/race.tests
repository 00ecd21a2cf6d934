import ./helpers { pose_at, race_on, sketch, slide, waddle }

test "the birds line up at rest, from front to back" {
  race = Race.new(sketch([]), [:mako, :you, :bruno, :pip])
  expect Penguin.all.map(penguin => race.bird(penguin).pose)
    == [pose_at(0, 7), pose_at(2, 9), pose_at(6, 5), pose_at(4, 3)]
}

test "a slide polishes each square that it leaves by one grade" {
  var race = race_on(["*.-=.."], pose_at(0, 0, 4))
  _ = race.play(:you, slide(0, 0))
  expect race.course == sketch([".-==.."])
}

test "neither a waddle nor lying still changes the snow" {
  var race = race_on([], pose_at(0, 0))
  _ = race.play(:you, each(waddle(1, 1), slide(0, 0)))
  expect race.course == sketch([])
}

test "a slide hops over another bird, and leaves the snow under it alone" {
  var race = race_on([], pose_at(0, 0, 4), pose_at(2, 0))
  _ = race.play(:you, slide(0, 0))
  expect race.course == sketch(["--.-."])
}

test "leaving a shared square polishes it under the other bird" {
  var race = race_on([], pose_at(0, 0, 2), pose_at(0, 0))
  _ = race.play(:you, slide(0, 0))
  expect race.course == sketch(["--."])
}

test "the same line is faster for the bird behind" {
  var race = race_on([], pose_at(2, 0, 4), pose_at(0, 0, 4))
  _ = race.play(:you, slide(0, 0))
  _ = race.play(:pip, slide(0, 0))
  expect race.play(:pip, slide(0, 0)).outcome.pose == pose_at(9, 0, 4)
}

test "a crash polishes nothing past the rock, and dazes the bird" {
  var race = race_on(["...#."], pose_at(0, 0, 4))
  _ = race.play(:you, slide(0, 0))
  expect race.course == sketch(["--.#."])
  expect race.bird(:you).status == :dazed
  race.recover(:you)
  expect race.bird(:you).status == :racing
}

test "the clock and not the order of turns decides a close finish" {
  poses = [pose_at(0, 0), pose_at(68, 1, 4), pose_at(70, 2, 4), pose_at(70, 3, 4)]
  var race = Race.starting_at(sketch([]), poses)
  race.end_round()
  race.retire(:pip)
  for penguin in [Penguin.bruno, :mako, :you] {
    expect not race.is_over()
    _ = race.play(penguin, slide(0, 0))
  }

  expect race.is_over()
  expect race.bird(:bruno).status == :finished(187)
  expect race.finishing_order() == [:mako, :you, :bruno, :pip]
  expect race.finishing_order().map(penguin => race.place(penguin)) == [1, 1, 3, none]
}
