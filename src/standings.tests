import ./helpers { race_timed }

// Gives each row's place, name, points and total time.
fn summary(races: [Race]) -> List<(Int, Penguin, Int, Int?)> {
  rows = after(races)
  rows.map(row => (row.place_among(rows), row.penguin, row.points, row.total_time))
}

test "before any race, the birds are level and in the order of their turns" {
  expect summary([]) == [(1, :pip, 0, 0), (1, :bruno, 0, 0), (1, :mako, 0, 0), (1, :you, 0, 0)]
}

test "first to fourth earn 5, 3, 2 and 1 points" {
  expect summary([race_timed([4, 2, 3, 1])])
    == [(1, :you, 5, 50), (2, :bruno, 3, 150), (3, :mako, 2, 250), (4, :pip, 1, 350)]
}

test "birds who share a place each earn its points, and not finishing earns none" {
  expect summary([race_timed([2, 1, 1, none])])
    == [(1, :bruno, 5, 50), (1, :mako, 5, 50), (3, :pip, 2, 150), (4, :you, 0, none)]
}

test "points count before time, and the lower total time settles equal points" {
  expect summary([race_timed([1, 2, 3, 4]), race_timed([9, 2, 1, 3])])
    == [(1, :mako, 7, 300), (2, :bruno, 6, 300), (3, :pip, 6, 900), (4, :you, 3, 600)]
}

test "a missed finish ranks a bird below those on equal points, but not those on fewer" {
  races = [race_timed([1, 2, 3, 4]), race_timed([none, 3, 2, 1])]
  expect summary(races)
    == [(1, :you, 6, 400), (2, :bruno, 5, 400), (2, :mako, 5, 400), (4, :pip, 5, none)]
  expect after(races)[3].places == [1, none]
  expect summary([race_timed([2, 3, 4, 1]), race_timed([1, 2, 3, none])])
    == [(1, :pip, 8, 200), (2, :bruno, 5, 400), (3, :you, 5, none), (4, :mako, 3, 600)]
}

test "birds on equal points who have both missed a finish are level" {
  expect summary([race_timed([none, 2, 3, 1]), race_timed([1, 8, 9, none])])
    == [(1, :bruno, 6, 900), (2, :pip, 5, none), (2, :you, 5, none), (4, :mako, 4, 1100)]
}
