import ./helpers { pose_at, slide }

test "every remark fits on a line of 80 characters" {
  outcome = motion.Outcome { path: [], pose: pose_at(71, 12), ending: each(motion.Ending.all) }
  leg = Leg { round: 1, move: slide(0, 0), outcome }
  expect (describe(each(Penguin.all), leg) + aside(each(Mischief.all))).size <= 80
}
