fn Slope.is_rock(self, column: Int, row: Int) -> Bool { @at(Square { column, row }) == :rock }

test "a seed always gives the same slope" (seed: Int) { expect generate(seed) == generate(seed) }

test "other seeds give other slopes" { expect generate(1) != generate(each(2..20)) }

test "the run-up is clear" (seed: Int) {
  course = generate(seed)
  for column in 0..run_up {
    expect course.columns[column][3..10].all(ground => ground == :fresh)
  }
}

test "there is a step downhill from every open square" (seed: Int) {
  course = generate(seed)
  for column in 0..length {
    for row in 0..width {
      if course.is_rock(column, row) { continue }
      expect [row - 1, row, row + 1].any(next => not course.is_rock(column + 1, next))
    }
  }
}

test "no diagonal step squeezes between two rocks" (seed: Int) {
  course = generate(seed)
  for column in 0..length {
    for row in 0..width {
      for next in [row - 1, row + 1] {
        if course.is_rock(column, row) or course.is_rock(column + 1, next) { continue }
        expect not (course.is_rock(column + 1, row) and course.is_rock(column, next))
      }
    }
  }
}
