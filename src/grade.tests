import ./samples { Doodle, on_sheet, sketch, with_margin }

fn effort_of(rows: Str) -> Int { effort(Puzzle.of(sketch(rows))) }

test "a puzzle that takes one round costs one look at each number but 0" {
  expect effort_of(".#./###/.#.") == 6
  expect effort_of("#.#/...") == 4
}

test "a chain of small deductions is harder than a picture with as many numbers" {
  expect effort_of("##..../.##.../..##../...##./....##")
    > effort_of("######/######/######/######/######")
}

test "the grades follow the effort" {
  expect [0, 99, 100, 399, 400, 999, 1000].map(grade_for)
    == [:easy, :easy, :medium, :medium, :hard, :hard, :expert]
}

test "one dot on a large, blank sheet is easy" {
  expect effort_of(on_sheet("#", right: 49, below: 49)) == 4
}

// A narrow margin does matter, since it can leave a line so little room that its runs overlap.
test "a wide margin can be made wider without changing the effort" (doodle: Doodle) {
  rows = doodle.rows()
  expect effort_of(with_margin(rows, each(7, 20))) == effort_of(with_margin(rows, 6))
}
