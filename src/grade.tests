import ./samples { sketch }

fn effort_of(rows: Str) -> Int { effort(Puzzle.of(sketch(rows))) }

test "a puzzle that takes one round costs one look at each number" {
  expect effort_of(".#./###/.#.") == 6
  expect effort_of("#.#/...") == 6
}

test "a chain of small deductions is harder than a picture with as many numbers" {
  expect effort_of("##..../.##.../..##../...##./....##")
    > effort_of("######/######/######/######/######")
}

test "the grades follow the effort" {
  expect [0, 99, 100, 399, 400, 999, 1000].map(grade_for)
    == [:easy, :easy, :medium, :medium, :hard, :hard, :expert]
}

test "one dot on a large, blank sheet is easy" {
  dot = (["#" + ".".repeat(49)] + List.filled(49, ".".repeat(50))).join("/")
  expect effort_of(dot) == 4
}
