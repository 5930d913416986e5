import ./model
import ./samples { Doodle, noise, rows_of, sketch }

test "a puzzle that logic can finish gets no starter" {
  expect Puzzle.of(sketch(each(".#./###/.#.", "#", "a./.b", "#.#.#"))).starters.is_empty()
}

test "one filled square decides between two diagonals" {
  expect Puzzle.of(sketch(".#/#.")).starters == [Square { row: 0, column: 1 }]
}

test "two separate doubts need a starter each" {
  expect Puzzle.of(sketch("a.../.a../..b./...b")).starters.size == 2
}

fn expect_fair_starters(puzzle: Puzzle) {
  answer = rows_of(puzzle.drawing.picture)
  finished = answer.map(row => row.map(color => List.filled(1, color)))
  given = puzzle.starters.map(square => (square.row, square.column))
  expect model.solve(answer, given) == finished
  for starter in given {
    expect model.solve(answer, given.filter(other => other != starter)) != finished
  }
}

test "the model finishes every puzzle, and needs every starter to do so" (doodle: Doodle) {
  expect_fair_starters(Puzzle.of(doodle.drawing()))
}

test "the same is true of sparse drawings, which need several" {
  expect_fair_starters(Puzzle.of(noise(7, 7, 1, 22, each(0..40))))
}

test "a small puzzle that one starter would finish gets no more" {
  puzzle = Puzzle.of(noise(5, 5, each(1, 2), 25, each(0..100)))
  if puzzle.starters.size <= 1 { return }

  answer = rows_of(puzzle.drawing.picture)
  finished = answer.map(row => row.map(color => List.filled(1, color)))
  for square in puzzle.start.squares() {
    expect model.solve(answer, [(square.row, square.column)]) != finished
  }
}

test "a starter that later ones make needless is dropped" {
  puzzle = Puzzle.of(noise(20, 20, each(1, 3), 25, each(0..3)))
  expect puzzle.starters.size >= 3
  for starter in puzzle.starters {
    others = puzzle.starters.filter(other => other != starter)
    var board = starting_board(puzzle.drawing.picture, others)
    _ = solver.solve(puzzle.clues, edit board)
    expect not solver.is_finished(board)
  }
}
