import random
import ./model
import ./samples { Doodle, from_text, kucing, layang, noise, rows_of, sketch }

test "a puzzle that logic can finish gets no starter" {
  expect Puzzle.of(sketch(each(".#./###/.#.", "#", "a./.b", "#.#.#"))).starters.is_empty()
}

test "one filled square decides between two diagonals" {
  expect Puzzle.of(sketch(".#/#.")).starters == [Square { row: 0, column: 1 }]
}

test "two separate doubts need a starter each" {
  expect Puzzle.of(sketch("a.../.a../..b./...b")).starters.size == 2
}

fn expect_fair_starters(puzzle: Puzzle) {
  answer = rows_of(puzzle.drawing.picture)
  finished = answer.map(row => row.map(color => List.filled(1, color)))
  given = puzzle.starters.map(square => (square.row, square.column))
  expect model.solve(answer, given) == finished
  for starter in given {
    expect model.solve(answer, given.filter(other => other != starter)) != finished
  }

  // The program's own are needed even with all that were asked for.
  asked = puzzle.asked.map(square => (square.row, square.column))
  for added in given.filter(starter => not asked.has(starter)) {
    expect model.solve(answer, asked + given.filter(other => other != added)) != finished
  }

  expect Set.of(given).size == given.size
}

test "the model finishes every puzzle, and needs every starter to do so" (doodle: Doodle) {
  expect_fair_starters(Puzzle.of(doodle.drawing()))
}

test "the model finishes a sparse drawing, and needs each of its several starters" {
  expect_fair_starters(Puzzle.of(noise(7, 7, 1, 22, each(0..40))))
}

test "a small puzzle that one starter would finish gets no more" {
  puzzle = Puzzle.of(noise(5, 5, each(1, 2), 25, each(0..100)))
  if puzzle.starters.size <= 1 { return }

  answer = rows_of(puzzle.drawing.picture)
  finished = answer.map(row => row.map(color => List.filled(1, color)))
  for square in puzzle.start.squares() {
    expect model.solve(answer, [(square.row, square.column)]) != finished
  }
}

test "a starter that later ones make needless is dropped" {
  puzzle = Puzzle.of(noise(20, 20, each(1, 3), 25, each(0..3)))
  expect puzzle.starters.size >= 3
  for starter in puzzle.starters {
    others = puzzle.starters.filter(other => other != starter)
    var board = starting_board(puzzle.drawing.picture, others)
    _ = solver.solve(puzzle.clues, edit board)
    expect not solver.is_finished(board)
  }
}

fn at(row: Int, column: Int) -> Square { Square { row, column } }

test "any square that decides between two diagonals can be asked for, filled or blank" {
  square = at(each(0, 1), each(0, 1))
  expect Puzzle.of(sketch(".#/#."), [square]).starters == [square]
}

test "the program adds a starter for the doubt that the asked one leaves" {
  expect Puzzle.of(sketch("a.../.a../..b./...b"), [at(3, 2)]).starters == [at(3, 2), at(0, 0)]
}

test "a square that logic can find isn't a starter, even if it's asked for" {
  expect Puzzle.of(sketch(".#./###/.#."), [at(each(0..3), each(0..3))]).starters.is_empty()
}

test "of asked squares that would each do, the first is kept" {
  (drawing, first) = (sketch(".#/#."), at(each(0, 1), each(0, 1)))
  expect Puzzle.of(drawing, [first] + drawing.picture.squares()).starters == [first]
}

test "whatever is asked for, the starters are enough and all needed" (doodle: Doodle, picks: [u8]) {
  drawing = doodle.drawing()
  squares = drawing.picture.squares()
  expect_fair_starters(Puzzle.of(drawing, picks.map(pick => squares[pick % squares.size])))
}

fn left_open_by_logic(drawing: Drawing) -> List<Square> {
  var board = starting_board(drawing.picture, [])
  _ = solver.solve(Clues.of(drawing.picture), edit board)
  board.squares().filter(square => not board.at(square).is_settled())
}

// Picks some of those squares. A square may be picked more than once.
fn open_squares(drawing: Drawing, count: Int, seed: Int) -> List<Square> {
  var rng = random.new(seed)
  open = left_open_by_logic(drawing)
  if open.is_empty() { [] } else { List.filled_by(count, _ => open[rng.below(open.size)]) }
}

test "a sparse drawing's starters are enough and all needed, when open squares are asked for" {
  seed = each(0..20)
  drawing = noise(7, 7, 1, 22, seed)
  expect_fair_starters(Puzzle.of(drawing, open_squares(drawing, each(1, 2, 5), seed)))
}

// These were taken from the program as it was before starters could be asked for.
test "a drawing with none asked for keeps the starters that it has always had" {
  expect Puzzle.of(noise(7, 7, 1, 22, 1)).starters == [at(0, 5), at(5, 0)]
  expect Puzzle.of(noise(12, 9, 2, 25, 2)).starters
    == [at(4, 5), at(6, 6), at(7, 3), at(1, 7), at(3, 2)]
}

test "a small puzzle keeps all of the asked squares, if any fair puzzle has them" {
  set_time_limit(120s)
  seed = each(0..60)
  drawing = noise(5, 5, 1, 25, seed)
  fair = model.fair_sets(rows_of(drawing.picture))
  for count in [1, 2] {
    asked = Set.of(open_squares(drawing, count, seed)).keys()
    puzzle = Puzzle.of(drawing, asked)
    expect_fair_starters(puzzle)
    expect asked.all(square => puzzle.starters.has(square))
      == fair.any(set => asked.all(square => set.has((square.row, square.column))))
  }
}

test "each asked square is printed just if an allowed puzzle has it and the earlier printed ones" {
  set_time_limit(120s)
  seed = each(0..60)
  drawing = noise(5, 5, 1 + seed % 3 / 2, 30, seed)
  answer = rows_of(drawing.picture)
  fair = model.fair_sets(answer)
  for turn, count in [1, 2, 2, 2, 3, 3, 3, 4, 6, 10, 40] {
    squares = Set.of(open_squares(drawing, count, 100 * seed + turn)).keys()
    asked = squares.map(square => (square.row, square.column))
    var allowed = fair.filter(set => {
      set.all(each => asked.has(each) or not model.can_do_without(answer, asked + set, each))
    })

    for hers in asked {
      if allowed.any(set => set.has(hers)) { allowed.retain(set => set.has(hers)) }
    }

    printed = Puzzle.of(drawing, squares).starters.map(square => (square.row, square.column))
    expect allowed.has(printed.sorted())
  }
}

// The most helpful squares would push out more than half of these.
test "all but four of the cat's open squares are kept, if one is asked for alone" {
  cat = from_text(kucing)
  open = left_open_by_logic(cat)
  expect open.size == 40
  expect open.filter(square => not Puzzle.of(cat, [square]).starters.has(square))
    == [11, 12, 13, 14].map(column => at(10, column))
}

// Takes squares as they're given on the command line, and returns those of them that are printed.
fn printed_of(text: Str, places: [(Int, Int)]) -> List<(Int, Int)> {
  drawing = from_text(text)
  puzzle = Puzzle.of(drawing, places.map(((row, column)) => at(row - 1, column - 1)))
  places.filter(((row, column)) => puzzle.starters.has(at(row - 1, column - 1)))
}

test "of two asked squares that can't both be printed, the earlier one is" {
  (text, first, second) = each(
    (kucing, (9, 15), (10, 15)),
    (kucing, (10, 15), (9, 15)),
    (kucing, (8, 13), (8, 14)),
    (layang, (10, 5), (12, 5)),
  )

  expect printed_of(text, [first, second]) == [first]
}

test "a search that runs out of patience still gives a puzzle whose starters are all needed" {
  drawing = noise(40, 40, 1, 8, 1)
  puzzle = Puzzle.of(drawing, open_squares(drawing, 30, 1))
  for starter in puzzle.starters {
    given = if puzzle.asked.has(starter) {
      copy puzzle.starters
    } else {
      copy puzzle.starters + copy puzzle.asked
    }

    var board = starting_board(drawing.picture, given.filter(other => other != starter))
    _ = solver.solve(puzzle.clues, edit board)
    expect not solver.is_finished(board)
  }
}
