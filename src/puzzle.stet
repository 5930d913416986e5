// A drawing that's ready to publish.
import ./clues { Clues, is_answer }
import ./color_set { only }
import ./drawing { Drawing, Picture }
import ./grid { Square, same_size }
import ./priority
import ./reader
import ./solver { Board, Step, admits, is_reasoning, known_after }
import ./starter_rules { is_halt, is_in_order, is_needed, shows }
import ./starters { is_start, starting_board }

// These steps reason on single lines, and leave each square with just its color in the picture.
pub spec fn solves(steps: [Step], clues: Clues, start: Board, picture: Picture) -> Bool {
  same_size(start, picture) and is_reasoning(clues, start, steps) and every square: Square {
    if start.has(square) {
      known_after(start, steps, square) == only(picture.at(square))
    }
  }
}

pub type Puzzle {
  pub readonly drawing: Drawing,
  pub readonly clues: Clues,
  pub readonly asked: List<Square>,  // the starters that the artist asked for, needed or not
  pub readonly starters: List<Square>,
  pub readonly start: Board,       // the board as it's printed
  pub readonly steps: List<Step>,  // one way to solve it
}
  // The clues are the runs in the drawing, and the printed board shows just the starters.
  claim is_answer(@clues, @drawing.picture) and is_start(@start, @drawing.picture, @starters)
  // It can be finished a line at a time, without guessing, and that gives the drawing.
  claim solves(@steps, @clues, @start, @drawing.picture)
  // Without any one of the starters, reasoning gets stuck.
  claim every starter in @starters { is_needed(starter, @starters, @drawing.picture, @clues) }
  // One that she didn't ask for would be needed even if all of hers were printed.
  claim every starter in @starters {
    @asked.has(starter) or is_needed(starter, @asked + @starters, @drawing.picture, @clues)
  }

pub fn Puzzle.of(drawing: Drawing, asked: [Square] = []) -> Puzzle {
  claim result.drawing == drawing and result.asked == asked

  // Unless the search gives up, an asked square is left out only if no allowed puzzle prints it
  // along with the earlier ones that are printed.
  claim if priority.print_in_order never failed {
    is_in_order(asked.size, result.starters, asked, drawing.picture, result.clues)
  }

  picture = drawing.picture
  clues = Clues.of(picture)
  chosen = starters.choose(picture, clues, asked)
  start = starting_board(picture, chosen)
  var board = copy start
  steps = solver.solve(clues, edit board)
  proof reader.reaches_first_halt(picture, clues, start, steps, board)
  prove shows(board, picture, chosen, none)
  prove every square: Square {
    if board.has(square) { board.at(square) == only(picture.at(square)) }
  }

  Puzzle { drawing, clues, asked, starters: chosen, start, steps }
}

// No other picture fits the clues and the starters, however a reader goes about it.
pub proof fn has_one_answer(puzzle: Puzzle, other: Picture) {
  require is_answer(puzzle.clues, other), admits(puzzle.start, other)
  claim every square: Square {
    if other.has(square) { other.at(square) == puzzle.drawing.picture.at(square) }
  }

  solver.keeps_every_answer(puzzle.clues, puzzle.start, puzzle.steps, other)
}

// If any starter is left out, no reasoning on single lines solves the puzzle, in whatever order.
pub proof fn needs_every_starter(
  puzzle: Puzzle,
  left_out: Square,
  others: [Square],
  start: Board,
  steps: [Step],
) {
  require puzzle.starters.has(left_out), is_start(start, puzzle.drawing.picture, others)
  require every square in others { square != left_out and puzzle.starters.has(square) }
  claim not solves(steps, puzzle.clues, start, puzzle.drawing.picture)

  cannot_solve_without(puzzle, left_out, puzzle.starters, others, start, steps)
}

// If a starter that the artist didn't ask for is left out, no reasoning on single lines solves the
// puzzle, even with all of the squares that she did ask for.
pub proof fn asked_come_first(
  puzzle: Puzzle,
  left_out: Square,
  others: [Square],
  start: Board,
  steps: [Step],
) {
  require puzzle.starters.has(left_out), not puzzle.asked.has(left_out)
  require is_start(start, puzzle.drawing.picture, others)
  require every square in others {
    square != left_out and (puzzle.asked.has(square) or puzzle.starters.has(square))
  }

  claim not solves(steps, puzzle.clues, start, puzzle.drawing.picture)

  cannot_solve_without(puzzle, left_out, puzzle.asked + puzzle.starters, others, start, steps)
}

// If a square is needed among some squares, no reasoning solves the puzzle from others of them.
proof fn cannot_solve_without(
  puzzle: Puzzle,
  left_out: Square,
  squares: [Square],
  others: [Square],
  start: Board,
  steps: [Step],
) {
  spec picture = puzzle.drawing.picture

  require is_needed(left_out, squares, picture, puzzle.clues), is_start(start, picture, others)
  require every square in others { square != left_out and squares.has(square) }

  claim not solves(steps, puzzle.clues, start, picture)

  if not solves(steps, puzzle.clues, start, picture) { return }
  prove every end: Board {
    if is_halt(end, picture, puzzle.clues) and shows(end, picture, squares, left_out) {
      solver.shows_all(end, picture)
    }
  } by {
    solver.cannot_pass(puzzle.clues, start, steps, end)
  }
}
