part of moves

// This shows that every puzzle has a first move. It starts with an open square. If no line could
// rule out a color on that board, then no later step could either, and the square would stay open.

pub spec fn has_open_square(board: Board) -> Bool {
  any square: Square { board.has(square) and not board.at(square).is_settled() }
}

proof fn lone_square_follows(puzzle: Puzzle, board: Board, line: Line, at: Int) {
  spec picture = puzzle.drawing.picture

  require solver.admits(board, picture), board.has_line(line), 0 <= at < board.length_of(line)
  require every other in 0..board.length_of(line) {
    other == at or board.at(line.square(other)).is_down_to(picture.at(line.square(other)))
  }

  claim every color: Color {
    is_possible(puzzle.clues.beside(line), board.along(line), at, color)
      == (color == picture.at(line.square(at)))
  }

  (clue, known, answer) = (puzzle.clues.beside(line), board.along(line), picture.along(line))
  prove is_way(clue, known, answer)
  prove every way: List<Color> {
    if is_way(clue, known, way) { way[at] == answer[at] }
  } by {
    clues.last_square_follows(clue, way, answer, at)
  }
}

// If every square were a starter, the one in the corner wouldn't be needed.
pub proof fn starts_open(puzzle: Puzzle) {
  claim has_open_square(puzzle.start)

  if has_open_square(puzzle.start) { return }
  (picture, corner) = (puzzle.drawing.picture, Square { row: 0, column: 0 })
  prove not any_color.is_settled()

  prove is_needed(corner, puzzle.starters, picture, puzzle.clues)
  prove every end: Board {
    if is_halt(end, picture, puzzle.clues) and shows(end, picture, puzzle.starters, corner) {
      solver.shows_all(end, picture)
    }
  } by {
    lone_square_follows(puzzle, end, :row(0), 0)
    prove solver.is_exhausted(puzzle.clues.beside(:row(0)), end.along(:row(0)))
  }
}

proof fn ways_keep_to_inks(puzzle: Puzzle, line: Line, way: [Color]) {
  require puzzle.start.has_line(line), clues.fits(puzzle.clues.beside(line), way)
  claim every at in 0..way.size { way[at] <= puzzle.drawing.inks.size }

  answer = puzzle.drawing.picture.along(line)
  prove every at in 0..way.size { way[at] <= puzzle.drawing.inks.size } by {
    clues.has_same_inks(puzzle.clues.beside(line), way, answer, at)
  }
}

// Each of the puzzle's colors that's open at the start is still open after these steps.
spec fn keeps_colors(puzzle: Puzzle, steps: [Step]) -> Bool {
  every square: Square {
    every color: Color {
      if puzzle.start.has(square)
          and color <= puzzle.drawing.inks.size
          and puzzle.start.at(square).has(color) {
        solver.known_after(puzzle.start, steps, square).has(color)
      }
    }
  }
}

proof fn line_keeps_colors(puzzle: Puzzle, steps: [Step], line: Line, at: Int, color: Color) {
  require not has_exclusion(puzzle.clues, puzzle.start, puzzle.drawing.inks.size),
    keeps_colors(puzzle, steps)
  require puzzle.start.has_line(line), 0 <= at < puzzle.start.length_of(line)
  require color <= puzzle.drawing.inks.size, puzzle.start.at(line.square(at)).has(color)
  claim is_possible(
    puzzle.clues.beside(line),
    solver.line_after(puzzle.start, steps, line),
    at,
    color,
  )

  (clue, printed) = (puzzle.clues.beside(line), puzzle.start.along(line))
  prove is_way(clue, printed, puzzle.drawing.picture.along(line))
  prove not is_excluded(Exclusion { at, color }, clue, printed, puzzle.drawing.inks.size)
  prove is_possible(clue, printed, at, color)
  prove every way: List<Color> {
    if is_way(clue, printed, way) {
      is_way(clue, solver.line_after(puzzle.start, steps, line), way)
    }
  } by {
    ways_keep_to_inks(puzzle, line, way)
  }
}

proof fn steps_keep_colors(puzzle: Puzzle, steps: [Step]) {
  require not has_exclusion(puzzle.clues, puzzle.start, puzzle.drawing.inks.size)
  require solver.is_reasoning(puzzle.clues, puzzle.start, steps)
  decreases steps.size
  claim keeps_colors(puzzle, steps)

  if steps.size == 0 { return }
  (earlier, step) = (steps[..steps.size - 1], steps[steps.size - 1])
  steps_keep_colors(puzzle, earlier)
  prove every at in 0..step.squares.size {
    every color: Color {
      if color <= puzzle.drawing.inks.size and puzzle.start.at(step.line.square(at)).has(color) {
        step.squares[at].has(color)
      }
    }
  } by {
    line_keeps_colors(puzzle, earlier, step.line, at, color)
  }
}

proof fn some_line_rules_out(puzzle: Puzzle) {
  claim has_exclusion(puzzle.clues, puzzle.start, puzzle.drawing.inks.size)

  if has_exclusion(puzzle.clues, puzzle.start, puzzle.drawing.inks.size) { return }
  starts_open(puzzle)
  steps_keep_colors(puzzle, puzzle.steps)
  prove any_color.has(0) and any_color.has(1)
}
