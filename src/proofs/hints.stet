part of hints

proof fn what_follows_is_true(hint: Hint, puzzle: Puzzle) {
  require is_progress(hint.known, puzzle.drawing.picture, puzzle.starters),
    hint.move.follows(puzzle.clues, hint.known, puzzle.drawing.inks.size)
  claim hint.move.is_true_to(puzzle.drawing.picture)

  prove every line: Line {
    if hint.known.has_line(line) {
      is_way(puzzle.clues.beside(line), hint.known.along(line), puzzle.drawing.picture.along(line))
    }
  }
}

// `after` is `before` with a hint's findings, whichever picture they're true to.
spec fn adds_findings(before: Board, hint: Hint, after: Board) -> Bool {
  same_size(before, after) and every picture: Picture {
    every square: Square {
      if hint.move.is_true_to(picture) and after.has(square) {
        after.at(square)
          == if hint.move.tells(square) { only(picture.at(square)) } else { before.at(square) }
      }
    }
  }
}

// `after` is `before` with the squares that a step settles.
spec fn adds_settled(before: Board, step: Step, after: Board) -> Bool {
  same_size(before, after) and every square: Square {
    if after.has(square) {
      at = step.line.position_of(square)
      after.at(square) == if settles(step, square) { step.squares[at] } else { before.at(square) }
    }
  }
}

proof fn one_more_hint(puzzle: Puzzle, earlier: [Hint], hint: Hint, after: Board) {
  require are_on_time(earlier, puzzle), has_to_wait(puzzle, earlier, hint.steps_done)
  require is_board_after(hint.known, puzzle, hint.steps_done, earlier),
    is_due(earlier.size, hint.known, puzzle)
  require hint.move.is_true_to(puzzle.drawing.picture), adds_findings(hint.known, hint, after)
  claim are_on_time(earlier + [hint], puzzle)
    and has_to_wait(puzzle, earlier + [hint], hint.steps_done + 1)
  claim is_board_after(after, puzzle, hint.steps_done, earlier + [hint])
}

proof fn one_more_step(puzzle: Puzzle, told: [Hint], index: Int, before: Board, after: Board) {
  require index < puzzle.steps.size, is_board_after(before, puzzle, index, told)
  require adds_settled(before, puzzle.steps[index], after)
  claim is_board_after(after, puzzle, index + 1, told)

  (picture, step) = (puzzle.drawing.picture, puzzle.steps[index])
  solver.each_step_is_right(puzzle.clues, puzzle.start, puzzle.steps, picture, index)
  prove every square: Square {
    if after.has(square) and settles(step, square) { after.at(square) == only(picture.at(square)) }
  } by {
    color_set.last_color_settles(after.at(square), picture.at(square))
  }
}

proof fn first_is_on_time(hints: [Hint], puzzle: Puzzle) {
  require are_on_time(hints, puzzle), hints.size > 0
  decreases hints.size
  claim has_to_wait(puzzle, [], hints[0].steps_done)
  claim is_board_after(hints[0].known, puzzle, hints[0].steps_done, [])

  if hints.size > 1 {
    first_is_on_time(hints[..hints.size - 1], puzzle)
  } else {
    prove hints[..hints.size - 1] == []
  }
}

// The rest shows that every puzzle has a hint. It starts with an open square and ends with none,
// and just before the step that settles the last ones, a line across that step has only one left.

spec fn has_open_square(board: Board) -> Bool {
  any square: Square { board.has(square) and not board.at(square).is_settled() }
}

proof fn lone_square_follows(puzzle: Puzzle, board: Board, line: Line, at: Int) {
  spec picture = puzzle.drawing.picture

  require solver.admits(board, picture), board.has_line(line), 0 <= at < board.length_of(line)
  require every other in 0..board.length_of(line) {
    other == at or board.at(line.square(other)).is_down_to(picture.at(line.square(other)))
  }

  claim every color: Color {
    is_possible(puzzle.clues.beside(line), board.along(line), at, color)
      == (color == picture.at(line.square(at)))
  }

  (clue, known, answer) = (puzzle.clues.beside(line), board.along(line), picture.along(line))
  prove is_way(clue, known, answer)
  prove every way: List<Color> {
    if is_way(clue, known, way) { way[at] == answer[at] }
  } by {
    clues.last_square_follows(clue, way, answer, at)
  }
}

// If every square were a starter, the one in the corner wouldn't be needed.
proof fn starts_open(puzzle: Puzzle) {
  claim has_open_square(puzzle.start)

  if has_open_square(puzzle.start) { return }
  (picture, corner) = (puzzle.drawing.picture, Square { row: 0, column: 0 })
  prove not any_color.is_settled()

  prove starters.is_needed(corner, puzzle.starters, picture, puzzle.clues)
  prove every end: Board {
    if starters.is_halt(end, picture, puzzle.clues)
        and starters.shows(end, picture, puzzle.starters, corner) {
      solver.shows_all(end, picture)
    }
  } by {
    lone_square_follows(puzzle, end, :row(0), 0)
    prove solver.is_exhausted(puzzle.clues.beside(:row(0)), end.along(:row(0)))
  }
}

proof fn stays_open(puzzle: Puzzle, before: Board, step: Step, after: Board) {
  require is_progress(before, puzzle.drawing.picture, puzzle.starters),
    adds_settled(before, step, after)
  require has_open_square(before), not has_line_move(puzzle.clues, before)
  claim has_open_square(after)

  if has_open_square(after) { return }
  prove every square: Square {
    if before.has(square) { before.at(square).is_settled() }
  } by {
    if not before.at(square).is_settled() {
      prove step.line.has(square)
      line = step.line.crossing(step.line.position_of(square))
      at = line.position_of(square)
      prove every other in 0..before.length_of(line) {
        other == at or before.at(line.square(other)).is_settled()
      } by {
        prove after.at(line.square(other)).is_settled()
      }

      prove not any_color.is_settled()
      lone_square_follows(puzzle, before, line, at)
      prove is_forced(
        Finding { at, color: puzzle.drawing.picture.at(square) },
        puzzle.clues.beside(line),
        before.along(line),
      )
    }
  }
}

proof fn settled_by_some_step(start: Board, steps: [Step], square: Square) {
  require start.has(square), solver.known_after(start, steps, square).is_settled()
  decreases steps.size
  claim start.at(square).is_settled()
    or any index in 0..steps.size { settles(steps[index], square) }

  if steps.size > 0 and not settles(steps[steps.size - 1], square) {
    settled_by_some_step(start, steps[..steps.size - 1], square)
  }
}

proof fn ends_settled(puzzle: Puzzle, board: Board, told: [Hint]) {
  claim if is_board_after(board, puzzle, puzzle.steps.size, told) { not has_open_square(board) }

  if not is_board_after(board, puzzle, puzzle.steps.size, told) { return }
  prove every square: Square {
    if board.has(square) { board.at(square).is_settled() }
  } by {
    settled_by_some_step(puzzle.start, puzzle.steps, square)
  }
}
