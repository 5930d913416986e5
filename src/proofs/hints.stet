part of hints

proof fn what_follows_is_true(hint: Hint, puzzle: Puzzle) {
  require is_progress(hint.known, puzzle.drawing.picture, puzzle.starters),
    hint.follows(puzzle.clues)
  claim hint.is_true_to(puzzle.drawing.picture)

  (clue, known) = (puzzle.clues.beside(hint.line), hint.known.along(hint.line))
  way = puzzle.drawing.picture.along(hint.line)
  prove is_way(clue, known, way)
}

// `after` is `before` with the first few of a hint's findings, whichever picture they're true to.
spec fn adds_findings(before: Board, hint: Hint, count: Int, after: Board) -> Bool {
  same_size(before, after) and count <= hint.findings.size and every picture: Picture {
    every square: Square {
      if hint.is_true_to(picture) and after.has(square) {
        is_told = any each in 0..count { hint.line.square(hint.findings[each].at) == square }
        after.at(square) == if is_told { only(picture.at(square)) } else { before.at(square) }
      }
    }
  }
}

// `after` is `before` with what a step settles in the first few squares of its line.
spec fn adds_settled(before: Board, step: Step, count: Int, after: Board) -> Bool {
  same_size(before, after) and every square: Square {
    if after.has(square) {
      at = step.line.position_of(square)
      after.at(square)
        == if at < count and settles(step, square) { step.squares[at] } else { before.at(square) }
    }
  }
}

proof fn one_more_hint(puzzle: Puzzle, earlier: [Hint], hint: Hint, after: Board) {
  require are_on_time(earlier, puzzle), has_to_wait(puzzle, earlier, hint.steps_done)
  require is_board_after(hint.known, puzzle, hint.steps_done, earlier),
    is_due(earlier.size, hint.known, puzzle)
  require hint.is_true_to(puzzle.drawing.picture),
    adds_findings(hint.known, hint, hint.findings.size, after)
  claim are_on_time(earlier + [hint], puzzle)
    and has_to_wait(puzzle, earlier + [hint], hint.steps_done + 1)
  claim is_board_after(after, puzzle, hint.steps_done, earlier + [hint])
}

proof fn waits_one_more_step(puzzle: Puzzle, told: [Hint], index: Int, board: Board) {
  require has_to_wait(puzzle, told, index), is_board_after(board, puzzle, index, told)
  require not (is_due(told.size, board, puzzle) and has_move(puzzle.clues, board))
  claim has_to_wait(puzzle, told, index + 1)

  prove is_too_soon(puzzle, index, told)
}

proof fn one_more_step(puzzle: Puzzle, told: [Hint], index: Int, before: Board, after: Board) {
  require index < puzzle.steps.size, is_board_after(before, puzzle, index, told)
  require adds_settled(before, puzzle.steps[index], puzzle.steps[index].squares.size, after)
  claim is_board_after(after, puzzle, index + 1, told)

  (picture, step) = (puzzle.drawing.picture, puzzle.steps[index])
  solver.each_step_is_right(puzzle.clues, puzzle.start, puzzle.steps, picture, index)
  prove every square: Square {
    if after.has(square) and settles(step, square) { after.at(square) == only(picture.at(square)) }
  } by {
    color_set.last_color_settles(after.at(square), picture.at(square))
  }
}

proof fn first_is_on_time(hints: [Hint], puzzle: Puzzle) {
  require are_on_time(hints, puzzle), hints.size > 0
  decreases hints.size
  claim has_to_wait(puzzle, [], hints[0].steps_done)
  claim is_board_after(hints[0].known, puzzle, hints[0].steps_done, [])

  if hints.size > 1 {
    first_is_on_time(hints[..hints.size - 1], puzzle)
  } else {
    prove hints[..hints.size - 1] == []
  }
}
