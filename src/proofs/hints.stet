part of hints

proof fn what_follows_is_true(hint: Hint, puzzle: Puzzle) {
  require is_progress(hint.known, puzzle.drawing.picture, puzzle.starters),
    hint.move.follows(puzzle.clues, hint.known, puzzle.drawing.inks.size)
  claim hint.move.is_true_to(puzzle.drawing.picture)

  prove every line: Line {
    if hint.known.has_line(line) {
      is_way(puzzle.clues.beside(line), hint.known.along(line), puzzle.drawing.picture.along(line))
    }
  }
}

// `after` is `before` with a hint's findings, whichever picture they're true to.
spec fn adds_findings(before: Board, hint: Hint, after: Board) -> Bool {
  same_size(before, after) and every picture: Picture {
    every square: Square {
      if hint.move.is_true_to(picture) and after.has(square) {
        after.at(square)
          == if hint.move.tells(square) { only(picture.at(square)) } else { before.at(square) }
      }
    }
  }
}

// `after` is `before` with the squares that a step settles.
spec fn adds_settled(before: Board, step: Step, after: Board) -> Bool {
  same_size(before, after) and every square: Square {
    if after.has(square) {
      at = step.line.position_of(square)
      after.at(square) == if settles(step, square) { step.squares[at] } else { before.at(square) }
    }
  }
}

proof fn one_more_hint(puzzle: Puzzle, earlier: [Hint], hint: Hint, after: Board) {
  require are_on_time(earlier, puzzle), hint.is_on_time(earlier, puzzle)
  require is_board_after(hint.known, puzzle, hint.steps_done, earlier)
  require hint.move.is_true_to(puzzle.drawing.picture), adds_findings(hint.known, hint, after)
  claim are_on_time(earlier + [hint], puzzle)
    and has_to_wait(puzzle, earlier + [hint], hint.steps_done + 1)
  claim is_board_after(after, puzzle, hint.steps_done, earlier + [hint])
}

proof fn one_more_step(puzzle: Puzzle, told: [Hint], index: Int, before: Board, after: Board) {
  require index < puzzle.steps.size, is_board_after(before, puzzle, index, told)
  require adds_settled(before, puzzle.steps[index], after)
  claim is_board_after(after, puzzle, index + 1, told)

  (picture, step) = (puzzle.drawing.picture, puzzle.steps[index])
  solver.each_step_is_right(puzzle.clues, puzzle.start, puzzle.steps, picture, index)
  prove every square: Square {
    if after.has(square) and settles(step, square) { after.at(square) == only(picture.at(square)) }
  } by {
    color_set.last_color_settles(after.at(square), picture.at(square))
  }
}
