part of priority

// The others leave the square open. For one of the program's own, that's so with all of hers too.
spec fn Task.has_place(self, square: Square, squares: [Square]) -> Bool {
  if @asked.has(square) {
    stays_open(square, squares, @picture, @clues)
  } else {
    stays_open(square, @asked + squares, @picture, @clues)
  }
}

// The puzzle is allowed, and has all the revealed squares, and otherwise just candidates.
spec fn Task.is_completion(
  self,
  squares: [Square],
  revealed: [Square],
  candidates: [Square],
) -> Bool {
  is_allowed(squares, @asked, @picture, @clues)
    and (every square in revealed { squares.has(square) })
    and every square in squares { revealed.has(square) or candidates.has(square) }
}

spec fn Task.can_complete(self, revealed: [Square], candidates: [Square]) -> Bool {
  any squares: List<Square> { @is_completion(squares, revealed, candidates) }
}

spec fn Task.lists_printed(self, printed: [Square], best: [Square], count: Int) -> Bool {
  0 <= count <= @asked.size and every square: Square {
    printed.has(square) == (best.has(square) and @asked[..count].has(square))
  }
}

// The board comes from some squares, apart from this one, and shows whether it has a place there.
proof fn place_is_open(task: Task, square: Square, squares: [Square], board: Board) {
  spec base = if task.asked.has(square) { task.stuck } else { task.with_asked }
  spec others = squares.filter(other => other != square)

  require is_next_halt(board, task.picture, task.clues, base, others)

  claim if board.has(square) {
    task.has_place(square, squares) == not board.at(square).is_settled()
  }

  if not board.has(square) { return }
  if task.asked.has(square) {
    starters.stays_open_if_unsettled(task.picture, task.clues, others, board, square, squares)
  } else {
    starters.reached_in_turn(task.picture, task.clues, task.asked, base, others, board)
    starters.stays_open_if_unsettled(
      task.picture,
      task.clues,
      task.asked + others,
      board,
      square,
      task.asked + squares,
    )
  }
}

// A starter of an allowed puzzle has a place among any of its others.
proof fn allowed_has_place(task: Task, squares: [Square], square: Square, fewer: [Square]) {
  require is_allowed(squares, task.asked, task.picture, task.clues), squares.has(square)
  require every each in fewer { squares.has(each) }
  claim task.has_place(square, fewer) and stays_open(square, fewer, task.picture, task.clues)

  (picture, clues, asked) = (task.picture, task.clues, task.asked)
  prove are_enough(asked + squares, picture, clues)
  starters.needed_stays_open(picture, clues, square, squares)
  starters.stays_open_with_fewer(picture, clues, square, asked + squares, asked + fewer)
}

proof fn completion_has_places(task: Task, revealed: [Square], candidates: [Square]) {
  claim if task.can_complete(revealed, candidates) {
    every square in revealed { task.has_place(square, revealed) }
  }

  prove every squares: List<Square> {
    every square in revealed {
      if task.is_completion(squares, revealed, candidates) { task.has_place(square, revealed) }
    }
  } by {
    allowed_has_place(task, squares, square, revealed)
  }
}

proof fn finished_is_allowed(task: Task, squares: [Square], board: Board) {
  require is_next_halt(board, task.picture, task.clues, task.stuck, squares)
  require every square in squares { task.has_place(square, squares) }
  claim if solver.shows_all(board, task.picture) {
    is_allowed(squares, task.asked, task.picture, task.clues)
  }

  (picture, clues, asked) = (task.picture, task.clues, task.asked)
  if not solver.shows_all(board, picture) { return }
  starters.reached_in_turn(picture, clues, [], task.stuck, squares, board)
  prove are_enough(squares, picture, clues)
  prove every square in squares {
    is_needed(square, squares, picture, clues)
      and (asked.has(square) or is_needed(square, asked + squares, picture, clues))
  } by {
    starters.stays_open_with_fewer(picture, clues, square, asked + squares, squares)
    starters.needed_stays_open(picture, clues, square, squares)
  }
}

// The square is already settled, or would settle a spared one.
spec fn Task.is_useless(
  self,
  square: Square,
  revealed: [Square],
  spared: [Square],
  board: Board,
  with_all: Board,
) -> Bool {
  known = if @asked.has(square) { board } else { with_all }
  (known.has(square) and known.at(square).is_settled())
    or search.is_harmful(square, revealed, spared, @picture, @clues)
}

proof fn allowed_isnt_useless(
  task: Task,
  squares: [Square],
  square: Square,
  revealed: [Square],
  spared: [Square],
  board: Board,
  with_all: Board,
) {
  require is_allowed(squares, task.asked, task.picture, task.clues)
  require squares.has(square), not revealed.has(square)
  require every each in spared { revealed.has(each) }
  require every each in revealed { squares.has(each) }
  require is_next_halt(board, task.picture, task.clues, task.stuck, revealed)
  require is_next_halt(with_all, task.picture, task.clues, task.with_asked, revealed)
  claim not task.is_useless(square, revealed, spared, board, with_all)

  allowed_has_place(task, squares, square, revealed)
  prove revealed.filter(other => other != square) == revealed
  place_is_open(task, square, revealed, if task.asked.has(square) { board } else { with_all })
  prove every hers in spared {
    stays_open(hers, revealed + [square], task.picture, task.clues)
  }
}

proof fn only_useless_are_dropped(
  task: Task,
  revealed: [Square],
  spared: [Square],
  candidates: [Square],
  board: Board,
  with_all: Board,
  kept: [Square],
) {
  require every each in spared { revealed.has(each) }
  require is_next_halt(board, task.picture, task.clues, task.stuck, revealed)
  require is_next_halt(with_all, task.picture, task.clues, task.with_asked, revealed)
  require every square in candidates {
    kept.has(square) or task.is_useless(square, revealed, spared, board, with_all)
  }

  claim if task.can_complete(revealed, candidates) { task.can_complete(revealed, kept) }

  prove every squares: List<Square> {
    if task.is_completion(squares, revealed, candidates) {
      task.is_completion(squares, revealed, kept)
    }
  } by {
    prove every square in squares {
      if not revealed.has(square) {
        not task.is_useless(square, revealed, spared, board, with_all)
      }
    } by {
      allowed_isnt_useless(task, squares, square, revealed, spared, board, with_all)
    }
  }
}

proof fn completion_finishes(
  task: Task,
  revealed: [Square],
  board: Board,
  candidates: [Square],
  furthest: Board,
) {
  require is_next_halt(board, task.picture, task.clues, task.stuck, revealed)
  require is_next_halt(furthest, task.picture, task.clues, board, candidates)
  claim if task.can_complete(revealed, candidates) { solver.shows_all(furthest, task.picture) }

  prove every squares: List<Square> {
    if task.is_completion(squares, revealed, candidates) {
      shows(furthest, task.picture, squares, none)
    }
  }
}

proof fn with_or_without(
  task: Task,
  revealed: [Square],
  candidates: [Square],
  next: Square,
  rest: [Square],
) {
  require every square in candidates { square == next or rest.has(square) }
  claim if task.can_complete(revealed, candidates) {
    task.can_complete(revealed + [next], rest) or task.can_complete(revealed, rest)
  }

  prove every squares: List<Square> {
    if task.is_completion(squares, revealed, candidates) {
      task.is_completion(squares, revealed + [next], rest)
        or task.is_completion(squares, revealed, rest)
    }
  }
}

// Another allowed puzzle with all her printed squares so far can't have one that was left out.
proof fn still_in_order(
  task: Task,
  printed: [Square],
  best: [Square],
  done: Int,
  found: List<Square>,
) {
  require task.lists_printed(printed, best, done),
    is_in_order(done, best, task.asked, task.picture, task.clues)
  require is_allowed(found, task.asked, task.picture, task.clues)
  require every square in printed { found.has(square) }
  claim task.lists_printed(printed, found, done)
    and is_in_order(done, found, task.asked, task.picture, task.clues)

  prove every at in 0..done { found.has(task.asked[at]) == best.has(task.asked[at]) }
}

proof fn cannot_be_printed(
  task: Task,
  printed: [Square],
  best: [Square],
  done: Int,
  all: [Square],
) {
  require task.lists_printed(printed, best, done), done < task.asked.size
  require every square: Square { all.has(square) == task.picture.has(square) }
  require not task.can_complete(printed + [task.asked[done]], all)
  claim cannot_join(done, best, task.asked, task.picture, task.clues)

  prove every other: List<Square> {
    if is_allowed(other, task.asked, task.picture, task.clues) {
      (every square in other { all.has(square) })
        and not task.is_completion(other, printed + [task.asked[done]], all)
    }
  } by {
    prove every square in other { all.has(square) } by {
      allowed_has_place(task, other, square, [])
    }
  }
}
