part of starters

// A halt that knows all that `base` does, and these squares too.
spec fn is_halt_beyond(
  end: Board,
  picture: Picture,
  clues: Clues,
  base: Board,
  squares: [Square],
) -> Bool {
  is_halt(end, picture, clues) and is_within(end, base) and shows(end, picture, squares, none)
}

// Every such halt knows all that `board` does.
spec fn comes_first(
  board: Board,
  picture: Picture,
  clues: Clues,
  base: Board,
  squares: [Square],
) -> Bool {
  every end: Board {
    if is_halt_beyond(end, picture, clues, base, squares) { is_within(end, board) }
  }
}

pub spec fn is_next_halt(
  board: Board,
  picture: Picture,
  clues: Clues,
  base: Board,
  squares: [Square],
) -> Bool {
  is_halt_beyond(board, picture, clues, base, squares)
    and comes_first(board, picture, clues, base, squares)
}

// `are_enough`, for a reader who already knows `base`.
pub spec fn finish_from(base: Board, squares: [Square], picture: Picture, clues: Clues) -> Bool {
  every end: Board {
    if is_halt_beyond(end, picture, clues, base, squares) { shows_all(end, picture) }
  }
}

spec fn is_dead_end(
  end: Board,
  base: Board,
  square: Square,
  squares: [Square],
  picture: Picture,
  clues: Clues,
) -> Bool {
  is_halt(end, picture, clues)
    and is_within(end, base)
    and shows(end, picture, squares, square)
    and not shows_all(end, picture)
}

// `is_needed`, for a reader who already knows `base`.
spec fn is_needed_from(
  base: Board,
  square: Square,
  squares: [Square],
  picture: Picture,
  clues: Clues,
) -> Bool {
  any end: Board { is_dead_end(end, base, square, squares, picture, clues) }
}

spec fn is_revealed(board: Board, picture: Picture, base: Board, squares: [Square]) -> Bool {
  same_size(board, base) and same_size(board, picture) and every square: Square {
    if board.has(square) {
      board.at(square)
        == if squares.has(square) { only(picture.at(square)) } else { base.at(square) }
    }
  }
}

proof fn only_disturbed_lines_change(
  picture: Picture,
  clues: Clues,
  base: Board,
  squares: [Square],
  board: Board,
  disturbed: [Line],
) {
  require is_halt(base, picture, clues), is_revealed(board, picture, base, squares)
  require every each in squares {
    disturbed.has(:row(each.row)) and disturbed.has(:column(each.column))
  }

  claim is_stuck(clues, board, disturbed) and admits(board, picture)

  prove every line: Line {
    if board.has_line(line) and not disturbed.has(line) { board.along(line) == base.along(line) }
  }
}

// Reasoning that goes on until it's stuck ends at the first halt beyond its start.
pub proof fn reaches_first_halt(
  picture: Picture,
  clues: Clues,
  start: Board,
  steps: [Step],
  board: Board,
) {
  require is_answer(clues, picture), admits(start, picture), is_stuck(clues, board, [])
  require solver.is_reasoning(clues, start, steps), solver.leads_to(start, steps, board)
  claim is_halt(board, picture, clues)
  claim every end: Board {
    if is_halt(end, picture, clues) and is_within(end, start) { is_within(end, board) }
  } by {
    solver.cannot_pass(clues, start, steps, end)
  }

  solver.keeps_every_answer(clues, start, steps, picture)
}

proof fn halts_after_revealing(
  picture: Picture,
  clues: Clues,
  base: Board,
  squares: [Square],
  revealed: Board,
  board: Board,
) {
  require admits(base, picture), is_revealed(revealed, picture, base, squares)
  require is_halt(board, picture, clues), is_within(board, revealed)
  require every end: Board {
    if is_halt(end, picture, clues) and is_within(end, revealed) { is_within(end, board) }
  }

  claim is_next_halt(board, picture, clues, base, squares)

  prove every end: Board {
    if is_halt_beyond(end, picture, clues, base, squares) { is_within(end, revealed) }
  }
}

proof fn reveal_in_turn(
  picture: Picture,
  clues: Clues,
  base: Board,
  earlier: [Square],
  middle: Board,
  later: [Square],
  board: Board,
) {
  require comes_first(middle, picture, clues, base, earlier),
    comes_first(board, picture, clues, middle, later)
  claim comes_first(board, picture, clues, base, earlier + later)
}

proof fn finished_stays_finished(
  picture: Picture,
  clues: Clues,
  base: Board,
  squares: [Square],
  board: Board,
) {
  require comes_first(board, picture, clues, base, squares), shows_all(board, picture)
  claim finish_from(base, squares, picture, clues)
}

pub proof fn finish_with_more(
  picture: Picture,
  clues: Clues,
  base: Board,
  squares: [Square],
  more: [Square],
) {
  require finish_from(base, squares, picture, clues), every square in squares { more.has(square) }
  claim finish_from(base, more, picture, clues)
}

// Revealing some squares and reasoning before the rest comes to the same as revealing all at once.
proof fn finish_in_two_parts(
  picture: Picture,
  clues: Clues,
  base: Board,
  earlier: [Square],
  middle: Board,
  later: [Square],
  all: [Square],
) {
  require is_next_halt(middle, picture, clues, base, earlier)
  require every square: Square {
    all.has(square) == (earlier.has(square) or later.has(square))
  }

  claim finish_from(base, all, picture, clues) == finish_from(middle, later, picture, clues)

  prove every end: Board {
    if is_halt_beyond(end, picture, clues, middle, later) {
      is_halt_beyond(end, picture, clues, base, all)
    }
  }
}

// A square that's needed with some others revealed is still needed when fewer are.
proof fn needed_in_whole(
  picture: Picture,
  clues: Clues,
  base: Board,
  others: [Square],
  middle: Board,
  needed: [Square],
  kept: [Square],
) {
  require is_halt_beyond(middle, picture, clues, base, others)
  require every square in needed { is_needed_from(middle, square, needed, picture, clues) }
  require every square in kept { needed.has(square) or others.has(square) }
  claim every square in needed { is_needed_from(base, square, kept, picture, clues) }

  prove every square in needed {
    every end: Board {
      if is_dead_end(end, middle, square, needed, picture, clues) {
        is_dead_end(end, base, square, kept, picture, clues)
      }
    }
  }
}

pub proof fn reached_in_turn(
  picture: Picture,
  clues: Clues,
  earlier: [Square],
  middle: Board,
  later: [Square],
  board: Board,
) {
  require is_first_halt(middle, earlier, picture, clues)
  require is_next_halt(board, picture, clues, middle, later)
  claim is_first_halt(board, earlier + later, picture, clues)
}

// `shown` is the squares apart from this one.
pub proof fn stays_open_if_unsettled(
  picture: Picture,
  clues: Clues,
  shown: [Square],
  board: Board,
  square: Square,
  squares: [Square],
) {
  require is_first_halt(board, shown, picture, clues), board.has(square)
  require every each: Square { shown.has(each) == (squares.has(each) and each != square) }
  claim stays_open(square, squares, picture, clues) == not board.at(square).is_settled()

  color_set.last_color_settles(board.at(square), picture.at(square))
  prove every end: Board {
    if is_halt(end, picture, clues) and shows(end, picture, squares, square) {
      shows(end, picture, shown, none) and is_within(end, board)
    }
  }
}

// Among squares that finish the puzzle, a needed one is one that the others leave open.
pub proof fn needed_stays_open(picture: Picture, clues: Clues, square: Square, squares: [Square]) {
  require are_enough(squares, picture, clues)
  claim is_needed(square, squares, picture, clues) == stays_open(square, squares, picture, clues)
}

pub proof fn stays_open_with_fewer(
  picture: Picture,
  clues: Clues,
  square: Square,
  squares: [Square],
  fewer: [Square],
) {
  require every each in fewer { squares.has(each) }
  claim if stays_open(square, squares, picture, clues) { stays_open(square, fewer, picture, clues) }
}

// For a reader who knows `base`, revealing the square settles the other one.
pub spec fn gives_away(
  base: Board,
  square: Square,
  other: Square,
  picture: Picture,
  clues: Clues,
) -> Bool {
  every end: Board {
    if is_halt_beyond(end, picture, clues, base, [square]) and end.has(other) {
      end.at(other).is_down_to(picture.at(other))
    }
  }
}

pub proof fn settled_isnt_open(
  picture: Picture,
  clues: Clues,
  stuck: Board,
  revealed: [Square],
  hers: Square,
  others: Board,
  square: Square,
) {
  require is_first_halt(stuck, [], picture, clues), gives_away(others, square, hers, picture, clues)
  require is_next_halt(others, picture, clues, stuck, revealed.filter(each => each != hers))
  claim square == hers or not stays_open(hers, revealed + [square], picture, clues)

  prove every end: Board {
    if square != hers
        and is_halt(end, picture, clues)
        and shows(end, picture, revealed + [square], hers) {
      is_halt_beyond(end, picture, clues, stuck, revealed.filter(each => each != hers))
        and is_halt_beyond(end, picture, clues, others, [square])
    }
  }
}
