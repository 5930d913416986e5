part of reader

spec fn is_revealed(board: Board, picture: Picture, base: Board, squares: [Square]) -> Bool {
  same_size(board, base) and same_size(board, picture) and every square: Square {
    if board.has(square) {
      board.at(square)
        == if squares.has(square) { only(picture.at(square)) } else { base.at(square) }
    }
  }
}

proof fn only_disturbed_lines_change(
  picture: Picture,
  clues: Clues,
  base: Board,
  squares: [Square],
  board: Board,
  disturbed: [Line],
) {
  require is_halt(base, picture, clues), is_revealed(board, picture, base, squares)
  require every each in squares {
    disturbed.has(:row(each.row)) and disturbed.has(:column(each.column))
  }

  claim is_stuck(clues, board, disturbed) and admits(board, picture)

  prove every line: Line {
    if board.has_line(line) and not disturbed.has(line) { board.along(line) == base.along(line) }
  }
}

// Reasoning that goes on until it's stuck ends at the first halt beyond its start.
pub proof fn reaches_first_halt(
  picture: Picture,
  clues: Clues,
  start: Board,
  steps: [Step],
  board: Board,
) {
  require is_answer(clues, picture), admits(start, picture), is_stuck(clues, board, [])
  require solver.is_reasoning(clues, start, steps), solver.leads_to(start, steps, board)
  claim is_halt(board, picture, clues)
  claim every end: Board {
    if is_halt(end, picture, clues) and is_within(end, start) { is_within(end, board) }
  } by {
    solver.cannot_pass(clues, start, steps, end)
  }

  solver.keeps_every_answer(clues, start, steps, picture)
}

proof fn halts_after_revealing(reader: Reader, squares: [Square], revealed: Board, board: Board) {
  spec picture = reader.picture
  spec clues = reader.clues

  require is_revealed(revealed, picture, reader.board, squares)
  require is_halt(board, picture, clues), is_within(board, revealed)
  require every end: Board {
    if is_halt(end, picture, clues) and is_within(end, revealed) { is_within(end, board) }
  }

  claim is_first_halt(board, reader.shown + squares, picture, clues)

  prove every end: Board {
    if is_halt(end, picture, clues) and shows(end, picture, reader.shown + squares, none) {
      shows(end, picture, reader.shown, none) and is_within(end, revealed)
    }
  }
}

proof fn settled_isnt_needed(reader: Reader, square: Square) {
  spec picture = reader.picture
  spec clues = reader.clues

  require reader.board.has(square)

  claim reader.board.at(square).is_settled()
    == (reader.shown.has(square) or not is_needed(square, reader.shown, picture, clues))

  color_set.last_color_settles(reader.board.at(square), picture.at(square))
  if reader.shown.has(square) { return }
  prove every end: Board {
    if is_halt(end, picture, clues) and shows(end, picture, reader.shown, square) {
      shows(end, picture, reader.shown, none) and is_within(end, reader.board)
    }
  }
}
