// The words in which the rules for starters are claimed. None of this runs.
import ./clues { Clues }
import ./drawing { Picture }
import ./grid { Square, same_size }
import ./solver { Board, admits, is_stuck, is_within, shows_all }

// A board that agrees with the picture, and on which line reasoning can do no more.
pub spec fn is_halt(board: Board, picture: Picture, clues: Clues) -> Bool {
  admits(board, picture) and is_stuck(clues, board, [])
}

// The board knows the picture's color for each of these squares, apart from the one that's left
// out.
pub spec fn shows(board: Board, picture: Picture, squares: [Square], left_out: Square?) -> Bool {
  same_size(board, picture) and every square: Square {
    if board.has(square) and squares.has(square) and square != left_out {
      board.at(square).is_down_to(picture.at(square))
    }
  }
}

// The board is just as far as reasoning gets with these squares revealed.
pub spec fn is_first_halt(board: Board, squares: [Square], picture: Picture, clues: Clues) -> Bool {
  is_halt(board, picture, clues) and shows(board, picture, squares, none) and every end: Board {
    if is_halt(end, picture, clues) and shows(end, picture, squares, none) { is_within(end, board) }
  }
}

// With these squares revealed, reasoning can't come to a halt before it has the whole picture.
pub spec fn are_enough(squares: [Square], picture: Picture, clues: Clues) -> Bool {
  every end: Board {
    if is_halt(end, picture, clues) and shows(end, picture, squares, none) {
      shows_all(end, picture)
    }
  }
}

// With all the other squares revealed, reasoning can come to a halt without settling this one.
// It makes no difference whether the square itself is in the list, or whether they're enough.
pub spec fn is_needed(square: Square, squares: [Square], picture: Picture, clues: Clues) -> Bool {
  any end: Board {
    is_halt(end, picture, clues)
      and shows(end, picture, squares, square)
      and end.has(square)
      and not end.at(square).is_down_to(picture.at(square))
  }
}

// Among squares that are enough, a needed one is just one that the puzzle can't be finished
// without.
pub proof fn needed_to_finish(square: Square, squares: [Square], picture: Picture, clues: Clues) {
  require are_enough(squares, picture, clues)
  claim is_needed(square, squares, picture, clues) == any end: Board {
    is_halt(end, picture, clues)
      and shows(end, picture, squares, square)
      and not shows_all(end, picture)
  }
}

// A square that's needed stays so when fewer of the others are revealed.
pub proof fn needed_among_fewer(
  needed: [Square],
  squares: [Square],
  fewer: [Square],
  picture: Picture,
  clues: Clues,
) {
  require every square in needed {
    every other in fewer { other == square or squares.has(other) }
  }

  claim every square in needed {
    if is_needed(square, squares, picture, clues) { is_needed(square, fewer, picture, clues) }
  }
}

// The starters finish the puzzle, and each is needed. One that the artist didn't ask for would be
// needed even if all of hers were printed.
pub spec fn is_allowed(
  starters: [Square],
  asked: [Square],
  picture: Picture,
  clues: Clues,
) -> Bool {
  are_enough(starters, picture, clues) and every square in starters {
    is_needed(square, starters, picture, clues)
      and (asked.has(square) or is_needed(square, asked + starters, picture, clues))
  }
}

// No allowed puzzle has the asked square at this position, and all the earlier ones that are
// printed.
pub spec fn cannot_join(
  at: Int,
  printed: [Square],
  asked: [Square],
  picture: Picture,
  clues: Clues,
) -> Bool {
  0 <= at < asked.size and every other: List<Square> {
    if is_allowed(other, asked, picture, clues) and other.has(asked[at]) {
      any earlier in asked[..at] { printed.has(earlier) and not other.has(earlier) }
    }
  }
}

// Each of the first `count` asked squares is printed, unless it can't join the earlier ones.
pub spec fn is_in_order(
  count: Int,
  printed: [Square],
  asked: [Square],
  picture: Picture,
  clues: Clues,
) -> Bool {
  count <= asked.size and every at in 0..count {
    printed.has(asked[at]) or cannot_join(at, printed, asked, picture, clues)
  }
}
