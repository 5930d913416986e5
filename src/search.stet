// What the two searches for the artist's starters share: their budget, and which squares to try.
import parallel
import ./clues { Clues, is_answer }
import ./color_set
import ./drawing { Picture }
import ./grid { Square }
import ./solver { Board }
import ./starter_rules { is_first_halt, is_halt, stays_open }
import ./starters { after_revealing, helpfulness, is_next_halt }

// A search could take exponential time. So each reveals at most this many squares, divided by the
// puzzle's area. It doesn't go by the clock, so that a command always gives the same book.
const patience = 20_000_000

// Where a search gives up decides its puzzle, so a change to what's spent changes some books.
pub type Budget { reveals_left: Int }

pub data OutOfPatience {}

pub fn Budget.of(picture: Picture) -> Budget {
  Budget { reveals_left: patience / (picture.width * picture.height) }
}

pub fn Budget.spend(edit self, reveals: Int) {
  if reveals > @reveals_left { fail OutOfPatience {} }
  @reveals_left -= reveals
}

// Returns how far a reader gets with all of these squares but one.
pub fn board_without(
  picture: Picture,
  clues: Clues,
  stuck: Board,
  squares: [Square],
  left_out: Square,
  edit budget: Budget,
) -> Board {
  proved require is_answer(clues, picture) and is_halt(stuck, picture, clues)
  claim if succeeds {
    is_next_halt(result, picture, clues, stuck, squares.filter(square => square != left_out))
  }

  budget.spend(squares.size)
  after_revealing(picture, clues, stuck, squares.filter(square => square != left_out))
}

fn would_settle(
  picture: Picture,
  clues: Clues,
  board: Board,
  square: Square,
  hers: Square,
) -> Bool {
  proved require is_answer(clues, picture) and is_halt(board, picture, clues)
  claim if result { starters.gives_away(board, square, hers, picture, clues) }

  left = after_revealing(picture, clues, board, [square]).at(hers)
  proof color_set.last_color_settles(left, picture.at(hers))
  left.is_settled()
}

// The square is one of the spared ones, or would settle one of them.
pub spec fn is_harmful(
  square: Square,
  revealed: [Square],
  spared: [Square],
  picture: Picture,
  clues: Clues,
) -> Bool {
  any hers in spared {
    hers == square or not stays_open(hers, revealed + [square], picture, clues)
  }
}

// Returns the candidates that could join `revealed` without settling any of the spared squares.
pub fn harmless_among(
  picture: Picture,
  clues: Clues,
  stuck: Board,
  revealed: [Square],
  spared: [Square],
  candidates: [Square],
  edit budget: Budget,
) -> List<Square> {
  proved require is_answer(clues, picture) and is_halt(stuck, picture, clues)
  claim if succeeds and is_first_halt(stuck, [], picture, clues) {
    every square in candidates {
      result.has(square) or is_harmful(square, revealed, spared, picture, clues)
    }
  }

  var harmless = copy candidates
  for hers in spared {
    invariant if is_first_halt(stuck, [], picture, clues) {
      every square in candidates {
        harmless.has(square) or is_harmful(square, revealed, spared, picture, clues)
      }
    }

    others = board_without(picture, clues, stuck, revealed, hers, edit budget)
    budget.spend(harmless.size)
    spec before = harmless
    harmless = parallel
      .map(harmless, square => (square, would_settle(picture, clues, others, square, hers)))
      .filter_map(((square, settles_hers)) => if settles_hers { none } else { square })
    prove every square in before {
      harmless.has(square) or starters.gives_away(others, square, hers, picture, clues)
    }

    prove every square in before {
      if is_first_halt(stuck, [], picture, clues) and not harmless.has(square) {
        is_harmful(square, revealed, spared, picture, clues)
      }
    } by {
      starters.settled_isnt_open(picture, clues, stuck, revealed, hers, others, square)
    }
  }

  harmless
}

// Puts the most helpful square last.
pub fn by_helpfulness(
  picture: Picture,
  clues: Clues,
  board: Board,
  squares: [Square],
  edit budget: Budget,
) -> List<Square> {
  proved require is_answer(clues, picture) and is_halt(board, picture, clues)
  claim if succeeds {
    every square in squares { result.has(square) }
  }

  budget.spend(squares.size)
  scored = parallel.map(squares, square => (square, helpfulness(picture, clues, board, square)))
  scored.sorted_by(((_, score)) => score).map(((square, _)) => square)
}
