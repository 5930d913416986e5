// Looks for starters to add that leave the artist's needed. The most helpful square often settles
// one of hers too, which would then have to be left out.
import parallel
import ./clues { Clues, is_answer }
import ./color_set
import ./drawing { Picture }
import ./grid { Square }
import ./solver { Board, is_finished }
import ./starters {
  after_revealing, finish_from, helpfulness, is_halt, is_next_halt, is_first_halt, stays_open,
}

// The search could take exponential time. So it reveals at most this many squares, divided by the
// puzzle's area. It doesn't go by the clock, so that a command always gives the same book.
const patience = 20_000_000

pub fn patience_for(picture: Picture) -> Int { patience / (picture.width * picture.height) }

pub data OutOfPatience {}

pub fn spend(edit reveals_left: Int, count: Int) {
  if count > reveals_left { fail OutOfPatience {} }
  reveals_left -= count
}

// Returns how far a reader gets with all of these squares but one.
fn board_without(
  picture: Picture,
  clues: Clues,
  stuck: Board,
  squares: [Square],
  left_out: Square,
  edit reveals_left: Int,
) -> Board {
  proved require is_answer(clues, picture) and is_halt(stuck, picture, clues)
  claim if succeeds {
    is_next_halt(result, picture, clues, stuck, squares.filter(square => square != left_out))
  }

  spend(edit reveals_left, squares.size)
  after_revealing(picture, clues, stuck, squares.filter(square => square != left_out))
}

fn would_settle(
  picture: Picture,
  clues: Clues,
  board: Board,
  square: Square,
  hers: Square,
) -> Bool {
  proved require is_answer(clues, picture) and is_halt(board, picture, clues)
  claim if result { starters.gives_away(board, square, hers, picture, clues) }

  left = after_revealing(picture, clues, board, [square]).at(hers)
  proof color_set.last_color_settles(left, picture.at(hers))
  left.is_settled()
}

// The square is one of the spared ones, or would settle one of them.
pub spec fn is_harmful(
  square: Square,
  revealed: [Square],
  spared: [Square],
  picture: Picture,
  clues: Clues,
) -> Bool {
  any hers in spared {
    hers == square or not stays_open(hers, revealed + [square], picture, clues)
  }
}

// Returns the candidates that could join `revealed` without settling any of the spared squares.
pub fn harmless_among(
  picture: Picture,
  clues: Clues,
  stuck: Board,
  revealed: [Square],
  spared: [Square],
  candidates: [Square],
  edit reveals_left: Int,
) -> List<Square> {
  proved require is_answer(clues, picture) and is_halt(stuck, picture, clues)
  claim if succeeds and is_first_halt(stuck, [], picture, clues) {
    every square in candidates {
      result.has(square) or is_harmful(square, revealed, spared, picture, clues)
    }
  }

  var harmless = copy candidates
  for hers in spared {
    invariant if is_first_halt(stuck, [], picture, clues) {
      every square in candidates {
        harmless.has(square) or is_harmful(square, revealed, spared, picture, clues)
      }
    }

    others = board_without(picture, clues, stuck, revealed, hers, edit reveals_left)
    spend(edit reveals_left, harmless.size)
    spec before = harmless
    harmless = parallel
      .map(harmless, square => (square, would_settle(picture, clues, others, square, hers)))
      .filter_map(((square, settles_hers)) => if settles_hers { none } else { square })
    prove every square in before {
      harmless.has(square) or starters.gives_away(others, square, hers, picture, clues)
    }

    prove every square in before {
      if is_first_halt(stuck, [], picture, clues) and not harmless.has(square) {
        is_harmful(square, revealed, spared, picture, clues)
      }
    } by {
      starters.settled_isnt_open(picture, clues, stuck, revealed, hers, others, square)
    }
  }

  harmless
}

// Puts the most helpful square last.
pub fn by_helpfulness(
  picture: Picture,
  clues: Clues,
  board: Board,
  squares: [Square],
  edit reveals_left: Int,
) -> List<Square> {
  proved require is_answer(clues, picture) and is_halt(board, picture, clues)
  claim if succeeds {
    every square in squares { result.has(square) }
  }

  spend(edit reveals_left, squares.size)
  scored = parallel.map(squares, square => (square, helpfulness(picture, clues, board, square)))
  scored.sorted_by(((_, score)) => score).map(((square, _)) => square)
}

// Adds some of the candidates to `revealed`, so that the puzzle is finished and yet none of the
// spared squares follows from the rest. Returns none if that can't be done.
fn complete(
  picture: Picture,
  clues: Clues,
  stuck: Board,
  revealed: [Square],
  spared: [Square],
  candidates: [Square],
  edit reveals_left: Int,
) -> List<Square>? {
  proved require is_answer(clues, picture) and is_halt(stuck, picture, clues)
  claim if succeeds and result is some(squares) { finish_from(stuck, squares, picture, clues) }

  board = after_revealing(picture, clues, stuck, revealed)
  if is_finished(board) { return copy revealed }

  open = candidates.filter(square => not board.at(square).is_settled())
  harmless = harmless_among(picture, clues, stuck, revealed, spared, open, edit reveals_left)
  var untried = by_helpfulness(picture, clues, board, harmless, edit reveals_left)

  // It's hopeless once all the untried squares together wouldn't finish the puzzle.
  while is_finished(after_revealing(picture, clues, board, untried)) {
    spend(edit reveals_left, untried.size)
    best = untried.pop() else panic("an unfinished board needs another square")
    found = complete(picture, clues, stuck, revealed + [best], spared, untried, edit reveals_left)
    if found is not none { return found }
  }

  none
}

// Given squares that finish the puzzle along with the asked ones, looks for others that do so and
// leave the asked ones needed. If it can't spare them all, it spares those that were given first.
pub fn improve(
  picture: Picture,
  clues: Clues,
  stuck: Board,
  asked: [Square],
  proposed: [Square],
) -> List<Square> {
  proved require is_answer(clues, picture) and is_halt(stuck, picture, clues)
  proved require finish_from(stuck, asked + proposed, picture, clues)
  claim finish_from(stuck, asked + result, picture, clues)

  var best = copy proposed, reveals_left = patience_for(picture)
  {
    // No choice can save a square that follows from her others.
    var useful = copy asked
    for hers in reverse asked {
      others = board_without(picture, clues, stuck, useful, hers, edit reveals_left)
      if others.at(hers).is_settled() { useful.retain(square => square != hers) }
    }

    var spared = List<Square>()
    for hers in useful {
      // Whenever the search stops, it has squares that finish the puzzle.
      invariant finish_from(stuck, asked + best, picture, clues)

      revealed = copy useful + copy best
      others = board_without(picture, clues, stuck, revealed, hers, edit reveals_left)
      if others.at(hers).is_settled() {
        (wanted, all) = (copy spared + [hers], picture.squares())
        best = complete(picture, clues, stuck, useful, wanted, all, edit reveals_left) else continue
        proof starters.finish_with_more(picture, clues, stuck, best, asked + best)
      }

      spared.push(hers)
    }
  } catch OutOfPatience(_) {}  // The best so far will do.

  best
}
