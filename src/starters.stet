// Chooses the squares that are printed in a puzzle, so that line reasoning never gets stuck.
part proofs/starters

import parallel
import ./clues { Clues, is_answer }
import ./color_set { any_color, only }
import ./colors { Color, blank }
import ./drawing { Picture }
import ./grid { Grid, Line, Square, same_size }
import ./priority
import ./solver { Board, Step, admits, is_finished, is_stuck, is_within, shows_all }
import ./sparing
import ./starter_rules {
  are_enough, is_allowed, is_first_halt, is_halt, is_in_order, is_needed, shows, stays_open,
}

// How many squares are tried each time that the solver is stuck. More may give fewer starters.
const squares_to_try = 32

// The starters have their colors from the picture, and nothing is known about any other square.
pub spec fn is_start(board: Board, picture: Picture, starters: [Square]) -> Bool {
  same_size(board, picture) and every square: Square {
    if board.has(square) {
      board.at(square) == if starters.has(square) { only(picture.at(square)) } else { any_color }
    }
  }
}

// The board as it's printed.
pub fn starting_board(picture: Picture, starters: [Square]) -> Board {
  claim never panics
  claim is_start(result, picture, starters) and admits(result, picture)

  Grid.filled_by(picture.width, picture.height, square => {
    if starters.has(square) { only(picture.at(square)) } else { any_color }
  })
}

// Shows some squares to a reader who's stuck, and returns how far they get then.
pub fn after_revealing(picture: Picture, clues: Clues, stuck: Board, squares: [Square]) -> Board {
  proved require is_answer(clues, picture) and is_halt(stuck, picture, clues)
  claim is_next_halt(result, picture, clues, stuck, squares)

  var board = copy stuck, disturbed = List<Line>()
  for square in squares {
    board.put(square, only(picture.at(square)))
    disturbed.push_unique(:row(square.row))
    disturbed.push_unique(:column(square.column))
  }

  spec revealed = board
  proof only_disturbed_lines_change(picture, clues, stuck, squares, board, disturbed)
  _steps = solver.deduce(clues, edit board, disturbed)
  proof reaches_first_halt(picture, clues, revealed, _steps, board)
  proof halts_after_revealing(picture, clues, stuck, squares, revealed, board)
  board
}

// A square is the better starter if it settles more. In a tie, a filled square wins, since it looks
// better on the page.
pub fn helpfulness(picture: Picture, clues: Clues, stuck: Board, square: Square) -> (Int, Bool) {
  proved require is_answer(clues, picture) and is_halt(stuck, picture, clues)

  board = after_revealing(picture, clues, stuck, [square])
  (solver.count_settled(board), picture.at(square) != blank)
}

// Tries open squares from all over the board, and returns the best of them.
fn most_helpful(picture: Picture, clues: Clues, stuck: Board) -> Square {
  proved require is_answer(clues, picture) and is_halt(stuck, picture, clues)

  open = stuck.squares().filter(square => not stuck.at(square).is_settled())
  count = min(open.size, squares_to_try)
  tried = List.filled_by(count, at => open[at * open.size / count])
  scores = parallel.map(tried, square => helpfulness(picture, clues, stuck, square))
  tried[scores.find_max_by(score => score) else panic("a stuck board has an open square")]
}

// Reveals one square after another, until the puzzle is finished.
fn propose(picture: Picture, clues: Clues, stuck: Board) -> List<Square> {
  proved require is_answer(clues, picture) and is_halt(stuck, picture, clues)
  claim finish_from(stuck, result, picture, clues)

  var board = copy stuck, revealed = List<Square>()
  while not is_finished(board) {
    // The board is as far as reasoning gets with the squares that have been revealed.
    invariant is_halt(board, picture, clues) and comes_first(board, picture, clues, stuck, revealed)

    spec before = board
    square = most_helpful(picture, clues, board)
    board = after_revealing(picture, clues, board, [square])
    proof reveal_in_turn(picture, clues, stuck, revealed, before, [square], board)
    revealed.push(square)
  }

  proof finished_stays_finished(picture, clues, stuck, revealed, board)
  revealed
}

// Given squares that together finish the board, drops all those that it can do without. Where
// there's a choice, it keeps the later ones.
//
// Solving from the start without each square in turn would take minutes on a large, sparse drawing.
// So this sifts each half with the other half revealed, as Junker's QuickXplain does.
fn keep_needed(picture: Picture, clues: Clues, stuck: Board, squares: [Square]) -> List<Square> {
  proved require is_answer(clues, picture) and is_halt(stuck, picture, clues)
  proved require finish_from(stuck, squares, picture, clues)
  claim every square in result { squares.has(square) }
  claim finish_from(stuck, result, picture, clues)
  claim every square in result { is_needed_from(stuck, square, result, picture, clues) }

  if is_finished(stuck) { return [] }

  if squares.size <= 1 { return copy squares }

  first = squares[..squares.size / 2]
  second = squares[squares.size / 2..]
  with_second = after_revealing(picture, clues, stuck, second)
  proof finish_in_two_parts(picture, clues, stuck, second, with_second, first, squares)
  from_first = keep_needed(picture, clues, with_second, first)

  with_first = after_revealing(picture, clues, stuck, from_first)
  proof finish_in_two_parts(
    picture,
    clues,
    stuck,
    second,
    with_second,
    from_first,
    from_first + second,
  )
  proof finish_in_two_parts(
    picture,
    clues,
    stuck,
    from_first,
    with_first,
    second,
    from_first + second,
  )
  from_second = keep_needed(picture, clues, with_first, second)

  spec kept = from_first + from_second
  proof finish_in_two_parts(picture, clues, stuck, from_first, with_first, from_second, kept)
  proof needed_in_whole(picture, clues, stuck, second, with_second, from_first, kept)
  proof needed_in_whole(picture, clues, stuck, from_first, with_first, from_second, kept)
  from_first + from_second
}

// Starts from the squares that the artist asked for, and adds more if they aren't enough. Then it
// drops the needless ones: first those that it added, and only then hers, from the last back. If
// any of hers went, it looks for a puzzle that does better by her order.
pub fn choose(picture: Picture, clues: Clues, asked: [Square]) -> List<Square> {
  proved require is_answer(clues, picture)
  claim are_enough(result, picture, clues)
  claim every square in result { is_needed(square, result, picture, clues) }
  claim every square in result {
    asked.has(square) or is_needed(square, asked + result, picture, clues)
  }

  claim if priority.Task.print_in_order never failed {
    is_in_order(asked.size, result, asked, picture, clues)
  }

  var stuck = starting_board(picture, [])
  spec start = stuck
  _steps = solver.solve(clues, edit stuck)
  proof reaches_first_halt(picture, clues, start, _steps, stuck)
  prove every end: Board {
    if is_halt(end, picture, clues) { is_within(end, start) }
  }

  with_asked = after_revealing(picture, clues, stuck, asked)
  var added = keep_needed(picture, clues, with_asked, propose(picture, clues, with_asked))
  proof finish_in_two_parts(picture, clues, stuck, asked, with_asked, added, asked + added)
  if asked.is_empty() { return added }

  proposed = sparing.spare_asked(picture, clues, stuck, asked, added)
  proof finish_in_two_parts(picture, clues, stuck, asked, with_asked, proposed, asked + proposed)
  if proposed != added { added = keep_needed(picture, clues, with_asked, proposed) }

  with_added = after_revealing(picture, clues, stuck, added)
  last_first = asked.reversed()
  proof finish_in_two_parts(picture, clues, stuck, asked, with_asked, added, asked + added)
  proof finish_in_two_parts(picture, clues, stuck, added, with_added, last_first, asked + added)
  hers = keep_needed(picture, clues, with_added, last_first)

  spec kept = hers + added
  proof finish_in_two_parts(picture, clues, stuck, added, with_added, hers, kept)
  proof needed_in_whole(picture, clues, stuck, added, with_added, hers, kept)
  proof needed_in_whole(picture, clues, stuck, asked, with_asked, added, kept)
  proof needed_in_whole(picture, clues, stuck, asked, with_asked, added, asked + kept)
  prove is_allowed(kept, asked, picture, clues)
  priority.honor_order(picture, clues, stuck, asked, hers + added)
}
