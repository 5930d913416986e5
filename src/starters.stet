// Chooses the squares that are printed in a puzzle, so that line reasoning never gets stuck.
import parallel
import ./clues { Clues }
import ./color_set { any_color, only }
import ./colors { blank }
import ./drawing { Picture }
import ./grid { Grid, Line, Square }
import ./solver { Board, is_finished }

// How many squares are tried each time that the solver is stuck. More may give fewer starters.
const squares_to_try = 32

// The board as it's printed.
pub fn starting_board(picture: Picture, starters: [Square]) -> Board {
  Grid.filled_by(picture.width, picture.height, square => {
    if starters.has(square) { only(picture.at(square)) } else { any_color }
  })
}

// Shows some squares to a reader who's stuck, and returns how far they get then.
fn after_revealing(picture: Picture, clues: Clues, stuck: Board, squares: [Square]) -> Board {
  var board = copy stuck, disturbed = List<Line>()
  for square in squares {
    board.put(square, only(picture.at(square)))
    disturbed.push_unique(:row(square.row))
    disturbed.push_unique(:column(square.column))
  }

  _ = solver.deduce(clues, edit board, disturbed)
  board
}

// Tries open squares from all over the board, and returns the one that settles the most. In a tie,
// a filled square wins, since it looks better on the page.
fn most_helpful(picture: Picture, clues: Clues, stuck: Board) -> Square {
  open = stuck.squares().filter(square => not stuck.at(square).is_settled())
  count = min(open.size, squares_to_try)
  tried = List.filled_by(count, at => open[at * open.size / count])
  scores = parallel.map(tried, square => {
    board = after_revealing(picture, clues, stuck, [square])
    (solver.count_settled(board), picture.at(square) != blank)
  })

  tried[scores.find_max_by(score => score) else panic("a stuck board has an open square")]
}

// Reveals one square after another, until the puzzle is finished.
fn propose(picture: Picture, clues: Clues, stuck: Board) -> List<Square> {
  var board = copy stuck, revealed = List<Square>()
  while not is_finished(board) {
    square = most_helpful(picture, clues, board)
    board = after_revealing(picture, clues, board, [square])
    revealed.push(square)
  }

  revealed
}

// Given squares that together finish the board, drops all those that it can do without.
//
// Solving from the start without each square in turn would take minutes on a large, sparse drawing.
// So this sifts each half with the other half revealed, as Junker's QuickXplain does.
fn keep_needed(picture: Picture, clues: Clues, stuck: Board, squares: [Square]) -> List<Square> {
  if is_finished(stuck) { return [] }
  if squares.size <= 1 { return copy squares }

  first = squares[..squares.size / 2]
  second = squares[squares.size / 2..]
  from_first = keep_needed(picture, clues, after_revealing(picture, clues, stuck, second), first)
  from_second =
    keep_needed(picture, clues, after_revealing(picture, clues, stuck, from_first), second)
  from_first + from_second
}

pub fn choose(picture: Picture, clues: Clues) -> List<Square> {
  var stuck = starting_board(picture, [])
  _ = solver.solve(clues, edit stuck)
  keep_needed(picture, clues, stuck, propose(picture, clues, stuck))
}
