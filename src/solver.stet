// Solves a puzzle one line at a time, as a person would. It sees the clues, and never the drawing.
import ./clues { Clues, shortest_span }
import ./color_set { ColorSet }
import ./grid { Grid, Line }
import ./line_logic { narrow }

// What a reader knows about each square.
pub type Board = Grid<ColorSet>

// A look at one line that taught the reader something. `squares` is what's known of it afterward.
pub data Step { round: Int, line: Line, squares: List<ColorSet> }

pub fn is_finished(board: Board) -> Bool { board.count(square => not square.is_settled()) == 0 }

pub fn count_settled(board: Board) -> Int { board.count(square => square.is_settled()) }

// Reasons about lines until none of them gives anything more, and returns the steps that it took.
// Round 1 looks at `first_lines`, and each later round at the lines that the one before disturbed.
pub fn deduce(clues: Clues, edit board: Board, first_lines: [Line]) -> List<Step> {
  var steps = List<Step>(), pending = copy first_lines
  var round = 0, left_in_round = 0
  while not pending.is_empty() {
    if left_in_round == 0 { (round, left_in_round) = (round + 1, pending.size) }
    left_in_round -= 1

    line = pending.remove(0)
    known = board.along(line)
    squares = narrow(clues.beside(line), known)
    if squares == known { continue }

    for at, square in squares {
      if square != known[at] { pending.push_unique(line.crossing(at)) }
    }

    board.put_along(line, squares)
    steps.push(Step { round, line, squares })
  }

  steps
}

// Gets as far as line reasoning can, starting with the lines that have the least room to spare.
pub fn solve(clues: Clues, edit board: Board) -> List<Step> {
  lines = board.lines().sorted_by(line => board.length_of(line) - shortest_span(clues.beside(line)))
  deduce(clues, edit board, lines)
}
