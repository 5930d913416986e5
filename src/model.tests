// A slow and obvious reader, written from the rules of the puzzle. It shares no code with the
// solver.

// A clue is a list of (color, length), and 0 is blank.
pub fn runs(squares: [Int]) -> List<(Int, Int)> {
  stretches = squares.chunks_by(color => color).filter(stretch => stretch[0] != 0)
  stretches.map(stretch => (stretch[0], Int(stretch.size)))
}

// Tries every way to fill in a line, and returns the colors that each square has in those that fit.
pub fn narrow(clue: [(Int, Int)], known: [List<Int>]) -> List<List<Int>> {
  var ways: List<List<Int>> = [[]]
  for colors in known {
    ways = ways.flat_map(way => colors.map(color => way + [color]))
  }

  ways.retain(way => runs(way) == clue)
  List.filled_by(known.size, at => known[at].filter(color => ways.any(way => way[at] == color)))
}

// Rows of squares, each with the colors that it may still be.
pub type Board = List<List<List<Int>>>

fn transposed<T: Copy>(rows: [List<T>]) -> List<List<T>> {
  List.filled_by(rows[0].size, column => rows.map(row => row[column]))
}

pub fn narrow_columns(answer: [List<Int>], board: Board) -> Board {
  transposed(narrow_rows(transposed(answer), transposed(board)))
}

pub fn narrow_rows(answer: [List<Int>], board: Board) -> Board {
  List.filled_by(answer.size, row => narrow(runs(answer[row]), board[row]))
}

// Goes over all the rows and then all the columns, until nothing changes. A starter is (row,
// column).
pub fn solve(answer: [List<Int>], starters: [(Int, Int)]) -> Board {
  colors = Set.of([0] + answer.flat_map(row => row)).keys().sorted()
  var board = List.filled_by(answer.size, row => List.filled(answer[row].size, colors))
  for (row, column) in starters { board[row][column] = [answer[row][column]] }
  loop {
    next = narrow_columns(answer, narrow_rows(answer, board))
    if next == board { return board }
    board = next
  }
}

pub fn is_finished(board: Board) -> Bool { board.all(row => row.all(colors => colors.size == 1)) }

// Whether the puzzle can be finished from all of these squares but one.
pub fn can_do_without(answer: [List<Int>], squares: [(Int, Int)], left_out: (Int, Int)) -> Bool {
  is_finished(solve(answer, squares.filter(square => square != left_out)))
}

// Lists every set of starters that finishes the puzzle and has no needless one.
pub fn fair_sets(answer: [List<Int>], starters: [(Int, Int)] = []) -> List<List<(Int, Int)>> {
  board = solve(answer, starters)
  if is_finished(board) {
    is_fair = not starters.any(starter => can_do_without(answer, starters, starter))
    return if is_fair { [copy starters] } else { [] }
  }

  var sets = List<List<(Int, Int)>>()
  for row, squares in board {
    for column, colors in squares {
      if colors.size > 1 and starters.all(earlier => earlier < (row, column)) {
        sets += fair_sets(answer, starters + [(row, column)])
      }
    }
  }

  sets
}
