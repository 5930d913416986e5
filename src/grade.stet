// Measures how hard a puzzle is, by the work that it took to solve.
import ./clues { Clues }
import ./grid { Line }
import ./puzzle { Puzzle }
import ./solver { Board, Step, leads_to, line_after }

pub type Grade = easy | medium | hard | expert

pub table grade_for(effort: Size) -> Grade {
  0..=99    => :easy
  100..=399 => :medium
  400..=999 => :hard
  else      => :expert
}

// A line's runs count until all its squares are settled, so the 0 of a blank line counts nothing.
spec fn numbers_to_read(puzzle: Puzzle, steps: [Step], line: Line) -> Int {
  if not puzzle.start.has_line(line) { return 0 }
  is_finished = every square in line_after(puzzle.start, steps, line) { square.is_settled() }
  if is_finished { 0 } else { puzzle.clues.beside(line).size }
}

spec fn numbers_after(puzzle: Puzzle, steps: [Step]) -> Int {
  (rows, columns) = (range_list(0, puzzle.start.height), range_list(0, puzzle.start.width))
  rows.sum(row => numbers_to_read(puzzle, steps, :row(row)))
    + columns.sum(column => numbers_to_read(puzzle, steps, :column(column)))
}

// The first step of each round costs the numbers that all the steps before it have left to read.
pub spec fn effort_of(puzzle: Puzzle, steps: [Step]) -> Int {
  step = steps.last() else return 0
  earlier = steps[..steps.size - 1]
  is_same_round = earlier.last() is some(previous) and previous.round == step.round
  effort_of(puzzle, earlier) + if is_same_round { 0 } else { numbers_after(puzzle, earlier) }
}

fn numbers_beside(puzzle: Puzzle, board: Board, line: Line) -> Int {
  claim every steps: List<Step> {
    if leads_to(puzzle.start, steps, board) { result == numbers_to_read(puzzle, steps, line) }
  }

  if board.along(line).all(square => square.is_settled()) { return 0 }
  puzzle.clues.beside(line).size
}

// Counts the numbers beside the lines that aren't finished, apart from the 0s of blank lines.
fn numbers_left(puzzle: Puzzle, board: Board) -> Int {
  claim every steps: List<Step> {
    if leads_to(puzzle.start, steps, board) { result == numbers_after(puzzle, steps) }
  }

  rows = List.filled_by(board.height, row => numbers_beside(puzzle, board, :row(row)))
  columns = List.filled_by(board.width, column => numbers_beside(puzzle, board, :column(column)))
  rows.sum() + columns.sum()
}

// Returns how many clue numbers a reader looks at, if they go over every unfinished line in each
// round. That grows with a puzzle's runs, and faster when each round gives only a little.
pub fn effort(puzzle: Puzzle) -> Size {
  claim result == effort_of(puzzle, puzzle.steps)

  var board = copy puzzle.start, total = 0
  for index, step in puzzle.steps {
    invariant leads_to(puzzle.start, puzzle.steps[..index], board)

    // The total covers each round that has begun.
    invariant total == effort_of(puzzle, puzzle.steps[..index])

    if index == 0 or puzzle.steps[index - 1].round != step.round {
      total += numbers_left(puzzle, board)
    }

    board.put_along(step.line, step.squares)
  }

  total
}
