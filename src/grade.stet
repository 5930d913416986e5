// Measures how hard a puzzle is, by the work that it took to solve.
import ./clues { Clues }
import ./puzzle { Puzzle }
import ./solver { Board }

pub type Grade = easy | medium | hard | expert

pub table grade_for(effort: Size) -> Grade {
  0..=99    => :easy
  100..=399 => :medium
  400..=999 => :hard
  else      => :expert
}

// Counts the numbers beside the lines that aren't finished. A blank line's clue is the number 0.
fn numbers_left(clues: Clues, board: Board) -> Int {
  open = board.lines().filter(line => board.along(line).any(square => not square.is_settled()))
  open.sum(line => max(clues.beside(line).size, 1))
}

// Returns how many clue numbers a reader looks at, if they go over every unfinished line in each
// round. That grows with a puzzle's size, and faster when each round gives only a little.
pub fn effort(puzzle: Puzzle) -> Size {
  var board = copy puzzle.start, total = 0
  for round in puzzle.steps.chunks_by(step => step.round) {
    total += numbers_left(puzzle.clues, board)
    for step in round { board.put_along(step.line, step.squares) }
  }

  total
}
