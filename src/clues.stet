// The numbers that are printed beside each row and column.
part proofs/clues

import ./colors { Color, blank }
import ./drawing { Picture }
import ./grid { Grid, Line }

pub type Ink = Color where it != blank

// Neighboring squares of one ink. Two runs need a blank between them only if their ink is the same.
pub data Run { ink: Ink, length: Int where it >= 1 }

pub type Clue = List<Run>
pub data Clues { rows: List<Clue>, columns: List<Clue> }

// The rule of the puzzle: apart from blanks at its end, a line ends with the whole of the clue's
// last run, and what comes before that fits the rest of the clue.
pub spec fn fits(clue: [Run], squares: [Color]) -> Bool {
  decreases squares.size

  if squares.size == 0 { return clue.size == 0 }
  if squares[squares.size - 1] == blank { return fits(clue, squares[..squares.size - 1]) }
  if clue.size == 0 { return false }

  run = clue[clue.size - 1]
  start = squares.size - run.length
  start >= 0
    and (every at in start..squares.size { squares[at] == run.ink })
    and (start == 0 or squares[start - 1] != run.ink)
    and fits(clue[..clue.size - 1], squares[..start])
}

pub fn clue_for(squares: [Color]) -> Clue {
  claim fits(result, squares)

  var clue = List<Run>()
  for at, color in squares {
    invariant fits(clue, squares[..at])

    spec before = clue
    prove squares[..at + 1][..at] == squares[..at]
    if color == blank { continue }
    if at > 0 and squares[at - 1] == color {
      clue[clue.size - 1].length += 1
    } else {
      clue.push(Run { ink: color, length: 1 })
    }

    proof fits_last_square(clue, squares[..at + 1])
    prove without_last_square(clue) == before
  }

  clue
}

// Returns how many squares the runs take up when they're pushed together.
pub fn shortest_span(clue: [Run]) -> Int {
  var span = 0
  for at, run in clue {
    span += run.length
    if at > 0 and clue[at - 1].ink == run.ink { span += 1 }
  }

  span
}

pub spec fn Clues.are_for<T>(self, grid: Grid<T>) -> Bool {
  @rows.size == grid.height and @columns.size == grid.width
}

// Every row and column of the picture fits its clue.
pub spec fn is_answer(clues: Clues, picture: Picture) -> Bool {
  clues.are_for(picture) and every line: Line {
    if picture.has_line(line) { fits(clues.beside(line), picture.along(line)) }
  }
}

pub fn Clues.of(picture: Picture) -> Clues {
  claim is_answer(result, picture)

  Clues {
    rows: List.filled_by(picture.height, row => clue_for(picture.along(:row(row)))),
    columns: List.filled_by(picture.width, column => clue_for(picture.along(:column(column)))),
  }
}

pub fn Clues.beside(self, line: Line) -> [Run] {
  require 0 <= line.square(0).row < @rows.size and 0 <= line.square(0).column < @columns.size
  claim never panics

  match line {
    :row(row) => @rows[row]
    :column(column) => @columns[column]
  }
}
