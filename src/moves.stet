// What a reader can work out from a board and its clues, without any notes of their own.
part proofs/moves

import ./clues { Clues, Run }
import ./color_set { ColorSet, any_color, only }
import ./colors { Color, blank }
import ./drawing { Picture }
import ./grid { Line, Square }
import ./line_logic { is_possible, is_way, narrow }
import ./puzzle { Puzzle }
import ./solver { Board, Step }
import ./starter_rules { is_halt, is_needed, shows }

// The square at this position in a line has this color.
pub data Finding { at: Int, color: Color }

// What a square's row and its column each allow there, and the one color that both do.
pub data Crossing { square: Square, in_row: ColorSet, in_column: ColorSet, color: Color }

// The square at this position in a line can't have this color.
pub data Exclusion { at: Int, color: Color }

pub type Move =
  | settle(line: Line, findings: List<Finding>)        // one line settles these squares
  | cross(Crossing)                                    // a row and a column settle one between them
  | rule_out(line: Line, exclusions: List<Exclusion>)  // one line settles none, but gives notes

// The square is open, and the clue and the line's settled squares leave it just this color.
pub spec fn is_forced(finding: Finding, clue: [Run], known: [ColorSet]) -> Bool {
  0 <= finding.at < known.size and not known[finding.at].is_settled() and every color: Color {
    is_possible(clue, known, finding.at, color) == (color == finding.color)
  }
}

spec fn line_allows(clues: Clues, board: Board, line: Line, square: Square, color: Color) -> Bool {
  clues.are_for(board)
    and board.has_line(line)
    and is_possible(clues.beside(line), board.along(line), line.position_of(square), color)
}

// The square is open, and this is the only color that both its row and its column allow.
spec fn is_forced_across(square: Square, color: Color, clues: Clues, board: Board) -> Bool {
  board.has(square) and not board.at(square).is_settled() and every each: Color {
    (each == color)
      == (line_allows(clues, board, :row(square.row), square, each)
        and line_allows(clues, board, :column(square.column), square, each))
  }
}

spec fn Crossing.follows(self, clues: Clues, board: Board) -> Bool {
  is_forced_across(@square, @color, clues, board) and every color: Color {
    @in_row.has(color) == line_allows(clues, board, :row(@square.row), @square, color)
      and @in_column.has(color)
        == line_allows(clues, board, :column(@square.column), @square, color)
  }
}

// The square is open, and the line leaves it no way to have this color. It would be no news to rule
// out a color that isn't among the puzzle's inks.
spec fn is_excluded(exclusion: Exclusion, clue: [Run], known: [ColorSet], ink_count: Int) -> Bool {
  0 <= exclusion.at < known.size
    and not known[exclusion.at].is_settled()
    and exclusion.color <= ink_count
    and not is_possible(clue, known, exclusion.at, exclusion.color)
}

// The move says something new, which follows from the board and the clues of the lines it names.
pub spec fn Move.follows(self, clues: Clues, board: Board, ink_count: Int) -> Bool {
  clues.are_for(board) and match self {
    :settle(line, findings) => board.has_line(line)
      and findings.size > 0
      and every finding in findings { is_forced(finding, clues.beside(line), board.along(line)) }
    :cross(crossing) => crossing.follows(clues, board)
    :rule_out(line, exclusions) => board.has_line(line)
      and exclusions.size > 0
      and every each in exclusions {
        is_excluded(each, clues.beside(line), board.along(line), ink_count)
      }
  }
}

// Nothing that the move says differs from the picture.
pub spec fn Move.is_true_to(self, picture: Picture) -> Bool {
  match self {
    :settle(line, findings) => every finding in findings {
      picture.has(line.square(finding.at)) and picture.at(line.square(finding.at)) == finding.color
    }
    :cross(crossing) =>
      picture.has(crossing.square) and picture.at(crossing.square) == crossing.color
    :rule_out(line, exclusions) => every each in exclusions {
      picture.has(line.square(each.at)) and picture.at(line.square(each.at)) != each.color
    }
  }
}

// The move says what color this square is.
pub spec fn Move.tells(self, square: Square) -> Bool {
  match self {
    :settle(line, findings) => any finding in findings { line.square(finding.at) == square }
    :cross(crossing) => crossing.square == square
    :rule_out(_, _) => false
  }
}

// The line settles a square, without any notes.
pub spec fn settles_a_square(clues: Clues, board: Board, line: Line) -> Bool {
  clues.are_for(board)
    and board.has_line(line)
    and any finding: Finding { is_forced(finding, clues.beside(line), board.along(line)) }
}

spec fn has_line_move(clues: Clues, board: Board) -> Bool {
  any line: Line { settles_a_square(clues, board, line) }
}

// Some line rules out a color for an open square.
spec fn has_exclusion(clues: Clues, board: Board, ink_count: Int) -> Bool {
  clues.are_for(board) and any line: Line {
    board.has_line(line) and any exclusion: Exclusion {
      is_excluded(exclusion, clues.beside(line), board.along(line), ink_count)
    }
  }
}

// A filled square comes before a blank one, then a higher one, and then one further left.
spec fn Crossing.is_behind(self, square: Square, color: Color) -> Bool {
  if (color == blank) != (@color == blank) { return color != blank }
  square.row < @square.row or (square.row == @square.row and square.column < @square.column)
}

// It takes two lines only if no one line settles a square, and then no other crossing comes before
// it. It settles nothing only if there's no crossing either.
pub spec fn Move.is_first_choice(self, clues: Clues, board: Board) -> Bool {
  self is :settle(_, _)
    or (not has_line_move(clues, board) and every square: Square {
      every color: Color {
        if is_forced_across(square, color, clues, board) {
          self is :cross(crossing) and not crossing.is_behind(square, color)
        }
      }
    })
}

pub fn Move.lines(self) -> List<Line> {
  match self {
    :settle(line, _) | :rule_out(line, _) => [line]
    :cross(crossing) => [:row(crossing.square.row), :column(crossing.square.column)]
  }
}

// Returns the open squares that a line's clue settles.
fn findings_in(clues: Clues, known: Board, line: Line) -> List<Finding> {
  claim every finding in result { is_forced(finding, clues.beside(line), known.along(line)) }
  claim every finding: Finding {
    if is_forced(finding, clues.beside(line), known.along(line)) { result.has(finding) }
  }

  before = known.along(line)
  var findings = List<Finding>()
  after = narrow(clues.beside(line), before)
  for at, square in after {
    invariant every finding: Finding {
      if finding.at < at and is_forced(finding, clues.beside(line), before) {
        findings.has(finding)
      }
    }

    prove every color: Color {
      if is_forced(Finding { at, color }, clues.beside(line), before) { square == only(color) }
    } by {
      color_set.last_color_settles(square, color)
    }

    if not before[at].is_settled() and square.settled() is some(color) {
      findings.push(Finding { at, color })
    }
  }

  findings
}

// Of these lines, picks the one that gives the most filled squares, and then the most blank ones.
pub fn best_line_move(clues: Clues, known: Board, lines: [Line]) -> Move? {
  proved require clues.are_for(known) and every line in lines { known.has_line(line) }
  claim if result is some(move) {
    move is :settle(line, _)
      and lines.has(line)
      and every ink_count: Int { move.follows(clues, known, ink_count) }
  } else {
    every line in lines { not settles_a_square(clues, known, line) }
  }

  line = try lines.max_by(each => {
    found = findings_in(clues, known, each)
    (found.count(finding => finding.color != blank), found.size)
  })

  findings = findings_in(clues, known, line)
  if findings.is_empty() { return none }
  Move.settle(line, findings)
}

// Returns the open squares that their row and their column settle between them.
fn crossings_on(clues: Clues, known: Board) -> List<Crossing> {
  proved require clues.are_for(known)
  claim every crossing in result { crossing.follows(clues, known) }
  claim every square: Square {
    every color: Color {
      if is_forced_across(square, color, clues, known) {
        any crossing in result { crossing.square == square and crossing.color == color }
      }
    }
  }

  rows =
    List.filled_by(known.height, row => narrow(clues.beside(:row(row)), known.along(:row(row))))
  columns = List.filled_by(
    known.width,
    column => narrow(clues.beside(:column(column)), known.along(:column(column))),
  )

  var crossings = List<Crossing>()
  squares = known.squares()
  for done, square in squares {
    invariant every crossing in crossings { crossing.follows(clues, known) }
    invariant every at in 0..done {
      every color: Color {
        if is_forced_across(squares[at], color, clues, known) {
          any crossing in crossings { crossing.square == squares[at] and crossing.color == color }
        }
      }
    }

    (in_row, in_column) = (rows[square.row][square.column], columns[square.column][square.row])
    in_both = in_row.shared_with(in_column)
    prove every color: Color {
      in_row.has(color) == line_allows(clues, known, :row(square.row), square, color)
        and in_column.has(color) == line_allows(clues, known, :column(square.column), square, color)
    }

    prove every color: Color {
      if is_forced_across(square, color, clues, known) { in_both == only(color) }
    } by {
      color_set.last_color_settles(in_both, color)
    }

    if not known.at(square).is_settled() and in_both.settled() is some(color) {
      prove every each: Color { in_both.has(each) == (each == color) }
      prove is_forced_across(square, color, clues, known)
      prove Crossing { square, in_row, in_column, color }.follows(clues, known)
      crossings.push(Crossing { square, in_row, in_column, color })
    }
  }

  crossings
}

// Picks a filled square if there is one, then the topmost, and then the leftmost.
fn best_crossing(clues: Clues, known: Board) -> Crossing? {
  proved require clues.are_for(known)
  claim if result is some(crossing) { crossing.follows(clues, known) }
  claim every square: Square {
    every color: Color {
      if is_forced_across(square, color, clues, known) {
        result is some(crossing) and not crossing.is_behind(square, color)
      }
    }
  }

  crossings_on(clues, known)
    .min_by(each => (each.color == blank, each.square.row, each.square.column))
}

// Returns the colors that a line's clue rules out for each of its open squares.
fn exclusions_in(clues: Clues, known: Board, line: Line, ink_count: Int) -> List<Exclusion> {
  claim every exclusion: Exclusion {
    result.has(exclusion)
      == is_excluded(exclusion, clues.beside(line), known.along(line), ink_count)
  }

  before = known.along(line)
  var exclusions = List<Exclusion>()
  for at, allowed in narrow(clues.beside(line), before) {
    if before[at].is_settled() { continue }
    for color in 0..ink_count + 1 {
      invariant every each: Exclusion {
        is_done = each.at < at or (each.at == at and each.color < color)
        exclusions.has(each)
          == (is_done and is_excluded(each, clues.beside(line), before, ink_count))
      }

      if not allowed.has(color) { exclusions.push(Exclusion { at, color }) }
    }
  }

  exclusions
}

// What a line rules out among its own colors counts first, since anyone can see that it has no
// others. A starter breaks up each color's list of squares, which can make it too long to print.
fn worth_of_notes(clues: Clues, known: Board, line: Line, ink_count: Int) -> (Bool, Int, Int) {
  found = exclusions_in(clues, known, line, ink_count)
  own = found.count(exclusion => clues.beside(line).any(run => run.ink == exclusion.color))
  has_starter = known.along(line).any(square => square.is_settled())
  (own > 0 and not has_starter, own, found.size)
}

fn best_notes(clues: Clues, known: Board, ink_count: Int) -> Move {
  proved require clues.are_for(known)
  claim result is :rule_out(_, _)
  claim if has_exclusion(clues, known, ink_count) { result.follows(clues, known, ink_count) }

  lines = known.lines()
  line = lines.max_by(each => worth_of_notes(clues, known, each, ink_count))
    else panic("a board has lines")
  :rule_out(line, exclusions_in(clues, known, line, ink_count))
}

// Returns the simplest kind of move that there is on a puzzle as it's printed.
pub fn first_move(puzzle: Puzzle) -> Move {
  claim result.follows(puzzle.clues, puzzle.start, puzzle.drawing.inks.size)
  claim result.is_first_choice(puzzle.clues, puzzle.start)

  if best_line_move(puzzle.clues, puzzle.start, puzzle.start.lines()) is some(move) { return move }
  if best_crossing(puzzle.clues, puzzle.start) is some(crossing) { return :cross(crossing) }
  proof some_line_rules_out(puzzle)
  best_notes(puzzle.clues, puzzle.start, puzzle.drawing.inks.size)
}
