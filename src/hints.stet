// Hints in stages: one to get started, one a third of the way in, and one after two thirds.
import ./clues { Clues, Run, is_answer }
import ./color_set { ColorSet, any_color, only }
import ./colors { Color, blank }
import ./drawing { Picture }
import ./grid { Line, Square, same_size }
import ./line_logic { is_possible, is_way, narrow }
import ./puzzle { Puzzle }
import ./solver { Board, Step, count_settled }

pub const stage_count = 3

// The square at this position in a line has this color.
pub data Finding { at: Int, color: Color }

// `known` is printed with the hint. It has only settled squares, and none of the solver's notes, so
// a reader can check the findings against what's on the page.
pub data Hint { known: Board, line: Line, findings: List<Finding> }

// The board has all the starters, and each other square is either open or as it is in the picture.
pub spec fn is_progress(board: Board, picture: Picture, starters: [Square]) -> Bool {
  same_size(board, picture) and every square: Square {
    if board.has(square) {
      board.at(square) == only(picture.at(square))
        or (board.at(square) == any_color and not starters.has(square))
    }
  }
}

// The square is open, and the clue and the line's settled squares leave it just this color.
pub spec fn is_forced(finding: Finding, clue: [Run], known: [ColorSet]) -> Bool {
  0 <= finding.at < known.size and not known[finding.at].is_settled() and every color: Color {
    is_possible(clue, known, finding.at, color) == (color == finding.color)
  }
}

// The hint says something new, which follows from one line of the board that's printed with it.
pub spec fn Hint.follows(self, clues: Clues) -> Bool {
  clues.are_for(@known)
    and @known.has_line(@line)
    and @findings.size > 0
    and every finding in @findings { is_forced(finding, clues.beside(@line), @known.along(@line)) }
}

// Nothing that the hint says differs from the picture.
pub spec fn Hint.is_true_to(self, picture: Picture) -> Bool {
  every finding in @findings {
    picture.has(@line.square(finding.at)) and picture.at(@line.square(finding.at)) == finding.color
  }
}

pub spec fn Hint.is_fair_for(self, puzzle: Puzzle) -> Bool {
  is_progress(@known, puzzle.drawing.picture, puzzle.starters)
    and @follows(puzzle.clues)
    and @is_true_to(puzzle.drawing.picture)
}

proof fn what_follows_is_true(hint: Hint, puzzle: Puzzle) {
  require is_progress(hint.known, puzzle.drawing.picture, puzzle.starters),
    hint.follows(puzzle.clues)
  claim hint.is_true_to(puzzle.drawing.picture)

  (clue, known) = (puzzle.clues.beside(hint.line), hint.known.along(hint.line))
  way = puzzle.drawing.picture.along(hint.line)
  prove is_way(clue, known, way)
}

// Returns the open squares that a line's clue settles.
fn findings_in(clues: Clues, known: Board, line: Line) -> List<Finding> {
  claim every finding in result { is_forced(finding, clues.beside(line), known.along(line)) }

  before = known.along(line)
  var findings = List<Finding>()
  for at, square in narrow(clues.beside(line), before) {
    if not before[at].is_settled() and square.settled() is some(color) {
      prove every other: Color { square.has(other) == (other == color) }
      findings.push(Finding { at, color })
    }
  }

  findings
}

// Picks the line that gives the most filled squares, and then the most blank ones.
fn best_hint(clues: Clues, known: Board) -> Hint? {
  proved require clues.are_for(known)
  claim if result is some(hint) { hint.known == known and hint.follows(clues) }

  line = try known.lines().max_by(each => {
    found = findings_in(clues, known, each)
    (found.count(finding => finding.color != blank), found.size)
  })

  findings = findings_in(clues, known, line)
  if findings.is_empty() { return none }
  Hint { known, line, findings }
}

// Follows the solver's steps, and gives a hint as soon as it can in each stage. A small puzzle may
// be over before the last stage.
pub fn hints_for(puzzle: Puzzle) -> List<Hint> {
  claim every hint in result { hint.is_fair_for(puzzle) }

  spec picture = puzzle.drawing.picture
  var known = copy puzzle.start, hints = List<Hint>()
  given = count_settled(known)
  to_find = known.width * known.height - given
  for index, step in puzzle.steps {
    invariant is_progress(known, picture, puzzle.starters)

    if hints.size == stage_count { break }

    is_due = (count_settled(known) - given) * stage_count >= to_find * hints.size
    if is_due and best_hint(puzzle.clues, known) is some(hint) {
      proof what_follows_is_true(hint, puzzle)
      for finding in hint.findings { known.put(hint.line.square(finding.at), only(finding.color)) }

      hints.push(hint)
    }

    proof solver.each_step_is_right(puzzle.clues, puzzle.start, puzzle.steps, picture, index)
    for at, square in step.squares {
      invariant is_progress(known, picture, puzzle.starters)

      proof color_set.last_color_settles(square, picture.at(step.line.square(at)))
      if square.is_settled() { known.put(step.line.square(at), square) }
    }
  }

  hints
}
