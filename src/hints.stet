// Hints in stages: one to get started, one a third of the way in, and one after two thirds.
import ./clues { Clues }
import ./color_set { only }
import ./colors { Color, blank }
import ./grid { Line }
import ./line_logic { narrow }
import ./puzzle { Puzzle }
import ./solver { Board, count_settled }

pub const stage_count = 3

// The square at this position in a line has this color.
pub data Finding { at: Int, color: Color }

// `known` is printed with the hint. It has only settled squares, and none of the solver's notes, so
// a reader can check the findings against what's on the page.
pub data Hint { known: Board, line: Line, findings: List<Finding> }

// Returns the open squares that a line's clue settles.
fn findings_in(clues: Clues, known: Board, line: Line) -> List<Finding> {
  before = known.along(line)
  var findings = List<Finding>()
  for at, square in narrow(clues.beside(line), before) {
    if not before[at].is_settled() and square.settled() is some(color) {
      findings.push(Finding { at, color })
    }
  }

  findings
}

// Picks the line that gives the most filled squares, and then the most blank ones.
fn best_hint(clues: Clues, known: Board) -> Hint? {
  line = try known.lines().max_by(each => {
    found = findings_in(clues, known, each)
    (found.count(finding => finding.color != blank), found.size)
  })

  findings = findings_in(clues, known, line)
  if findings.is_empty() { return none }
  Hint { known, line, findings }
}

// Follows the solver's steps, and gives a hint as soon as it can in each stage. A small puzzle may
// be over before the last stage.
pub fn hints_for(puzzle: Puzzle) -> List<Hint> {
  var known = copy puzzle.start, hints = List<Hint>()
  given = count_settled(known)
  to_find = known.width * known.height - given
  for step in puzzle.steps {
    if hints.size == stage_count { break }

    is_due = (count_settled(known) - given) * stage_count >= to_find * hints.size
    if is_due and best_hint(puzzle.clues, known) is some(hint) {
      for finding in hint.findings { known.put(hint.line.square(finding.at), only(finding.color)) }
      hints.push(hint)
    }

    for at, square in step.squares {
      if square.is_settled() { known.put(step.line.square(at), square) }
    }
  }

  hints
}
