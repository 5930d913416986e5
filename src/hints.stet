// Hints in stages: one to get started, one a third of the way in, and one after two thirds.
part proofs/hints

import ./color_set { any_color, only }
import ./colors { blank }
import ./drawing { Picture }
import ./grid { Line, Square, same_size }
import ./line_logic { is_way }
import ./moves { Move, best_line_move, first_move, settles_a_square }
import ./puzzle { Puzzle }
import ./solver { Board, Step }

pub const stage_count = 3

// `known` is printed with the hint. It has only settled squares, and none of the solver's notes, so
// a reader can check the move against what's on the page. It comes after `steps_done` of the
// puzzle's steps.
pub data Hint { known: Board, move: Move, steps_done: Size }

// The board has all the starters, and each other square is either open or as it is in the picture.
pub spec fn is_progress(board: Board, picture: Picture, starters: [Square]) -> Bool {
  same_size(board, picture) and every square: Square {
    if board.has(square) {
      board.at(square) == only(picture.at(square))
        or (board.at(square) == any_color and not starters.has(square))
    }
  }
}

pub spec fn Hint.is_fair_for(self, puzzle: Puzzle) -> Bool {
  is_progress(@known, puzzle.drawing.picture, puzzle.starters)
    and @move.follows(puzzle.clues, @known, puzzle.drawing.inks.size)
    and @move.is_true_to(puzzle.drawing.picture)
}

spec fn settles(step: Step, square: Square) -> Bool {
  step.line.has(square)
    and step.squares.get(step.line.position_of(square)) is some(known)
    and known.is_settled()
}

// The board shows the starters, what the first steps settle and what these hints told, and no more.
spec fn is_board_after(board: Board, puzzle: Puzzle, steps_done: Int, told: [Hint]) -> Bool {
  picture = puzzle.drawing.picture
  0 <= steps_done <= puzzle.steps.size and same_size(board, picture) and every square: Square {
    if board.has(square) {
      is_shown = puzzle.starters.has(square)
        or (any index in 0..steps_done { settles(puzzle.steps[index], square) })
        or any hint in told { hint.move.tells(square) }
      board.at(square) == if is_shown { only(picture.at(square)) } else { any_color }
    }
  }
}

spec fn is_drawn_on(picture: Picture, line: Line) -> Bool {
  picture.has_line(line) and any color in picture.along(line) { color != blank }
}

// The squares that are open on the printed puzzle, and whose row and column both have something
// drawn in them.
spec fn counted_squares(puzzle: Puzzle) -> [Square] {
  puzzle.start.squares().filter(square => {
    not puzzle.start.at(square).is_settled()
      and is_drawn_on(puzzle.drawing.picture, :row(square.row))
      and is_drawn_on(puzzle.drawing.picture, :column(square.column))
  })
}

// Stage n is due when n thirds of those squares are settled.
spec fn is_due(stage: Int, board: Board, puzzle: Puzzle) -> Bool {
  counted = counted_squares(puzzle)
  3 * counted.count(square => board.has(square) and board.at(square).is_settled())
    >= stage * counted.size
}

// Some line that has something drawn in it settles a square.
spec fn has_later_move(board: Board, puzzle: Puzzle) -> Bool {
  any line: Line {
    is_drawn_on(puzzle.drawing.picture, line) and settles_a_square(puzzle.clues, board, line)
  }
}

// At this point in the solve, the next hint isn't due, or there's none to give.
spec fn is_too_soon(puzzle: Puzzle, steps_done: Int, told: [Hint]) -> Bool {
  any board: Board {
    is_board_after(board, puzzle, steps_done, told)
      and not (is_due(told.size, board, puzzle) and has_later_move(board, puzzle))
  }
}

// No chance for the next hint is passed over before this point. Hints are at least a step apart.
spec fn has_to_wait(puzzle: Puzzle, told: [Hint], until: Int) -> Bool {
  first = if told.last() is some(hint) { hint.steps_done + 1 } else { 0 }
  first <= until and every steps_done in first..until { is_too_soon(puzzle, steps_done, told) }
}

// The first hint comes before any step. A later one is about one line that isn't blank, at the
// first chance in its stage.
spec fn Hint.is_on_time(self, earlier: [Hint], puzzle: Puzzle) -> Bool {
  if earlier.size == 0 {
    return @steps_done == 0 and @move.is_first_choice(puzzle.clues, @known)
  }

  @move is :settle(line, _)
    and is_drawn_on(puzzle.drawing.picture, line)
    and is_due(earlier.size, @known, puzzle)
    and has_to_wait(puzzle, earlier, @steps_done)
}

// Each hint is on time, and shows just what's been found by then.
spec fn are_on_time(hints: [Hint], puzzle: Puzzle) -> Bool {
  hint = hints.last() else return true
  earlier = hints[..hints.size - 1]
  are_on_time(earlier, puzzle)
    and is_board_after(hint.known, puzzle, hint.steps_done, earlier)
    and hint.is_on_time(earlier, puzzle)
}

// There are three hints, unless the puzzle is over before there's a chance for the next.
pub spec fn are_staged(hints: [Hint], puzzle: Puzzle) -> Bool {
  are_on_time(hints, puzzle)
    and (hints.size == 3 or (hints.size < 3 and has_to_wait(puzzle, hints, puzzle.steps.size)))
}

// Adds what a hint tells to the board.
fn add_findings(edit known: Board, hint: Hint) {
  claim adds_findings(old known, hint, known)

  match hint.move {
    :settle(line, findings) => for done, finding in findings {
      invariant same_size(old known, known) and every picture: Picture {
        every square: Square {
          if hint.move.is_true_to(picture) and known.has(square) {
            is_told = any at in 0..done { line.square(findings[at].at) == square }
            known.at(square)
              == if is_told { only(picture.at(square)) } else { (old known).at(square) }
          }
        }
      }

      known.put(line.square(finding.at), only(finding.color))
    }
    :cross(crossing) => known.put(crossing.square, only(crossing.color))
    :rule_out(_, _) => {}  // A hint's board never has notes.
  }
}

// Adds the squares that a step settles to the board, and leaves out its notes.
fn add_settled(edit known: Board, step: Step) {
  claim adds_settled(old known, step, known)

  for at, colors in step.squares {
    if colors.is_settled() { known.put(step.line.square(at), colors) }
  }
}

// Blank lines are no progress to a reader, and a hint about one is no help.
fn drawn_lines(picture: Picture) -> List<Line> {
  claim every line: Line { result.has(line) == is_drawn_on(picture, line) }

  picture.lines().filter(line => picture.along(line).any(color => color != blank))
}

fn squares_to_find(puzzle: Puzzle) -> List<Square> {
  claim result == counted_squares(puzzle)

  lines = drawn_lines(puzzle.drawing.picture)
  puzzle.start.squares().filter(square => {
    not puzzle.start.at(square).is_settled()
      and lines.has(:row(square.row))
      and lines.has(:column(square.column))
  })
}

fn has_reached(stage: Int, known: Board, to_find: [Square]) -> Bool {
  claim every puzzle: Puzzle {
    if to_find == counted_squares(puzzle) { result == is_due(stage, known, puzzle) }
  }

  to_find.count(square => known.at(square).is_settled()) * stage_count >= to_find.size * stage
}

// Gives a hint on the puzzle as it's printed. Then it follows the solver's steps, and gives one as
// soon as it can in each later stage. A small puzzle may be over before the last stage.
pub fn hints_for(puzzle: Puzzle) -> List<Hint> {
  claim every hint in result { hint.is_fair_for(puzzle) }
  claim are_staged(result, puzzle)
  claim result.size > 0 and result[0].known == puzzle.start

  var known = copy puzzle.start, hints = List<Hint>()
  lines = drawn_lines(puzzle.drawing.picture)
  to_find = squares_to_find(puzzle)
  prove puzzle.steps.size > 0 by { moves.starts_open(puzzle) }
  for index, step in puzzle.steps {
    invariant if index == 0 {
      hints.size == 0 and known == puzzle.start
    } else {
      hints.size > 0 and hints[0].known == puzzle.start
    }

    invariant is_board_after(known, puzzle, index, hints) and hints.size <= stage_count

    // No hint so far came early or late, and no chance for the next has been passed over.
    invariant are_on_time(hints, puzzle) and has_to_wait(puzzle, hints, index)

    if hints.size == stage_count { break }

    next: Move? = if index == 0 {
      first_move(puzzle)
    } else if has_reached(hints.size, known, to_find) {
      best_line_move(puzzle.clues, known, lines)
    } else {
      none
    }

    if next is some(move) {
      hint = Hint { known, move, steps_done: index }
      proof what_follows_is_true(hint, puzzle)
      add_findings(edit known, hint)
      proof one_more_hint(puzzle, hints, hint, known)
      hints.push(hint)
    }

    spec before = known
    add_settled(edit known, step)
    proof one_more_step(puzzle, hints, index, before, known)
  }

  hints
}
