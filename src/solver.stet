// Solves a puzzle one line at a time, as a person would. It sees the clues, and never the drawing.
part proofs/solver

import ./clues { Clues, Run, is_answer, shortest_span }
import ./color_set { ColorSet }
import ./colors { Color }
import ./drawing { Picture }
import ./grid { Grid, Line, Square, same_size }
import ./line_logic { is_possible, is_way, narrow }

// What a reader knows about each square.
pub type Board = Grid<ColorSet>

// A look at one line that taught the reader something. `squares` is what's known of it afterward.
pub data Step { round: Int, line: Line, squares: List<ColorSet> }

// What's known about a square after some steps.
pub spec fn known_after(start: Board, steps: [Step], square: Square) -> ColorSet {
  require start.has(square)

  step = steps.last() else return start.at(square)
  if step.line.has(square) and step.squares.get(step.line.position_of(square)) is some(known) {
    return known
  }

  known_after(start, steps[..steps.size - 1], square)
}

pub spec fn line_after(start: Board, steps: [Step], line: Line) -> [ColorSet] {
  require start.has_line(line)
  claim result.size == start.length_of(line)
  claim every at in 0..result.size { result[at] == known_after(start, steps, line.square(at)) }

  range_list(0, start.length_of(line)).map(at => known_after(start, steps, line.square(at)))
}

// There's no guess here: a color is crossed out only if the line's clue and squares rule it out.
pub spec fn follows(clue: [Run], before: [ColorSet], after: [ColorSet]) -> Bool {
  after.size == before.size and every at in 0..before.size {
    every color: Color {
      if is_possible(clue, before, at, color) { after[at].has(color) }
    }
  }
}

// Each step is about one row or column, and follows from the steps before it.
pub spec fn is_reasoning(clues: Clues, start: Board, steps: [Step]) -> Bool {
  step = steps.last() else return clues.are_for(start)
  earlier = steps[..steps.size - 1]
  clues.are_for(start)
    and is_reasoning(clues, start, earlier)
    and start.has_line(step.line)
    and follows(clues.beside(step.line), line_after(start, earlier, step.line), step.squares)
}

// Reasoning on this line can't cross out anything more.
pub spec fn is_exhausted(clue: [Run], known: [ColorSet]) -> Bool {
  every at in 0..known.size {
    every color: Color {
      if known[at].has(color) { is_possible(clue, known, at, color) }
    }
  }
}

// Every line is exhausted, except perhaps the pending ones.
pub spec fn is_stuck(clues: Clues, board: Board, pending: [Line]) -> Bool {
  clues.are_for(board) and every line: Line {
    if board.has_line(line) and not pending.has(line) {
      is_exhausted(clues.beside(line), board.along(line))
    }
  }
}

// `narrower` has crossed out all that `wider` has.
pub spec fn is_within(narrower: Board, wider: Board) -> Bool {
  same_size(narrower, wider) and every square: Square {
    if wider.has(square) {
      every color: Color {
        if narrower.at(square).has(color) { wider.at(square).has(color) }
      }
    }
  }
}

// None of the picture's colors has been crossed out.
pub spec fn admits(board: Board, picture: Picture) -> Bool {
  same_size(board, picture) and every square: Square {
    if board.has(square) { board.at(square).has(picture.at(square)) }
  }
}

// `end` is the board that these steps lead to.
pub spec fn leads_to(start: Board, steps: [Step], end: Board) -> Bool {
  same_size(start, end) and every square: Square {
    if start.has(square) { end.at(square) == known_after(start, steps, square) }
  }
}

// The board shows the picture, with no square left open.
pub spec fn shows_all(board: Board, picture: Picture) -> Bool {
  admits(board, picture) and every square: Square {
    if board.has(square) { board.at(square).is_down_to(picture.at(square)) }
  }
}

pub fn is_finished(board: Board) -> Bool {
  claim every picture: Picture {
    if admits(board, picture) { result == shows_all(board, picture) }
  }

  prove every colors: ColorSet {
    every color: Color {
      if colors.has(color) { colors.is_settled() == colors.is_down_to(color) }
    }
  } by {
    color_set.last_color_settles(colors, color)
  }

  board.all(square => square.is_settled())
}

pub fn count_settled(board: Board) -> Int { board.count(square => square.is_settled()) }

// Takes the first pending line, and narrows it. If that changes any squares, it returns the line's
// new squares, and the lines that cross those become pending.
fn look_at_next(clues: Clues, edit board: Board, edit pending: List<Line>) -> List<ColorSet>? {
  proved require pending.size > 0 and is_stuck(clues, board, pending)
  proved require every each in pending { board.has_line(each) }
  claim is_stuck(clues, board, pending) and is_within(board, old board)
  claim every each in pending { board.has_line(each) }
  claim if result is some(squares) {
    follows(clues.beside((old pending)[0]), (old board).along((old pending)[0]), squares)
      and is_rewritten(old board, (old pending)[0], squares, board)
  } else {
    board == old board
  }

  line = pending.remove(0)
  known = board.along(line)
  squares = narrow(clues.beside(line), known)
  proof narrowing_exhausts(clues.beside(line), known, squares)
  if squares == known { return none }

  for at, square in squares {
    if square != known[at] { pending.push_unique(line.crossing(at)) }
  }

  board.put_along(line, squares)
  proof others_stay_exhausted(clues, old board, old pending, line, squares, board, pending)
  squares
}

// Reasons about lines until none of them gives anything more, and returns the steps that it took.
// Round 1 looks at `first_lines`, and each later round at the lines that the one before disturbed.
pub fn deduce(clues: Clues, edit board: Board, first_lines: [Line]) -> List<Step> {
  proved require is_stuck(clues, board, first_lines)
  proved require every line in first_lines { board.has_line(line) }
  claim is_reasoning(clues, old board, result) and leads_to(old board, result, board)
  claim is_stuck(clues, board, []) and is_within(board, old board)

  var steps = List<Step>(), pending = copy first_lines
  var round = 0, left_in_round = 0
  while not pending.is_empty() {
    // The steps so far lead to this board.
    invariant is_reasoning(clues, old board, steps) and leads_to(old board, steps, board)

    // Only the pending lines can give anything more.
    invariant is_stuck(clues, board, pending)

    if left_in_round == 0 { (round, left_in_round) = (round + 1, pending.size) }
    left_in_round -= 1

    spec before = board
    line = pending[0]
    if look_at_next(clues, edit board, edit pending) is some(squares) {
      proof one_more_step(clues, old board, steps, before, Step { round, line, squares }, board)
      steps.push(Step { round, line, squares })
    }
  }

  steps
}

// Gets as far as line reasoning can, starting with the lines that have the least room to spare.
pub fn solve(clues: Clues, edit board: Board) -> List<Step> {
  proved require clues.are_for(board)
  claim is_reasoning(clues, old board, result) and leads_to(old board, result, board)
  claim is_stuck(clues, board, []) and is_within(board, old board)

  lines = board.lines().sorted_by(line => board.length_of(line) - shortest_span(clues.beside(line)))
  deduce(clues, edit board, lines)
}
