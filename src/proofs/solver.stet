part of solver

// `after` is `before`, with new squares in one line.
spec fn is_rewritten(before: Board, line: Line, squares: [ColorSet], after: Board) -> Bool {
  same_size(before, after) and squares.size == before.length_of(line) and every square: Square {
    if before.has(square) {
      after.at(square)
        == if line.has(square) { squares[line.position_of(square)] } else { before.at(square) }
    }
  }
}

// Knowing less never rules out more.
pub proof fn still_possible(clue: [Run], narrower: [ColorSet], wider: [ColorSet]) {
  require narrower.size == wider.size
  require every at in 0..wider.size {
    every color: Color {
      if narrower[at].has(color) { wider[at].has(color) }
    }
  }

  claim every at in 0..wider.size {
    every color: Color {
      if is_possible(clue, narrower, at, color) { is_possible(clue, wider, at, color) }
    }
  }
}

proof fn narrowing_exhausts(clue: [Run], known: [ColorSet], squares: [ColorSet]) {
  require squares.size == known.size
  require every at in 0..known.size {
    every color: Color {
      squares[at].has(color) == is_possible(clue, known, at, color)
    }
  }

  claim is_exhausted(clue, squares)
  claim every at in 0..known.size {
    every color: Color {
      if squares[at].has(color) { known[at].has(color) }
    }
  }

  prove every way: List<Color> {
    if is_way(clue, known, way) { is_way(clue, squares, way) }
  }
}

proof fn others_stay_exhausted(
  clues: Clues,
  before: Board,
  was_pending: [Line],
  line: Line,
  squares: [ColorSet],
  after: Board,
  pending: [Line],
) {
  require before.has_line(line), is_stuck(clues, before, was_pending)
  require is_rewritten(before, line, squares, after), is_exhausted(clues.beside(line), squares)
  require every each in was_pending { each == line or pending.has(each) }
  require every at in 0..squares.size {
    squares[at] == before.at(line.square(at)) or pending.has(line.crossing(at))
  }

  claim is_stuck(clues, after, pending)

  prove after.along(line) == squares
  prove every other: Line {
    if after.has_line(other) and other != line and not pending.has(other) {
      after.along(other) == before.along(other)
    }
  }
}

proof fn one_more_step(
  clues: Clues,
  start: Board,
  steps: [Step],
  before: Board,
  step: Step,
  after: Board,
) {
  require is_reasoning(clues, start, steps), leads_to(start, steps, before), clues.are_for(start)
  require start.has_line(step.line), is_rewritten(before, step.line, step.squares, after)
  require follows(clues.beside(step.line), before.along(step.line), step.squares)
  claim is_reasoning(clues, start, steps + [step]) and leads_to(start, steps + [step], after)
}

// No reasoning, in any order, gets past a board on which it's stuck.
pub proof fn cannot_pass(clues: Clues, start: Board, steps: [Step], stuck: Board) {
  require is_reasoning(clues, start, steps), is_stuck(clues, stuck, []), is_within(stuck, start)
  decreases steps.size
  claim every square: Square {
    if start.has(square) {
      every color: Color {
        if stuck.at(square).has(color) { known_after(start, steps, square).has(color) }
      }
    }
  }

  if steps.size == 0 { return }
  step = steps[steps.size - 1]
  earlier = steps[..steps.size - 1]
  cannot_pass(clues, start, earlier, stuck)
  still_possible(
    clues.beside(step.line),
    stuck.along(step.line),
    line_after(start, earlier, step.line),
  )
  prove every at in 0..step.squares.size {
    every color: Color {
      if stuck.along(step.line)[at].has(color) { step.squares[at].has(color) }
    }
  }
}

// Reasoning never crosses out a color of any picture that fits the clues and the start.
pub proof fn keeps_every_answer(clues: Clues, start: Board, steps: [Step], picture: Picture) {
  require is_reasoning(clues, start, steps), is_answer(clues, picture), admits(start, picture)
  decreases steps.size
  claim every square: Square {
    if start.has(square) { known_after(start, steps, square).has(picture.at(square)) }
  }

  if steps.size == 0 { return }
  step = steps[steps.size - 1]
  earlier = steps[..steps.size - 1]
  keeps_every_answer(clues, start, earlier, picture)
  clue = clues.beside(step.line)
  known = line_after(start, earlier, step.line)
  way = picture.along(step.line)
  prove is_way(clue, known, way)
  prove every at in 0..way.size { step.squares[at].has(way[at]) }
}

pub proof fn each_step_is_right(
  clues: Clues,
  start: Board,
  steps: [Step],
  picture: Picture,
  index: Int,
) {
  require is_reasoning(clues, start, steps), is_answer(clues, picture), admits(start, picture)
  require 0 <= index < steps.size
  decreases steps.size

  spec step = steps[index]
  claim picture.has_line(step.line) and step.squares.size == picture.length_of(step.line)
  claim every at in 0..step.squares.size { step.squares[at].has(picture.at(step.line.square(at))) }

  if index < steps.size - 1 {
    each_step_is_right(clues, start, steps[..steps.size - 1], picture, index)
  } else {
    keeps_every_answer(clues, start, steps, picture)
  }
}
