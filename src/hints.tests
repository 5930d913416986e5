import ./color_set { any_color }
import ./model
import ./moves { Finding }
import ./samples { Doodle, hati, noise, noise_rows, on_sheet, sketch }
import ./solver { count_settled }

fn pairs_of(findings: [Finding]) -> List<(Int, Int)> {
  findings.map(finding => (finding.at, Int(finding.color)))
}

test "the first hint starts from the printed puzzle, with the line that gives most" {
  puzzle = Puzzle.of(sketch("#..../####./#...."))
  first = hints_for(puzzle)[0]
  expect first.known == puzzle.start
  expect first.move == :settle(:row(1), [1, 2, 3].map(at => Finding { at, color: 1 }))
}

test "a line that gives filled squares is preferred to one that gives more blanks" {
  expect hints_for(Puzzle.of(sketch("..../#.../#...")))[0].move.lines() == [:column(0)]
}

test "the first hint starts from the printed puzzle, even if no line settles a square there" {
  puzzle = Puzzle.of(sketch(each("a./.b", "..a/.ab/ab.")))
  expect puzzle.starters.is_empty()
  expect count_settled(hints_for(puzzle)[0].known) == 0
}

test "the hints are spread over the solve" {
  hints = hints_for(Puzzle.of(noise(20, 20, each(1, 3), 60, each(0..3))))
  expect hints.size == 3
  expect count_settled(hints[0].known) < 20
  expect 133 <= count_settled(hints[1].known) < 170
  expect 266 <= count_settled(hints[2].known) < 300
}

test "each hint is new, true and follows from its own picture" (doodle: Doodle) {
  puzzle = Puzzle.of(doodle.drawing())
  picture = puzzle.drawing.picture
  hints = hints_for(puzzle)
  expect 1 <= hints.size <= 3
  expect hints[0].known == puzzle.start

  var told = copy puzzle.starters
  for hint in hints {
    for square in picture.squares() {
      is_shown = hint.known.at(square) == only(picture.at(square))
      expect is_shown or (hint.known.at(square) == any_color and not told.has(square))
    }

    // moves.tests checks what a first hint says when no line settles a square.
    :settle(line, findings) = hint.move else {
      expect hint == hints[0]
      if hint.move is :cross(crossing) { told.push(crossing.square) }
      continue
    }

    shown = hint.known.along(line).map(square => [0, 1, 2, 3].filter(c => square.has(c)))
    answer = picture.along(line).map(color => Int(color))
    left = model.narrow(model.runs(answer), shown)
    newly_settled = List
      .filled_by(answer.size, at => (at, answer[at]))
      .filter(((at, _)) => left[at].size == 1 and shown[at].size > 1)
    expect not newly_settled.is_empty()
    expect pairs_of(findings) == newly_settled
    told += findings.map(finding => line.square(finding.at))
  }
}

fn filled_on(board: Board) -> Int {
  board.count(square => square.settled() is some(color) and color != 0)
}

test "blank margins don't use up the heart's hints" {
  hints = hints_for(Puzzle.of(sketch(on_sheet(hati, left: 13, right: 14, above: 13, below: 14))))
  expect hints.map(hint => (hint.move.lines(), filled_on(hint.known)))
    == [([:row(0)], 0), ([:row(14)], 9), ([:column(17)], 13)]
}

// The rule for stages could be met by hints that are no help, so this looks only at what they give.
test "on any canvas, the later hints come once the drawing itself is under way" {
  (margin, seed) = (each(0, 1, 4, 20), each(0..10))
  rows = noise_rows(8, 8, 1, 70, seed)
  sheet = on_sheet(rows, left: margin, right: 2 * margin, above: margin, below: margin)
  puzzle = Puzzle.of(sketch(sheet))
  hints = hints_for(puzzle)
  expect hints.size == 3
  expect puzzle.starters.size < filled_on(hints[1].known) < filled_on(hints[2].known)
  for hint in hints[1..] {
    expect not puzzle.clues.beside(hint.move.lines()[0]).is_empty()
  }
}
