import ./model
import ./samples { Doodle, rows_of, sketch }
import ./starters

fn crossing_for(rows: Str) -> (Int, Int, Int) {
  :cross(crossing) = first_move(Puzzle.of(sketch(rows))) else panic("expected a crossing")
  (crossing.square.row, crossing.square.column, crossing.color)
}

test "of the squares that a row and a column settle, the topmost wins and then the leftmost" {
  expect crossing_for("a./.b") == (0, 1, blank)
  expect crossing_for("a../.b./..c") == (0, 1, blank)
}

test "a filled square wins over blank ones that come before it" {
  rows = ".b.a..aa./aaa...bb./b....a.aa/b..a.baa./.b.aaa..b/.bb...a.b"
  expect crossing_for(rows) == (3, 7, 2)

  puzzle = Puzzle.of(sketch(rows))
  expect crossings_on(puzzle.clues, puzzle.start)[0].color == blank
}

test "with no such square, a line that rules out its own colors wins over one that lacks a color" {
  expect first_move(Puzzle.of(sketch("..a/.ab/ab.")))
    == :rule_out(:row(1), [Exclusion { at: 0, color: 2 }, Exclusion { at: 2, color: 1 }])
}

test "a line with a starter loses to one without, even if it rules out more" {
  picture = sketch("abcabc.../ab.......").picture
  starter = [Square { row: 0, column: 8 }]
  chosen = [starter[..0], starter[..]].map(shown => {
    best_notes(Clues.of(picture), starters.starting_board(picture, shown), 3).lines()
  })

  expect chosen[0] == [:row(0)] and chosen[1] != [:row(0)]
}

test "notes leave out the squares that are shown, and the colors that the puzzle doesn't have" {
  picture = sketch("a../bc.").picture
  known = starters.starting_board(picture, [Square { row: 0, column: 1 }])
  expect exclusions_in(Clues.of(picture), known, :row(0), 3).map(each => (each.at, Int(each.color)))
    == [(0, 2), (0, 3), (2, 2), (2, 3)]
}

// Works out the first move from the rules in NOTES.md, with the slow model.
fn expect_right_first_move(puzzle: Puzzle) {
  answer = rows_of(puzzle.drawing.picture)
  palette = List.filled_by(puzzle.drawing.inks.size + 1, color => Int(color))
  var board = answer.map(row => row.map(_ => palette))
  for Square { row, column } in puzzle.starters { board[row][column] = [answer[row][column]] }

  (across, down) = (model.narrow_rows(answer, board), model.narrow_columns(answer, board))
  open = puzzle.start.squares().filter(square => not puzzle.starters.has(square))
  move = first_move(puzzle)
  if open.any(square => [across, down].any(left => left[square.row][square.column].size == 1)) {
    expect move is :settle(_, _)
    return
  }

  crossed = open.filter(square => {
    across[square.row][square.column].count(color => down[square.row][square.column].has(color))
      == 1
  })

  filled = crossed.filter(square => answer[square.row][square.column] != 0)
  if (filled + crossed).first() is some(square) {
    :cross(crossing) = move else panic("expected a crossing")
    expect crossing.square == square and crossing.color == answer[square.row][square.column]
    expect crossing.in_row.list().map(color => Int(color)) == across[square.row][square.column]
    expect crossing.in_column.list().map(color => Int(color)) == down[square.row][square.column]
    return
  }

  :rule_out(line, exclusions) = move else panic("expected notes")
  left = if line is :row(_) { across } else { down }
  var expected = List<Exclusion>()
  for at in 0..puzzle.start.length_of(line) {
    square = line.square(at)
    for color in palette {
      if open.has(square) and not left[square.row][square.column].has(color) {
        expected.push(Exclusion { at, color })
      }
    }
  }

  expect not expected.is_empty() and exclusions == expected
}

test "the first move is of the simplest kind that there is" (doodle: Doodle) {
  expect_right_first_move(Puzzle.of(doodle.drawing()))
}

// Few drawings at random need more than one line.
test "every drawing of 3 by 3 in two colors gets the simplest kind of first move" {
  for number in 1..3.pow(9) {
    digits = number.to_radix(3, 9).replace("0", ".").replace("1", "a").replace("2", "b")
    expect_right_first_move(Puzzle.of(sketch("{digits[..3]}/{digits[3..6]}/{digits[6..]}")))
  }
}
