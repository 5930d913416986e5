import ./samples { sketch }

fn pairs(clue: [Run]) -> List<(Int, Int)> { clue.map(run => (Int(run.ink), Int(run.length))) }

test "a run ends at a blank or at another ink" {
  expect pairs(clue_for([0, 1, 1, 0, 0, 1, 2, 2, 2])) == [(1, 2), (1, 1), (2, 3)]
  expect pairs(clue_for([1, 2, 1])) == [(1, 1), (2, 1), (1, 1)]
  expect clue_for([0, 0]).is_empty()
}

test "rows are read from the left, and columns from the top" {
  clues = Clues.of(sketch("aab/.../a.a").picture)
  expect clues.rows.map(pairs) == [[(1, 2), (2, 1)], [], [(1, 1), (1, 1)]]
  expect clues.columns.map(pairs) == [[(1, 1), (1, 1)], [(1, 1)], [(2, 1), (1, 1)]]
  expect pairs(clues.beside(:row(0))) == [(1, 2), (2, 1)]
  expect pairs(clues.beside(:column(1))) == [(1, 1)]
}

test "only runs of the same ink need room between them" {
  expect shortest_span(clue_for([0, 1, 1, 0, 0, 1, 0, 2])) == 5
  expect shortest_span([]) == 0
}

type FewColors = Int where 0 <= it <= 2

test "a clue is the line's stretches of one color, without the blank ones" (
  squares: List<FewColors>,
) {
  stretches = squares.chunks_by(color => color).filter(stretch => stretch[0] != blank)
  expect pairs(clue_for(squares.map(color => color)))
    == stretches.map(stretch => (Int(stretch[0]), Int(stretch.size)))
}
