part of clues

pub spec fn without_last_square(clue: [Run]) -> [Run] {
  run = clue.last() else return []
  if run.length == 1 { return clue[..clue.size - 1] }
  clue[..clue.size - 1] + [Run { ink: run.ink, length: run.length - 1 }]
}

// Restates `fits` for one filled square at a time.
pub proof fn fits_last_square(clue: [Run], squares: [Color]) {
  require squares.size > 0, squares[squares.size - 1] != blank

  spec last = squares.size - 1
  claim fits(clue, squares)
    == (clue.size > 0
      and clue[clue.size - 1].ink == squares[last]
      and (clue[clue.size - 1].length > 1) == (last > 0 and squares[last - 1] == squares[last])
      and fits(without_last_square(clue), squares[..last]))
}
