part of clues

pub spec fn without_last_square(clue: [Run]) -> [Run] {
  run = clue.last() else return []
  if run.length == 1 { return clue[..clue.size - 1] }
  clue[..clue.size - 1] + [Run { ink: run.ink, length: run.length - 1 }]
}

// Restates `fits` for one filled square at a time.
pub proof fn fits_last_square(clue: [Run], squares: [Color]) {
  require squares.size > 0, squares[squares.size - 1] != blank

  spec last = squares.size - 1
  claim fits(clue, squares)
    == (clue.size > 0
      and clue[clue.size - 1].ink == squares[last]
      and (clue[clue.size - 1].length > 1) == (last > 0 and squares[last - 1] == squares[last])
      and fits(without_last_square(clue), squares[..last]))
}

proof fn clue_gives_count(clue: [Run], squares: [Color], ink: Ink) {
  require fits(clue, squares)
  decreases squares.size
  claim squares.count_of(ink) == clue.sum(run => if run.ink == ink { run.length } else { 0 })

  if squares.size == 0 { return }
  if squares[squares.size - 1] == blank {
    clue_gives_count(clue, squares[..squares.size - 1], ink)
    return
  }

  run = clue[clue.size - 1]
  start = squares.size - run.length
  clue_gives_count(clue[..clue.size - 1], squares[..start], ink)
}

// A clue says how many squares each ink has, so two lines that fit it can't differ in just one.
pub proof fn last_square_follows(clue: [Run], a: [Color], b: [Color], at: Int) {
  require fits(clue, a), fits(clue, b), a.size == b.size, 0 <= at < a.size
  require every other in 0..a.size { other == at or a[other] == b[other] }
  claim a[at] == b[at]

  if a[at] == b[at] { return }
  ink = if a[at] == blank { b[at] } else { a[at] }
  clue_gives_count(clue, a, ink)
  clue_gives_count(clue, b, ink)
}

// Two lines that fit a clue have the same count of each ink, so neither has one that the other
// lacks.
pub proof fn has_same_inks(clue: [Run], a: [Color], b: [Color], at: Int) {
  require fits(clue, a), fits(clue, b), 0 <= at < a.size
  claim a[at] == blank or b.has(a[at])

  if a[at] == blank { return }
  clue_gives_count(clue, a, a[at])
  clue_gives_count(clue, b, a[at])
}
