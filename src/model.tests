// A slow and obvious reader, written from the rules of the puzzle. It shares no code with the
// solver.

// A clue is a list of (color, length), and 0 is blank.
pub fn runs(squares: [Int]) -> List<(Int, Int)> {
  stretches = squares.chunks_by(color => color).filter(stretch => stretch[0] != 0)
  stretches.map(stretch => (stretch[0], Int(stretch.size)))
}

// Tries every way to fill in a line, and returns the colors that each square has in those that fit.
pub fn narrow(clue: [(Int, Int)], known: [List<Int>]) -> List<List<Int>> {
  var ways: List<List<Int>> = [[]]
  for colors in known {
    ways = ways.flat_map(way => colors.map(color => way + [color]))
  }

  ways.retain(way => runs(way) == clue)
  List.filled_by(known.size, at => known[at].filter(color => ways.any(way => way[at] == color)))
}
