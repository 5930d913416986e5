// What goes in the book, and in which order.
import parallel
import ./drawing { Drawing }
import ./grade { Grade }
import ./hints { Hint, hints_for }
import ./puzzle { Puzzle }

pub type Entry {
  pub readonly puzzle: Puzzle,
  pub readonly effort: Int,
  pub readonly hints: List<Hint>,
}
  // Each hint follows from what's printed with it, and is true to the drawing.
  claim every hint in @hints { hint.is_fair_for(@puzzle) }

fn Entry.of(drawing: Drawing) -> Entry {
  puzzle = Puzzle.of(drawing)
  Entry { effort: grade.effort(puzzle), hints: hints_for(puzzle), puzzle }
}

pub fn Entry.grade(self) -> Grade { grade.grade_for(@effort) }

// Returns the puzzles from the easiest to the hardest. Ties stay in the order that they were given.
pub fn entries_for(drawings: [Drawing]) -> List<Entry> {
  var entries = parallel.map(drawings, drawing => Entry.of(drawing))
  entries.sort_by(entry => entry.effort)
  entries
}
