// What goes in the book, and in which order.
import parallel
import ./drawing { Drawing }
import ./grade { Grade }
import ./hints { Hint, hints_for }
import ./puzzle { Puzzle }

pub type Entry {
  pub readonly puzzle: Puzzle,
  pub readonly effort: Size,
  pub readonly hints: List<Hint>,
}
  // Each hint follows from what's printed with it, and is true to the drawing.
  claim every hint in @hints { hint.is_fair_for(@puzzle) }

fn Entry.of(drawing: Drawing) -> Entry {
  claim result.puzzle.drawing == drawing

  puzzle = Puzzle.of(drawing)
  Entry { effort: grade.effort(puzzle), hints: hints_for(puzzle), puzzle }
}

pub fn Entry.grade(self) -> Grade { grade.grade_for(@effort) }

// Returns the puzzles from the easiest to the hardest. Ties stay in the order that they were given.
pub fn entries_for(drawings: [Drawing]) -> List<Entry> {
  // Each drawing is in the book as often as it was given. The prover can't follow this through
  // `parallel.map`.
  tested claim is_permutation(result.map(entry => entry.puzzle.drawing), drawings)

  // No puzzle comes before one that takes less effort, or one of an easier grade.
  claim every later in 0..result.size {
    every earlier in 0..later {
      result[earlier].effort <= result[later].effort
        and Int(result[earlier].grade()) <= Int(result[later].grade())
    }
  }

  var entries = parallel.map(drawings, drawing => Entry.of(drawing))

  entries.sort_by(entry => entry.effort)

  entries
}
