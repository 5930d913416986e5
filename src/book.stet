// What goes in the book, and in which order.
import ./cleanup { Cleaned, Report }
import ./grade { Grade }
import ./grid { Square }
import ./hints { Hint, are_staged, hints_for }
import ./puzzle { Puzzle }
import ./starters { is_start }

pub type Entry {
  pub readonly puzzle: Puzzle,
  pub readonly effort: Size,
  pub readonly hints: List<Hint>,
  pub readonly report: Report,
}
  // Each hint follows from what's printed with it, and is true to the drawing.
  claim every hint in @hints { hint.is_fair_for(@puzzle) }
  // Each hint comes as soon as it can in its stage, and shows no more than has been found by then.
  claim are_staged(@hints, @puzzle)
  // Every puzzle has a first hint, and its board shows the starters and nothing else.
  claim @hints.size > 0 and is_start(@hints[0].known, @puzzle.drawing.picture, @puzzle.starters)
  // The effort is that of the steps that solve the puzzle.
  claim @effort == grade.effort_of(@puzzle, @puzzle.steps)

// What an entry is made from: a drawing, and the starters that the artist asked for in it.
pub data Source { cleaned: Cleaned, asked: List<Square> = [] }

pub spec fn Entry.source(self) -> Source {
  Source { cleaned: Cleaned { drawing: @puzzle.drawing, report: @report }, asked: @puzzle.asked }
}

fn Entry.of(source: Source) -> Entry {
  claim result.source() == source

  // All that's printed comes from the drawing and the asked squares, and not from the cleaning up.
  claim result.puzzle == Puzzle.of(source.cleaned.drawing, source.asked)
    and result.hints == hints_for(result.puzzle)

  Cleaned { drawing, report } = source.cleaned
  puzzle = Puzzle.of(drawing, source.asked)
  Entry { effort: grade.effort(puzzle), hints: hints_for(puzzle), puzzle, report }
}

pub fn Entry.grade(self) -> Grade { grade.grade_for(@effort) }

// Makes the puzzles on all cores. The prover follows `parallel_each` here, but not `parallel.map`.
fn entries_in_given_order(drawings: [Source]) -> List<Entry> {
  claim result.map(entry => entry.source()) == drawings

  var slots = List.filled_by<Entry?>(drawings.size, _ => none)
  slots.parallel_each((at, edit slot) => {
    invariant every done in 0..at {
      slots[done] is some(entry) and entry.source() == drawings[done]
    }

    slot = Entry.of(drawings[at])
  })

  var entries = List<Entry>()
  for at, slot in take slots {
    invariant entries.size == at
      and every done in 0..at { entries[done].source() == drawings[done] }

    entries.push(slot else panic("every drawing has been made into a puzzle"))
  }

  entries
}

// Returns the puzzles from the easiest to the hardest. Ties stay in the order that they were given.
pub fn entries_for(drawings: [Source]) -> List<Entry> {
  // Each drawing is in the book as often as it was given.
  claim is_permutation(result.map(entry => entry.source()), drawings)

  // No puzzle comes before one that takes less effort, or one of an easier grade.
  claim every later in 0..result.size {
    every earlier in 0..later {
      result[earlier].effort <= result[later].effort
        and Int(result[earlier].grade()) <= Int(result[later].grade())
    }
  }

  var entries = entries_in_given_order(drawings)
  entries.sort_by(entry => entry.effort)

  entries
}
