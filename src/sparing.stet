// Looks for starters to add that leave the artist's needed. The most helpful square often settles
// one of hers too, which would then have to be left out.
import ./grid { Square }
import ./search { Budget, OutOfPatience, Task, by_helpfulness }
import ./starter_rules { are_enough }

// Adds some of the candidates to `revealed`, so that the puzzle is finished and yet none of the
// spared squares follows from the rest. Returns none if that can't be done.
fn finish_sparing(
  task: Task,
  revealed: [Square],
  spared: [Square],
  candidates: [Square],
  edit budget: Budget,
) -> List<Square>? {
  claim if succeeds and result is some(squares) { are_enough(squares, task.picture, task.clues) }

  reader = task.unaided.after_revealing(revealed)
  if reader.is_finished() { return copy revealed }

  open = candidates.filter(square => not reader.has_settled(square))
  harmless = task.harmless_among(open, revealed, spared, edit budget)
  var untried = by_helpfulness(reader, harmless, edit budget)

  // It's hopeless once all the untried squares together wouldn't finish the puzzle.
  while reader.after_revealing(untried).is_finished() {
    budget.spend(untried.size)
    best = untried.pop() else panic("an unfinished board needs another square")
    found = finish_sparing(task, revealed + [best], spared, untried, edit budget)
    if found is not none { return found }
  }

  none
}

// Given squares that finish the puzzle along with the asked ones, looks for others that do so and
// leave the asked ones needed. If it can't spare them all, it spares those that were given first.
pub fn spare_asked(task: Task, proposed: [Square]) -> List<Square> {
  proved require are_enough(task.asked + proposed, task.picture, task.clues)
  claim are_enough(task.asked + result, task.picture, task.clues)

  var best = copy proposed, budget = Budget.of(task.picture)
  {
    // No choice can save a square that follows from her others.
    var useful = copy task.asked
    for hers in reverse task.asked {
      if task.reader_without(hers, useful, edit budget).has_settled(hers) {
        useful.retain(square => square != hers)
      }
    }

    var spared = List<Square>()
    for hers in useful {
      // Whenever the search stops, it has squares that finish the puzzle.
      invariant are_enough(task.asked + best, task.picture, task.clues)

      if task.reader_without(hers, copy useful + copy best, edit budget).has_settled(hers) {
        (wanted, all) = (copy spared + [hers], task.picture.squares())
        best = finish_sparing(task, useful, wanted, all, edit budget) else continue
      }

      spared.push(hers)
    }
  } catch OutOfPatience(_) {}  // The best so far will do.

  best
}
