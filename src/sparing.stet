// Looks for starters to add that leave the artist's needed. The most helpful square often settles
// one of hers too, which would then have to be left out.
import ./clues { Clues, is_answer }
import ./drawing { Picture }
import ./grid { Square }
import ./search { Budget, OutOfPatience, board_without, by_helpfulness, harmless_among }
import ./solver { Board, is_finished }
import ./starter_rules { is_halt }
import ./starters { after_revealing, finish_from }

// Adds some of the candidates to `revealed`, so that the puzzle is finished and yet none of the
// spared squares follows from the rest. Returns none if that can't be done.
fn finish_sparing(
  picture: Picture,
  clues: Clues,
  stuck: Board,
  revealed: [Square],
  spared: [Square],
  candidates: [Square],
  edit budget: Budget,
) -> List<Square>? {
  proved require is_answer(clues, picture) and is_halt(stuck, picture, clues)
  claim if succeeds and result is some(squares) { finish_from(stuck, squares, picture, clues) }

  board = after_revealing(picture, clues, stuck, revealed)
  if is_finished(board) { return copy revealed }

  open = candidates.filter(square => not board.at(square).is_settled())
  harmless = harmless_among(picture, clues, stuck, revealed, spared, open, edit budget)
  var untried = by_helpfulness(picture, clues, board, harmless, edit budget)

  // It's hopeless once all the untried squares together wouldn't finish the puzzle.
  while is_finished(after_revealing(picture, clues, board, untried)) {
    budget.spend(untried.size)
    best = untried.pop() else panic("an unfinished board needs another square")
    found = finish_sparing(picture, clues, stuck, revealed + [best], spared, untried, edit budget)
    if found is not none { return found }
  }

  none
}

// Given squares that finish the puzzle along with the asked ones, looks for others that do so and
// leave the asked ones needed. If it can't spare them all, it spares those that were given first.
pub fn spare_asked(
  picture: Picture,
  clues: Clues,
  stuck: Board,
  asked: [Square],
  proposed: [Square],
) -> List<Square> {
  proved require is_answer(clues, picture) and is_halt(stuck, picture, clues)
  proved require finish_from(stuck, asked + proposed, picture, clues)
  claim finish_from(stuck, asked + result, picture, clues)

  var best = copy proposed, budget = Budget.of(picture)
  {
    // No choice can save a square that follows from her others.
    var useful = copy asked
    for hers in reverse asked {
      others = board_without(picture, clues, stuck, useful, hers, edit budget)
      if others.at(hers).is_settled() { useful.retain(square => square != hers) }
    }

    var spared = List<Square>()
    for hers in useful {
      // Whenever the search stops, it has squares that finish the puzzle.
      invariant finish_from(stuck, asked + best, picture, clues)

      revealed = copy useful + copy best
      others = board_without(picture, clues, stuck, revealed, hers, edit budget)
      if others.at(hers).is_settled() {
        (wanted, all) = (copy spared + [hers], picture.squares())
        best = finish_sparing(picture, clues, stuck, useful, wanted, all, edit budget) else continue
        proof starters.finish_with_more(picture, clues, stuck, best, asked + best)
      }

      spared.push(hers)
    }
  } catch OutOfPatience(_) {}  // The best so far will do.

  best
}
