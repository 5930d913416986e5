// Prints each of the artist's starters that some allowed puzzle prints along with her earlier ones.
//
// The search in sparing.stet is quick, but shows all of her squares at once, so it misses a puzzle
// that needs an earlier one only while a later one is held back. This one misses none.
part proofs/priority

import ./grid { Square }
import ./reader { Reader }
import ./search { Budget, OutOfPatience, Task, by_helpfulness }
import ./solver { Board }
import ./starter_rules {
  are_enough, cannot_join, is_allowed, is_in_order, is_needed, needed_among_fewer,
}

// Unlike the quick search, this one pays for every square that it reveals.
fn reveal_to(reader: Reader, squares: [Square], edit budget: Budget) -> Reader {
  budget.spend(squares.size)
  reader.after_revealing(squares)
}

// Whether the square follows from the others. For one of the program's own, all of hers count too.
fn is_needless(task: Task, square: Square, squares: [Square], edit budget: Budget) -> Bool {
  claim if succeeds { result == not has_place(task, square, squares) }

  reader = if task.asked.has(square) { task.unaided } else { task.with_asked }
  with_others = reveal_to(reader, squares.filter(other => other != square), edit budget)
  proof place_is_among_others(task, square, squares, with_others.shown)
  with_others.has_settled(square)
}

// A dead end is an unfinished board on which the search has got stuck. To get past one, some square
// that's open on it has to be a starter. So this takes the dead end with the fewest ways out, where
// a doomed choice is soonest found out, and returns the most helpful of them, which is the last.
fn next_to_try(dead_ends: [Board], revealed: [Square], untried: [Square]) -> Square {
  var choices = copy untried
  for end in dead_ends {
    if revealed.any(square => not end.at(square).is_settled()) { continue }
    ways_out = untried.filter(square => not end.at(square).is_settled())
    if ways_out.size < choices.size { choices = ways_out }
  }

  choices.last() else panic("squares that finish the puzzle get past every dead end")
}

// Adds some of the candidates to `revealed` to make an allowed puzzle, or returns none if that
// can't be done.
fn find_allowed(
  task: Task,
  revealed: [Square],
  spared: [Square],
  candidates: [Square],
  edit dead_ends: List<Board>,
  edit budget: Budget,
) -> List<Square>? {
  proved require every square in spared { revealed.has(square) }
  claim if succeeds and result is some(squares) {
    is_allowed(squares, task.asked, task.picture, task.clues)
      and every square in revealed { squares.has(square) }
  }

  claim if succeeds and result is none { not can_complete(task, revealed, candidates) }

  proof completion_has_places(task, revealed, candidates)
  for at, square in reverse revealed {
    invariant every each in revealed[at..] { has_place(task, each, revealed) }

    if is_needless(task, square, revealed, edit budget) { return none }
  }

  reader = reveal_to(task.unaided, revealed, edit budget)
  proof finished_is_allowed(task, revealed)
  if reader.is_finished() { return copy revealed }

  with_all = reveal_to(task.with_asked, revealed, edit budget)
  open = candidates.filter(square => {
    not if task.asked.has(square) {
      reader.has_settled(square)
    } else {
      with_all.has_settled(square)
    }
  })

  harmless = task.harmless_among(open, revealed, spared, edit budget)
  var untried = by_helpfulness(reader, harmless, edit budget)
  proof only_useless_are_dropped(task, revealed, spared, candidates, untried)
  loop {
    // If there's a puzzle to be found, it takes just squares that haven't been tried.
    invariant if can_complete(task, revealed, candidates) { can_complete(task, revealed, untried) }

    // It's hopeless once all the untried squares together wouldn't finish the puzzle.
    furthest = reveal_to(reader, untried, edit budget)
    proof completion_finishes(task, revealed, untried)
    if not furthest.is_finished() {
      dead_ends.push_unique(furthest.board)
      return none
    }

    next = next_to_try(dead_ends, revealed, untried)
    spec before = untried
    untried.retain(square => square != next)
    proof with_or_without(task, revealed, before, next, untried)
    found = find_allowed(task, revealed + [next], spared, untried, edit dead_ends, edit budget)
    if found is not none { return found }
  }
}

// Takes her squares in order, and changes `best` to print each that it can along with the earlier.
fn print_in_order(task: Task, edit best: List<Square>) {
  proved require is_allowed(best, task.asked, task.picture, task.clues)
  claim is_allowed(best, task.asked, task.picture, task.clues)
  claim if succeeds {
    is_in_order(task.asked.size, best, task.asked, task.picture, task.clues)
  }

  var budget = Budget.of(task.picture), dead_ends = List<Board>(), printed = List<Square>()
  for done, hers in task.asked {
    // Whenever the search stops, it has an allowed puzzle, which is right about her squares so far.
    invariant is_allowed(best, task.asked, task.picture, task.clues)
    invariant is_in_order(done, best, task.asked, task.picture, task.clues)
    invariant lists_printed(task, printed, best, done)

    if not best.has(hers) {
      (wanted, all) = (copy printed + [hers], task.picture.squares())
      if find_allowed(task, wanted, wanted, all, edit dead_ends, edit budget) is some(found) {
        proof still_in_order(task, printed, best, done, found)
        best = found
      } else {
        proof cannot_be_printed(task, printed, best, done, all)
        continue
      }
    }

    printed.push_unique(hers)
  }
}

// Given an allowed puzzle's starters, keeps them unless others do better by the artist's order.
pub fn honor_order(task: Task, proposed: [Square]) -> List<Square> {
  proved require is_allowed(proposed, task.asked, task.picture, task.clues)
  claim is_allowed(result, task.asked, task.picture, task.clues)
  claim if print_in_order never failed {
    is_in_order(task.asked.size, result, task.asked, task.picture, task.clues)
  }

  var best = copy proposed
  print_in_order(task, edit best) catch OutOfPatience(_) {}  // The best so far will do.
  best
}
