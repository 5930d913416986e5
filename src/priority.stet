// Prints each of the artist's starters that some allowed puzzle prints along with her earlier ones.
//
// The search in sparing.stet is quick, but shows all of her squares at once, so it misses a puzzle
// that needs an earlier one only while a later one is held back. This one misses none.
part proofs/priority

import ./clues { Clues, is_answer }
import ./drawing { Picture }
import ./grid { Square }
import ./search { Budget, OutOfPatience, by_helpfulness, harmless_among }
import ./solver { Board, is_finished }
import ./starter_rules {
  are_enough, cannot_join, is_allowed, is_first_halt, is_halt, is_in_order, is_needed, shows,
  stays_open,
}
import ./starters { after_revealing, is_next_halt }

// `stuck` is how far a reader gets with no starters, and `with_asked` with all of hers.
type Task { picture: Picture, clues: Clues, asked: List<Square>, stuck: Board, with_asked: Board }
  claim is_answer(@clues, @picture)
  claim is_first_halt(@stuck, [], @picture, @clues)
    and is_first_halt(@with_asked, @asked, @picture, @clues)

fn Task.reveal_on(self, base: Board, squares: [Square], edit budget: Budget) -> Board {
  proved require is_halt(base, @picture, @clues)
  claim if succeeds { is_next_halt(result, @picture, @clues, base, squares) }

  budget.spend(squares.size)
  after_revealing(@picture, @clues, base, squares)
}

// Whether the square follows from the others. For one of the program's own, all of hers count too.
fn Task.is_needless(self, square: Square, squares: [Square], edit budget: Budget) -> Bool {
  claim if succeeds { result == not @has_place(square, squares) }

  base = if @asked.has(square) { @stuck } else { @with_asked }
  board = @reveal_on(base, squares.filter(other => other != square), edit budget)
  proof place_is_open(self, square, squares, board)
  board.at(square).is_settled()
}

// A dead end is an unfinished board on which the search has got stuck. To get past one, some square
// that's open on it has to be a starter. So this takes the dead end with the fewest ways out, where
// a doomed choice is soonest found out, and returns the most helpful of them, which is the last.
fn next_to_try(dead_ends: [Board], revealed: [Square], untried: [Square]) -> Square {
  var choices = copy untried
  for end in dead_ends {
    if revealed.any(square => not end.at(square).is_settled()) { continue }
    ways_out = untried.filter(square => not end.at(square).is_settled())
    if ways_out.size < choices.size { choices = ways_out }
  }

  choices.last() else panic("squares that finish the puzzle get past every dead end")
}

// Adds some of the candidates to `revealed` to make an allowed puzzle, or returns none if that
// can't be done.
fn Task.find_allowed(
  self,
  revealed: [Square],
  spared: [Square],
  candidates: [Square],
  edit dead_ends: List<Board>,
  edit budget: Budget,
) -> List<Square>? {
  proved require every square in spared { revealed.has(square) }
  claim if succeeds and result is some(squares) {
    is_allowed(squares, @asked, @picture, @clues)
      and every square in revealed { squares.has(square) }
  }

  claim if succeeds and result is none { not @can_complete(revealed, candidates) }

  proof completion_has_places(self, revealed, candidates)
  for at, square in reverse revealed {
    invariant every each in revealed[at..] { @has_place(each, revealed) }

    if @is_needless(square, revealed, edit budget) { return none }
  }

  board = @reveal_on(@stuck, revealed, edit budget)
  proof finished_is_allowed(self, revealed, board)
  if is_finished(board) { return copy revealed }

  with_all = @reveal_on(@with_asked, revealed, edit budget)
  open = candidates.filter(square => {
    not if @asked.has(square) {
      board.at(square).is_settled()
    } else {
      with_all.at(square).is_settled()
    }
  })

  harmless = harmless_among(@picture, @clues, @stuck, revealed, spared, open, edit budget)
  var untried = by_helpfulness(@picture, @clues, board, harmless, edit budget)
  proof only_useless_are_dropped(self, revealed, spared, candidates, board, with_all, untried)
  loop {
    // If there's a puzzle to be found, it takes just squares that haven't been tried.
    invariant if @can_complete(revealed, candidates) { @can_complete(revealed, untried) }

    // It's hopeless once all the untried squares together wouldn't finish the puzzle.
    furthest = @reveal_on(board, untried, edit budget)
    proof completion_finishes(self, revealed, board, untried, furthest)
    if not is_finished(furthest) {
      dead_ends.push_unique(furthest)
      return none
    }

    next = next_to_try(dead_ends, revealed, untried)
    spec before = untried
    untried.retain(square => square != next)
    proof with_or_without(self, revealed, before, next, untried)
    found = @find_allowed(revealed + [next], spared, untried, edit dead_ends, edit budget)
    if found is not none { return found }
  }
}

// Takes her squares in order, and changes `best` to print each that it can along with the earlier.
fn Task.print_in_order(self, edit best: List<Square>) {
  proved require is_allowed(best, @asked, @picture, @clues)
  claim is_allowed(best, @asked, @picture, @clues)
  claim if succeeds { is_in_order(@asked.size, best, @asked, @picture, @clues) }

  var budget = Budget.of(@picture), dead_ends = List<Board>(), printed = List<Square>()
  for done, hers in @asked {
    // Whenever the search stops, it has an allowed puzzle, which is right about her squares so far.
    invariant is_allowed(best, @asked, @picture, @clues)
    invariant is_in_order(done, best, @asked, @picture, @clues)
    invariant @lists_printed(printed, best, done)

    if not best.has(hers) {
      wanted = copy printed + [hers]
      squares = @picture.squares()
      if @find_allowed(wanted, wanted, squares, edit dead_ends, edit budget) is some(found) {
        proof still_in_order(self, printed, best, done, found)
        best = found
      } else {
        proof cannot_be_printed(self, printed, best, done, squares)
        continue
      }
    }

    printed.push_unique(hers)
  }
}

// Given an allowed puzzle's starters, keeps them unless others do better by the artist's order.
pub fn honor_order(
  picture: Picture,
  clues: Clues,
  stuck: Board,
  asked: [Square],
  proposed: [Square],
) -> List<Square> {
  proved require is_answer(clues, picture) and is_first_halt(stuck, [], picture, clues)
  proved require is_allowed(proposed, asked, picture, clues)
  claim is_allowed(result, asked, picture, clues)
  claim if Task.print_in_order never failed {
    is_in_order(asked.size, result, asked, picture, clues)
  }

  with_asked = after_revealing(picture, clues, stuck, asked)
  task = Task { picture, clues, asked, stuck, with_asked }
  var best = copy proposed
  task.print_in_order(edit best) catch OutOfPatience(_) {}  // The best so far will do.
  best
}
