// Prints each of the artist's starters that some allowed puzzle prints along with her earlier ones.
//
// The search in sparing.stet is quick, but shows all of her squares at once, so it misses a puzzle
// that needs an earlier one only while a later one is held back. This one misses none.
import ./clues { Clues, is_answer }
import ./drawing { Picture }
import ./grid { Square }
import ./solver { Board, is_finished }
import ./sparing { OutOfPatience, by_helpfulness, harmless_among, patience_for, spend }
import ./starters { after_revealing, is_halt }

// `stuck` is how far a reader gets with no starters, and `with_asked` with all of hers.
type Task { picture: Picture, clues: Clues, asked: List<Square>, stuck: Board, with_asked: Board }

// A dead end is an unfinished board on which the search has got stuck.
type Search { reveals_left: Int, dead_ends: List<Board> = [] }

fn Task.reveal_on(self, base: Board, squares: [Square], edit search: Search) -> Board {
  spend(edit search.reveals_left, squares.size)
  after_revealing(@picture, @clues, base, squares)
}

// Whether one of these follows from the others. For the program's own, all of hers count as well.
fn Task.has_needless(self, squares: [Square], edit search: Search) -> Bool {
  for square in reverse squares {
    others = squares.filter(other => other != square)
    base = if @asked.has(square) { @stuck } else { @with_asked }
    if @reveal_on(base, others, edit search).at(square).is_settled() { return true }
  }

  false
}

// To get past a dead end, some square that's open on it has to be a starter. So this takes the one
// with the fewest ways out, where a doomed choice is soonest found out, and returns the last.
fn Search.next_to_try(self, revealed: [Square], untried: [Square]) -> Square {
  var choices = copy untried
  for end in @dead_ends {
    if revealed.any(square => not end.at(square).is_settled()) { continue }
    ways_out = untried.filter(square => not end.at(square).is_settled())
    if ways_out.size < choices.size { choices = ways_out }
  }

  choices.last() else panic("squares that finish the puzzle get past every dead end")
}

// Adds some of the candidates to `revealed` to make an allowed puzzle, or returns none if that
// can't be done.
fn Task.complete(
  self,
  revealed: [Square],
  spared: [Square],
  candidates: [Square],
  edit search: Search,
) -> List<Square>? {
  if @has_needless(revealed, edit search) { return none }

  board = @reveal_on(@stuck, revealed, edit search)
  if is_finished(board) { return copy revealed }

  with_all = @reveal_on(@with_asked, revealed, edit search)
  open = candidates.filter(square => {
    not if @asked.has(square) {
      board.at(square).is_settled()
    } else {
      with_all.at(square).is_settled()
    }
  })

  harmless =
    harmless_among(@picture, @clues, @stuck, revealed, spared, open, edit search.reveals_left)
  var untried = by_helpfulness(@picture, @clues, board, harmless, edit search.reveals_left)
  loop {
    // It's hopeless once all the untried squares together wouldn't finish the puzzle.
    furthest = @reveal_on(board, untried, edit search)
    if not is_finished(furthest) {
      search.dead_ends.push_unique(furthest)
      return none
    }

    next = search.next_to_try(revealed, untried)
    untried.retain(square => square != next)
    found = @complete(revealed + [next], spared, untried, edit search)
    if found is not none { return found }
  }
}

// Takes her squares in order, and changes `best` to print each that it can along with the earlier.
fn Task.print_in_order(self, edit best: List<Square>) {
  var search = Search { reveals_left: patience_for(@picture) }, printed = List<Square>()
  for hers in @asked {
    if not best.has(hers) {
      wanted = copy printed + [hers]
      best = @complete(wanted, wanted, @picture.squares(), edit search) else continue
    }

    printed.push_unique(hers)
  }
}

// Given an allowed puzzle's starters, keeps them unless others do better by the artist's order.
pub fn improve(
  picture: Picture,
  clues: Clues,
  stuck: Board,
  asked: [Square],
  proposed: [Square],
) -> List<Square> {
  with_asked = after_revealing(picture, clues, stuck, asked)
  task = Task { picture, clues, asked, stuck, with_asked }
  var best = copy proposed
  task.print_in_order(edit best) catch OutOfPatience(_) {}  // The best so far will do.
  best
}
