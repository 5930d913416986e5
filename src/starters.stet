// Chooses the squares that are printed in a puzzle, so that line reasoning never gets stuck.
//
// `choose`, at the end, runs four passes. The second is a quick search (sparing.stet), and the last
// an exact one (priority.stet). Neither can replace the other: the quick one misses some puzzles,
// and the exact one alone would choose other starters, and give up sooner on a large drawing.
import parallel
import ./clues { Clues, is_answer }
import ./color_set { any_color, only }
import ./drawing { Picture }
import ./grid { Grid, Square, same_size }
import ./priority
import ./reader { Reader }
import ./search { Task }
import ./solver { Board, admits }
import ./sparing
import ./starter_rules { are_enough, is_allowed, is_in_order, is_needed, needed_among_fewer }

// How many squares are tried each time that the solver is stuck. More may give fewer starters.
const squares_to_try = 32

// The starters have their colors from the picture, and nothing is known about any other square.
pub spec fn is_start(board: Board, picture: Picture, starters: [Square]) -> Bool {
  same_size(board, picture) and every square: Square {
    if board.has(square) {
      board.at(square) == if starters.has(square) { only(picture.at(square)) } else { any_color }
    }
  }
}

// The board as it's printed.
pub fn starting_board(picture: Picture, starters: [Square]) -> Board {
  claim never panics
  claim is_start(result, picture, starters) and admits(result, picture)

  Grid.filled_by(picture.width, picture.height, square => {
    if starters.has(square) { only(picture.at(square)) } else { any_color }
  })
}

// Tries open squares from all over the board, and returns the best of them.
fn most_helpful(reader: Reader) -> Square {
  open = reader.board.squares().filter(square => not reader.has_settled(square))
  count = min(open.size, squares_to_try)
  tried = List.filled_by(count, at => open[at * open.size / count])
  scores = parallel.map(tried, square => reader.helpfulness_of(square))
  tried[scores.find_max_by(score => score) else panic("a stuck board has an open square")]
}

// Reveals one square after another, until the puzzle is finished.
fn propose(stuck: Reader) -> List<Square> {
  claim are_enough(stuck.shown + result, stuck.picture, stuck.clues)

  var reader = copy stuck, revealed = List<Square>()
  while not reader.is_finished() {
    invariant reader.shown == stuck.shown + revealed

    square = most_helpful(reader)
    reader = reader.after_revealing([square])
    revealed.push(square)
  }

  revealed
}

// Given squares that let the reader finish, drops all those that they can do without. Where there's
// a choice, it keeps the later ones.
//
// Solving from the start without each square in turn would take minutes on a large, sparse drawing.
// So this sifts each half with the other half revealed, as Junker's QuickXplain does.
fn keep_needed(reader: Reader, squares: [Square]) -> List<Square> {
  proved require are_enough(reader.shown + squares, reader.picture, reader.clues)
  claim are_enough(reader.shown + result, reader.picture, reader.clues)
  claim every square in result {
    squares.has(square) and is_needed(square, reader.shown + result, reader.picture, reader.clues)
  }

  if reader.is_finished() { return [] }
  if squares.size <= 1 { return copy squares }

  (first, second) = (squares[..squares.size / 2], squares[squares.size / 2..])
  from_first = keep_needed(reader.after_revealing(second), first)
  from_second = keep_needed(reader.after_revealing(from_first), second)

  spec kept = reader.shown + (from_first + from_second)
  proof needed_among_fewer(
    from_first,
    reader.shown + second + from_first,
    kept,
    reader.picture,
    reader.clues,
  )
  from_first + from_second
}

// The squares finish the puzzle along with all of the artist's, and each is needed even then.
spec fn fill_gaps(added: [Square], task: Task) -> Bool {
  are_enough(task.asked + added, task.picture, task.clues) and every square in added {
    is_needed(square, task.asked + added, task.picture, task.clues)
  }
}

// The first pass adds the most helpful squares to those that the artist asked for.
fn add_helpful(task: Task) -> List<Square> {
  claim fill_gaps(result, task)

  keep_needed(task.with_asked, propose(task.with_asked))
}

// The second trades those for others, where that leaves more of hers needed.
fn trade_to_spare_asked(task: Task, added: [Square]) -> List<Square> {
  proved require fill_gaps(added, task)
  claim fill_gaps(result, task)

  traded = sparing.spare_asked(task, added)
  if traded == added { traded } else { keep_needed(task.with_asked, traded) }
}

// The third puts hers before the added ones, but drops those that are needless, from the last back.
fn join_needed_asked(task: Task, added: [Square]) -> List<Square> {
  proved require fill_gaps(added, task)
  claim is_allowed(result, task.asked, task.picture, task.clues)

  hers = keep_needed(task.unaided.after_revealing(added), task.asked.reversed())

  spec kept = hers + added
  proof needed_among_fewer(hers, added + hers, kept, task.picture, task.clues)
  proof needed_among_fewer(added, task.asked + added, kept, task.picture, task.clues)
  proof needed_among_fewer(added, task.asked + added, task.asked + kept, task.picture, task.clues)
  hers + copy added
}

// Returns a puzzle's starters. The last pass tries to print each of hers that the third dropped.
pub fn choose(picture: Picture, clues: Clues, asked: [Square]) -> List<Square> {
  proved require is_answer(clues, picture)
  claim is_allowed(result, asked, picture, clues)
  claim if priority.print_in_order never failed {
    is_in_order(asked.size, result, asked, picture, clues)
  }

  task = Task.of(picture, clues, asked)
  helpful = add_helpful(task)
  if asked.is_empty() { return helpful }

  added = trade_to_spare_asked(task, helpful)
  allowed = join_needed_asked(task, added)
  priority.honor_order(task, allowed)
}
