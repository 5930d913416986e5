// A reader who has been shown some squares of a puzzle, and has reasoned as far as they can.
part proofs/reader

import ./clues { Clues, is_answer }
import ./color_set { any_color, only }
import ./colors { blank }
import ./drawing { Picture }
import ./grid { Grid, Line, Square, same_size }
import ./solver { Board, Step, admits, is_stuck, is_within }
import ./starter_rules { are_enough, is_first_halt, is_halt, is_needed, shows }

pub type Reader {
  pub readonly picture: Frozen<Picture>,
  pub readonly clues: Frozen<Clues>,
  pub readonly board: Board,
  pub readonly shown: ProofOnly<List<Square>>,
}
  // The board depends on which squares were shown, and not on their order or when they came.
  claim is_answer(@clues, @picture) and is_first_halt(@board, @shown, @picture, @clues)

// Returns a reader who has only the clues.
pub fn Reader.unaided(picture: Picture, clues: Clues) -> Reader {
  proved require is_answer(clues, picture)
  claim result.picture == picture and result.clues == clues and result.shown == []

  var board = Grid.filled_by(picture.width, picture.height, _ => any_color)
  spec start = board
  _steps = solver.solve(clues, edit board)
  proof reaches_first_halt(picture, clues, start, _steps, board)
  Reader { picture: Frozen.of(picture), clues: Frozen.of(clues), board, shown: proof_only([]) }
}

// Shows the reader some more squares, and returns how far they get then.
pub fn Reader.after_revealing(self, squares: [Square]) -> Reader {
  claim result.picture == @picture and result.clues == @clues
  claim result.shown == @shown + squares

  var board = copy @board, disturbed = List<Line>()
  for square in squares {
    board.put(square, only(@picture.at(square)))
    disturbed.push_unique(:row(square.row))
    disturbed.push_unique(:column(square.column))
  }

  spec revealed = board
  proof only_disturbed_lines_change(@picture, @clues, @board, squares, board, disturbed)
  _steps = solver.deduce(@clues, edit board, disturbed)
  proof reaches_first_halt(@picture, @clues, revealed, _steps, board)
  proof halts_after_revealing(self, squares, revealed, board)
  Reader { picture: @picture, clues: @clues, board, shown: proof_only(@shown + squares) }
}

pub fn Reader.is_finished(self) -> Bool {
  claim result == are_enough(@shown, @picture, @clues)

  solver.is_finished(@board)
}

pub fn Reader.has_settled(self, square: Square) -> Bool {
  claim result == (@shown.has(square) or not is_needed(square, @shown, @picture, @clues))

  left = @board.at(square)
  proof settled_isnt_needed(self, square)
  left.is_settled()
}

// A square is the better starter if it settles more. In a tie, a filled square wins, since it looks
// better on the page.
pub fn Reader.helpfulness_of(self, square: Square) -> (Int, Bool) {
  (solver.count_settled(@after_revealing([square]).board), @picture.at(square) != blank)
}
