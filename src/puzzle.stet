// A drawing that's ready to publish.
import ./clues { Clues }
import ./drawing { Drawing }
import ./grid { Square }
import ./solver { Board, Step }
import ./starters { starting_board }

pub type Puzzle {
  pub readonly drawing: Drawing,
  pub readonly clues: Clues,
  pub readonly starters: List<Square>,
  pub readonly steps: List<Step>,  // one way to solve it
}

pub fn Puzzle.of(take drawing: Drawing) -> Puzzle {
  clues = Clues.of(drawing.picture)
  chosen = starters.choose(drawing.picture, clues)
  var board = starting_board(drawing.picture, chosen)
  steps = solver.solve(clues, edit board)
  Puzzle { drawing, clues, starters: chosen, steps }
}

pub fn Puzzle.start(self) -> Board { starting_board(@drawing.picture, @starters) }
