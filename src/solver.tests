import ./color_set { any_color }
import ./drawing { Picture }
import ./model
import ./samples { Doodle, rows_of, sketch }

fn attempt(picture: Picture) -> (Board, List<Step>) {
  var board = Grid.filled_by(picture.width, picture.height, _ => any_color)
  steps = solve(Clues.of(picture), edit board)
  (board, steps)
}

fn colors_left(board: Board) -> model.Board {
  List.filled_by(board.height, row => {
    board.along(:row(row)).map(square => [0, 1, 2, 3].filter(color => square.has(color)))
  })
}

test "a plain picture is solved, fullest lines first" {
  picture = sketch(".#./###/.#.").picture
  (board, steps) = attempt(picture)
  expect is_finished(board)
  expect colors_left(board) == [[[0], [1], [0]], [[1], [1], [1]], [[0], [1], [0]]]
  expect steps.map(step => step.line) == [:row(1), :column(1), :row(0), :row(2)]
}

test "it doesn't guess between two pictures with the same clues" {
  (board, _) = attempt(sketch("#./.#").picture)
  expect not is_finished(board)
  expect colors_left(board) == [[[0, 1], [0, 1]], [[0, 1], [0, 1]]]
}

test "what a row rules out helps its columns" {
  expect is_finished(attempt(sketch("a./.b").picture).0)
}

test "it gets exactly as far as the model does" (doodle: Doodle) {
  picture = doodle.drawing().picture
  expect colors_left(attempt(picture).0) == model.solve(rows_of(picture), [])
}
