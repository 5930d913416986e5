import random
import ./samples { as_drawn }
import ./solver
import ./starters
import ./text_drawing

const kucing: Str = embed "../examples/kucing.txt"
const layang: Str = embed "../examples/layang-layang.txt"

test "the search doesn't give up on the cat or the kite" {
  picture = as_drawn(text_drawing.parse(each(kucing, layang), "example")).picture
  clues = Clues.of(picture)
  var stuck = starters.starting_board(picture, [])
  _ = solver.solve(clues, edit stuck)

  var open = picture.squares().filter(square => not stuck.at(square).is_settled())
  var rng = random.new(each(0..4))
  rng.shuffle(edit open)
  asked = open.first_items(each(2, 3, 5, 40))

  with_asked = after_revealing(picture, clues, stuck, asked)
  var best = List<Square>()
  Task { picture, clues, asked, stuck, with_asked }.print_in_order(edit best)
  expect asked.any(square => best.has(square))
}
