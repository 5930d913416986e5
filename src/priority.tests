import random
import ./clues { Clues }
import ./samples { as_drawn }
import ./text_drawing

const kucing: Str = embed "../examples/kucing.txt"
const layang: Str = embed "../examples/layang-layang.txt"

test "the search doesn't give up on the cat or the kite" {
  picture = as_drawn(text_drawing.parse(each(kucing, layang), "example")).picture
  clues = Clues.of(picture)
  unaided = Reader.unaided(picture, clues)
  var open = picture.squares().filter(square => not unaided.has_settled(square))
  var rng = random.new(each(0..4))
  rng.shuffle(edit open)
  asked = open.first_items(each(2, 3, 5, 40))

  var best = List<Square>()
  print_in_order(Task.of(picture, clues, asked), edit best)
  expect asked.any(square => best.has(square))
}
