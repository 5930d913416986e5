import random
import ./clues { Clues }
import ./samples { from_text, kucing, layang }

test "the search doesn't give up on the cat or the kite" {
  picture = from_text(each(kucing, layang)).picture
  clues = Clues.of(picture)
  unaided = Reader.unaided(picture, clues)
  var open = picture.squares().filter(square => not unaided.has_settled(square))
  var rng = random.new(each(0..4))
  rng.shuffle(edit open)
  asked = open.first_items(each(2, 3, 5, 40))

  var best = List<Square>()
  print_in_order(Task.of(picture, clues, asked), edit best)
  expect asked.any(square => best.has(square))
}
