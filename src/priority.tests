import random
import ./clues { Clues }
import ./samples { from_text, kucing, layang }

// Asks for some of the squares that logic leaves open.
fn some_asked(reader: Reader, count: Int, seed: Int) -> List<Square> {
  var open = reader.board.squares().filter(square => not reader.has_settled(square))
  var rng = random.new(seed)
  rng.shuffle(edit open)
  copy open.first_items(count)
}

// A search that gives up fails the test, with OutOfPatience.
test "the search doesn't give up on the cat or the kite" {
  picture = from_text(each(kucing, layang)).picture
  clues = Clues.of(picture)
  asked = some_asked(Reader.unaided(picture, clues), each(2, 3, 5, 40), each(0..4))
  task = Task.of(picture, clues, asked)

  // A real run skips the squares that its puzzle already has. This searches for every one.
  var budget = Budget.of(picture), dead_ends = List<Board>()
  var printed = List<Square>(), puzzles = List<List<Square>>()
  for hers in asked {
    wanted = copy printed + [hers]
    found = find_allowed(task, wanted, wanted, picture.squares(), edit dead_ends, edit budget)
    puzzles.push(found else continue)
    printed.push(hers)
  }

  expect not printed.is_empty()

  // From the allowed puzzle for just her first square, print_in_order gets to the same squares.
  var best = copy puzzles[0]
  print_in_order(task, edit best)
  expect asked.filter(square => best.has(square)) == printed
}
