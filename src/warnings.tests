import ./book
import ./samples { sketch, unchanged }

fn warnings_for(sketches: [Str]) -> List<Text> {
  about(book.entries_for(unchanged(sketches.map(rows => sketch(rows)))))
}

test "each later copy names the first in the book, whatever comes between them" {
  expect warnings_for(["ab", "ba", "ab", "#", "ba", "ab"]) == [
    "puzzle 4 is the same drawing as puzzle 2",
    "puzzle 5 is the same drawing as puzzle 3",
    "puzzle 6 is the same drawing as puzzle 2",
  ]
}

test "drawings aren't the same if a color, a square, the shape or a margin differs" {
  expect warnings_for(["aa/a.", each("bb/b.", "aa/b.", "aa/.a", "aaa.", "aa./a..", "aa/a./..")])
    == []
}

test "a puzzle can get every warning" {
  diagonal = List.filled_by(12, row => "#".pad_start(row + 1, '.').pad_end(59, '.')).join("/")
  expect warnings_for([diagonal, diagonal])[2..] == [
    "puzzle 2 has squares under 3 mm on A4, so print it on larger paper",
    "puzzle 2 is the same drawing as puzzle 1",
    "puzzle 2 needs 11 starter squares, so its drawing may need retouching",
  ]
}
