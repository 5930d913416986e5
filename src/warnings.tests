import random
import ./book { Source }
import ./cleanup { Cleaned, Report, Settings }
import ./colors { Rgb, gray, white }
import ./samples {
  diagonal, from_text, on_sheet, row_of, sketch, sketch_image, solution_colors, unchanged,
}

fn warnings_for(sketches: [Str]) -> List<Text> {
  about(book.entries_for(unchanged(sketches.map(rows => sketch(rows)))))
}

test "each later copy names the first in the book, whatever comes between them" {
  expect warnings_for(["ab", "ba", "ab", "#", "ba", "ab"]) == [
    "puzzle 3 is puzzle 2 in other colors",
    "puzzle 4 is the same drawing as puzzle 2",
    "puzzle 5 is the same drawing as puzzle 3",
    "puzzle 6 is the same drawing as puzzle 2",
  ]
}

test "drawings aren't the same if a square, the shape or a margin differs" {
  expect warnings_for(["aa/a.", each("aa/b.", "aa/.a", "aaa.", "aa./a..", "aa/a./..")]) == []
}

test "a recolored drawing names the first of its kind, unless it's a copy" {
  expect warnings_for(["aa/a.", "bb/b.", "##/#.", "bb/b."]) == [
    "puzzle 2 is puzzle 1 in other colors",
    "puzzle 3 is puzzle 1 in other colors",
    "puzzle 4 is the same drawing as puzzle 2",
  ]
}

test "recoloring is ink for ink, so it doesn't join two inks or swap one with blank" {
  expect warnings_for(["abc.", each("aba.", "ab.c", "bbb.")]) == []
}

test "neither warning about repeats looks at the background, and white isn't blank" {
  on_blue = Settings { background: :given(sketch("b").inks[0]) }
  others = ["ab#", "aw#", "cb#"].map(rows => {
    Source { cleaned: cleanup.clean(sketch_image(rows), on_blue) }
  })

  expect about(book.entries_for(unchanged([sketch("a.#")]) + others)) == [
    "puzzle 2: background #1d4e9e",
    "puzzle 2 is the same drawing as puzzle 1",
    "puzzle 3: background #1d4e9e",
    "puzzle 3 is puzzle 1 in other colors",
    "puzzle 4: background #1d4e9e",
  ]
}

test "the changes come first, and the warnings about scale and colors last" {
  drawings = ["a", "b"].map(ink => {
    rows = List.filled_by(24, row => ink.repeat(60 - row / 2 * 2).pad_end(61, '.'))
    Source { cleaned: cleanup.clean(sketch_image(rows.join("/")), Settings { trim: true }) }
  })

  expect about(book.entries_for(drawings))[3..] == [
    "puzzle 2: trimmed to 60x24",
    "puzzle 2 has squares under 3 mm on A4, so print it on larger paper",
    "puzzle 2 looks enlarged 2 times, so try --scale auto",
    "puzzle 2 is puzzle 1 in other colors",
  ]
}

test "a puzzle can be cramped, be a copy and need many starters" {
  wide = on_sheet(diagonal(12), right: 47)
  expect warnings_for([wide, wide])[2..] == [
    "puzzle 2 has squares under 3 mm on A4, so print it on larger paper",
    "puzzle 2 is the same drawing as puzzle 1",
    "puzzle 2 needs 11 starter squares, so its drawing may need retouching",
  ]
}

test "only printed starters count toward many, and those left out are named after that" {
  side = each(11, 12)
  source = Source {
    ..unchanged([sketch(diagonal(side))])[0],
    asked: List.filled_by(side, at => Square { row: at, column: at }),
  }

  many = "puzzle 1 needs 11 starter squares, so its drawing may need retouching"
  left_out =
    "puzzle 1 can be solved without your starter at row {side}, column {side}, so it's left out"
  expect about(book.entries_for([source])) == if side == 11 { [left_out] } else { [many, left_out] }
}

test "an ink that's hard to see is named after all of its puzzle's other warnings" {
  pale = from_text("p = #fafafa\npp\np.")
  expect about(book.entries_for(unchanged([sketch("aa/a."), pale, sketch("aa/a.")]))) == [
    "puzzle 2 is puzzle 1 in other colors",
    "puzzle 2 has the ink #fafafa, which is hard to see against its background",
    "puzzle 3 is the same drawing as puzzle 1",
  ]
}

// Makes a row of these inks and then a blank. Returns the color that its solution gives that blank,
// and its warnings.
fn blank_and_warnings(inks: [Rgb], background: Rgb?) -> (Rgb, List<Text>) {
  squares = List.filled_by<Rgb?>(inks.size + 1, at => inks.get(at))
  painted = solution_colors(squares, background)
  expect painted[..inks.size] == inks

  source = Source { cleaned: Cleaned { drawing: row_of(squares), report: Report { background } } }
  (painted.get(inks.size) else white, about(book.entries_for([source])))
}

fn look_alike(a: Rgb, b: Rgb) -> Bool {
  [(a.red, b.red), (a.green, b.green), (a.blue, b.blue)].all(((x, y)) => (Int(x) - y).abs() <= 15)
}

fn hard_to_see(ink: Rgb) -> Text {
  "puzzle 1 has the ink #{ink.hex()}, which is hard to see against its background"
}

test "every ink stands out from its solution's blanks, or the first that doesn't is named" {
  background = each<Rgb?>(none, white, gray(20), Rgb { red: 235, green: 226, blue: 205 })
  var rng = random.new(each(0..100))
  near = background else white
  inks = List.filled_by(1 + rng.below(4), _ => {
    levels = [near.red, near.green, near.blue].map(level => u8(level - rng.below(20)))
    Rgb { red: levels[0], green: levels[1], blue: levels[2] }
  })

  (blank, warnings) = blank_and_warnings(inks, background)
  expect warnings == inks.filter(ink => look_alike(ink, blank)).first_items(1).map(hard_to_see)

  // On clear, a few inks can't use up the grays.
  if background is none { expect warnings.is_empty() }
}

test "clear is still gray if every gray is close to an ink, and then there's a warning" {
  inks = List.filled_by(6, at => gray(u8(240 - 30 * at)))
  expect blank_and_warnings(inks, none) == (gray(225), [hard_to_see(gray(240))])
}
