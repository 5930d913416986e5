import ./clues { clue_for }
import ./color_set { any_color, only }
import ./model

// Squares are written as . for blank, a and b for two inks, and ? for one that isn't settled.
const symbols: Str = ".ab"

fn color_of(symbol: u8) -> Color { symbols.find(symbol) else panic("unknown symbol") }

fn deduce(answer: Str, known: Str) -> Text {
  squares =
    known.bytes.map(symbol => if symbol == '?' { any_color } else { only(color_of(symbol)) })
  narrow(clue_for(answer.bytes.map(color_of)), squares)
    .map(square => if square.settled() is some(color) { "{Char(symbols[color])}" } else { "?" })
    .join("")
}

test "the usual ways of reasoning about a line" {
  expect deduce("aaaa..", "??????") == "??aa??"
  expect deduce("aa.aa", "?????") == "aa.aa"
  expect deduce("....", "????") == "...."
  expect deduce("aa...", "a????") == "aa..."
  expect deduce("...aaa", "??.???") == "...aaa"
  expect deduce("a.a...", "??a???") == "?.a.??"
}

test "different inks need no blank between them" {
  expect deduce("aabb", "????") == "aabb"
  expect deduce("aabb.", "?????") == "?a?b?"
  expect deduce("aba", "???") == "aba"
}

test "a color is crossed out even where the square isn't settled" {
  first = narrow(clue_for([1, 2, 0]), [any_color; 3])[0]
  expect first == only(0).plus(1)
}

test "nothing is left of a line that can't fit its clue" {
  expect narrow(clue_for([1, 0, 1]), [any_color; 2]) == [no_color, no_color]
}

type FewColors = Int where 0 <= it <= 2

// A square's real color, and whether each of the other two has been crossed out.
data Sample { color: FewColors, is_crossed_out: [Bool; 3] }

type ShortLine = List<Sample> where it.size <= 7

test "matches trying every way to fill in the line" (line: ShortLine) {
  known = line.map(square => {
    [0, 1, 2].filter(color => color == square.color or not square.is_crossed_out[color])
  })

  sets = known.map(colors => ColorSet { bits: u32(colors.sum(color => 1 << color)) })
  narrowed = narrow(clue_for(line.map(square => Color(square.color))), sets)
  expect narrowed.map(square => [0, 1, 2].filter(color => square.has(color)))
    == model.narrow(model.runs(line.map(square => Int(square.color))), known)
}
