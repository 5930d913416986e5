// One of the artist's drawings, whatever kind of file it came from.
import ./colors { Color, Rgb, blank, max_inks, white }
import ./grid { Grid, Side, max_side }

pub type Picture = Grid<Color>

// The color numbered n is `inks[n - 1]`.
pub data Drawing { title: Text, inks: List<Rgb>, picture: Picture }

pub type Problem = nothing_drawn | too_large(width: Int, height: Int) | too_many_colors(Int)

pub fn Problem.message(self) -> Text {
  match self {
    :nothing_drawn => "nothing is drawn"
    :too_large(width, height) =>
      "it's {width} by {height} squares, and a puzzle can have at most {max_side} a side"
    :too_many_colors(count) => "it has {count} colors, and a puzzle can have at most {max_inks}"
  }
}

// Checks a size that a file gives, before any memory is set aside for it.
pub fn check_size(width: Int, height: Int) -> (Side, Side) {
  if width <= 0 or height <= 0 { fail Problem.nothing_drawn }
  if width > max_side or height > max_side { fail Problem.too_large(width, height) }
  (width, height)
}

// White is the paper, so it's blank. The inks are numbered in reading order.
pub fn Drawing.of_pixels(title: Str, pixels: Grid<Rgb>) -> Drawing {
  var seen = Set<Rgb>()
  for square in pixels.squares() {
    if pixels.at(square) != white { seen.add(pixels.at(square)) }
  }

  inks = seen.keys()
  if inks.is_empty() { fail Problem.nothing_drawn }
  if inks.size > max_inks { fail Problem.too_many_colors(inks.size) }
  picture = Grid.filled_by<Color>(pixels.width, pixels.height, square => {
    if inks.find(pixels.at(square)) is some(at) { at + 1 } else { blank }
  })

  Drawing { title, inks, picture }
}

// Names an ink for readers who can't tell the colors apart, or have a gray copy. A drawing with one
// ink needs no letters.
pub fn Drawing.letter_of(self, ink: Color) -> Text {
  if @inks.size == 1 { "" } else { "{Char(u8(Int('A') + ink - 1))}" }
}
