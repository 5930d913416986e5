// One of the artist's drawings, whatever kind of file it came from.
import ./colors { Color, Rgb, blank, max_inks }
import ./grid { Grid, Square, max_extent, same_size }

// The spec asks for small drawings. README.md gives this among its limits.
const max_side = 100

pub type Picture = Grid<Color>

// The color numbered n is `inks[n - 1]`.
pub type Drawing {
  pub readonly title: Text,
  pub readonly inks: List<Rgb>,
  pub readonly picture: Picture,
}
  claim @picture.width <= max_side and @picture.height <= max_side
  // Each number in the picture stands for a color, and no two stand for the same one.
  claim 0 < @inks.size <= max_inks and every square: Square {
    if @picture.has(square) { @picture.at(square) <= @inks.size }
  }
  claim every later in 0..@inks.size {
    every earlier in 0..later { @inks[earlier] != @inks[later] }
  }

// With each number put back to its color, the drawing is these pixels, where none is blank.
pub spec fn Drawing.looks_like(self, pixels: Grid<Rgb?>) -> Bool {
  same_size(@picture, pixels) and every square: Square {
    if pixels.has(square) {
      color = @picture.at(square)
      pixels.at(square) == if color == blank { none } else { @inks[color - 1] }
    }
  }
}

spec fn has_color(pixels: Grid<Rgb?>, color: Rgb) -> Bool {
  any square: Square { pixels.has(square) and pixels.at(square) == color }
}

// Something is drawn, and all of it is in these inks.
spec fn is_drawn_in(pixels: Grid<Rgb?>, inks: [Rgb]) -> Bool {
  (any color: Rgb { has_color(pixels, color) }) and every color: Rgb {
    if has_color(pixels, color) { inks.has(color) }
  }
}

pub type Problem =
  | nothing_drawn
  | too_many_pixels(width: Int, height: Int)
  | uneven_sides(width: Int, height: Int, scale: Int)
  | mixed_block(corner: Square)
  | too_large(width: Int, height: Int)
  | too_many_colors(Int)

pub fn Problem.message(self) -> Text {
  match self {
    :nothing_drawn => "nothing is drawn"
    :too_many_pixels(width, height) =>
      "it's {width} by {height} pixels, and a file can have at most {max_extent} a side"
    :uneven_sides(width, height, scale) =>
      "it comes to {width} by {height} pixels, and both sides have to be multiples of {scale}"
    :mixed_block(Square { row, column }) =>
      "the block at row {row + 1}, column {column + 1} has more than one color"
    :too_large(width, height) =>
      "it's {width} by {height} squares, and a puzzle can have at most {max_side} a side"
    :too_many_colors(count) => "it has {count} colors, and a puzzle can have at most {max_inks}"
  }
}

// A pixel that's none is blank. The inks are numbered in reading order.
pub fn Drawing.of_pixels(title: Str, pixels: Grid<Rgb?>) -> Drawing {
  claim if succeeds { result.title == title and result.looks_like(pixels) }
  claim if succeeds {
    every ink in result.inks { has_color(pixels, ink) }
  }

  // It's refused only if it's empty, or has more than 100 squares a side or 26 colors.
  claim every palette: List<Rgb> {
    is_small = pixels.width <= 100 and pixels.height <= 100 and palette.size <= 26
    if is_small and is_drawn_in(pixels, palette) { succeeds }
  }

  if pixels.width > max_side or pixels.height > max_side {
    fail Problem.too_large(pixels.width, pixels.height)
  }

  var seen = Set<Rgb>()
  squares = pixels.squares()
  for done, square in squares {
    invariant every ink in seen { has_color(pixels, ink) }
    invariant every at in 0..done {
      if pixels.at(squares[at]) is some(ink) { seen.has(ink) }
    }

    if pixels.at(square) is some(ink) { seen.add(ink) }
  }

  inks = seen.keys()
  prove every square: Square {
    if pixels.has(square) and pixels.at(square) is some(ink) { inks.has(ink) }
  }

  prove every palette: List<Rgb> {
    if is_drawn_in(pixels, palette) { 0 < inks.size <= palette.size }
  } by {
    pigeonhole(inks, ink => ink, palette)
  }

  if inks.is_empty() { fail Problem.nothing_drawn }
  if inks.size > max_inks { fail Problem.too_many_colors(inks.size) }
  picture = Grid.filled_by<Color>(pixels.width, pixels.height, square => {
    if pixels.at(square) is some(ink) and inks.find(ink) is some(at) { at + 1 } else { blank }
  })

  Drawing { title, inks, picture }
}

// Returns the color of each square, however the inks happen to be numbered.
pub fn Drawing.pixels(self) -> Grid<Rgb?> {
  claim @looks_like(result)

  Grid.filled_by(@picture.width, @picture.height, square => {
    color = @picture.at(square)
    if color == blank { none } else { @inks[color - 1] }
  })
}

// Names an ink for readers who can't tell the colors apart, or have a gray copy. A drawing with one
// ink needs no letters.
pub fn Drawing.letter_of(self, ink: Color) -> Text {
  if @inks.size == 1 { "" } else { "{Char(u8(Int('A') + ink - 1))}" }
}
