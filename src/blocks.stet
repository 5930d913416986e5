// Shrinks an enlarged drawing, in which each square has become a block of pixels.
import ./colors { Rgb }
import ./grid { Extent, Grid, Square }

// The side of a block, in pixels.
pub type Scale = Int where it >= 1

// A block is mixed if it has more than one color, and blank counts as one.
pub type Misfit = uneven_sides | mixed_block(corner: Square)

fn is_mixed(pixels: Grid<Rgb?>, corner: Square, scale: Scale) -> Bool {
  color = pixels.at(corner)
  for row in corner.row..corner.row + scale {
    for column in corner.column..corner.column + scale {
      if pixels.at(Square { row, column }) != color { return true }
    }
  }

  false
}

// Returns the top left pixel of a square's block.
fn corner_of(square: Square, scale: Scale) -> Square {
  Square { row: square.row * scale, column: square.column * scale }
}

// Returns why the pixels can't be shrunk by this scale. It looks at the blocks in reading order.
pub fn misfit(pixels: Grid<Rgb?>, scale: Scale) -> Misfit? {
  if pixels.width % scale != 0 or pixels.height % scale != 0 { return :uneven_sides }
  for row in 0..pixels.height / scale {
    for column in 0..pixels.width / scale {
      corner = corner_of(Square { row, column }, scale)
      if is_mixed(pixels, corner, scale) { return :mixed_block(corner) }
    }
  }

  none
}

pub fn largest_scale(pixels: Grid<Rgb?>) -> Extent {
  for scale in reverse 2..pixels.width + 1 {
    if misfit(pixels, scale) is none { return scale }
  }

  1
}

// Makes each block one square, or fails with a Misfit.
pub fn shrink(pixels: Grid<Rgb?>, scale: Scale) -> Grid<Rgb?> {
  if misfit(pixels, scale) is some(reason) { fail reason }
  Grid.filled_by(pixels.width / scale, pixels.height / scale, square => {
    pixels.at(corner_of(square, scale))
  })
}
