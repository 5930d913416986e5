// Shrinks an enlarged drawing, in which each square has become a block of pixels.
import ./colors { Rgb }
import ./grid { Extent, Grid, Square }

// The side of a block, in pixels.
pub type Scale = Int where it >= 1

// A block is mixed if it has more than one color, and blank counts as one.
pub type Misfit = uneven_sides | mixed_block(corner: Square)

// The square whose block has this pixel.
pub spec fn square_over(pixel: Square, scale: Scale) -> Square {
  Square { row: pixel.row / scale, column: pixel.column / scale }
}

spec fn is_like_corner(pixels: Grid<Rgb?>, pixel: Square, scale: Scale) -> Bool {
  corner = Square { row: pixel.row / scale * scale, column: pixel.column / scale * scale }
  if pixels.has(pixel) { pixels.at(pixel) == pixels.at(corner) } else { true }
}

// The sides are multiples of the scale, and each pixel is like the first of its block.
spec fn is_enlarged(pixels: Grid<Rgb?>, scale: Scale) -> Bool {
  pixels.width % scale == 0
    and pixels.height % scale == 0
    and every pixel: Square { is_like_corner(pixels, pixel, scale) }
}

// If this pixel is in the block, it's like the block's first.
spec fn matches_block(pixels: Grid<Rgb?>, pixel: Square, corner: Square, scale: Scale) -> Bool {
  is_inside = 0 <= pixel.row - corner.row < scale and 0 <= pixel.column - corner.column < scale
  if is_inside and pixels.has(pixel) and pixels.has(corner) {
    pixels.at(pixel) == pixels.at(corner)
  } else {
    true
  }
}

fn is_mixed(pixels: Grid<Rgb?>, corner: Square, scale: Scale) -> Bool {
  claim result != every pixel: Square { matches_block(pixels, pixel, corner, scale) }

  color = pixels.at(corner)
  for row in corner.row..corner.row + scale {
    invariant every pixel: Square {
      if pixel.row < row { matches_block(pixels, pixel, corner, scale) }
    }

    for column in corner.column..corner.column + scale {
      if pixels.at(Square { row, column }) != color { return true }
    }
  }

  false
}

// Returns the top left pixel of a square's block.
fn corner_of(square: Square, scale: Scale) -> Square {
  Square { row: square.row * scale, column: square.column * scale }
}

// Returns why the pixels can't be shrunk by this scale. It looks at the blocks in reading order.
pub fn misfit(pixels: Grid<Rgb?>, scale: Scale) -> Misfit? {
  claim (result is none) == is_enlarged(pixels, scale)

  if pixels.width % scale != 0 or pixels.height % scale != 0 { return :uneven_sides }
  for row in 0..pixels.height / scale {
    for column in 0..pixels.width / scale {
      invariant every pixel: Square {
        is_done = pixel.row < row * scale
          or (pixel.row < (row + 1) * scale and pixel.column < column * scale)
        if is_done { is_like_corner(pixels, pixel, scale) }
      }

      corner = corner_of(Square { row, column }, scale)
      if is_mixed(pixels, corner, scale) { return :mixed_block(corner) }
    }
  }

  none
}

pub fn largest_scale(pixels: Grid<Rgb?>) -> Extent {
  claim is_enlarged(pixels, result)
  claim every scale: Scale {
    if scale > result { not is_enlarged(pixels, scale) }
  }

  for scale in reverse 2..pixels.width + 1 {
    if misfit(pixels, scale) is none { return scale }
  }

  1
}

// Makes each block one square, or fails with a Misfit.
pub fn shrink(pixels: Grid<Rgb?>, scale: Scale) -> Grid<Rgb?> {
  claim succeeds == is_enlarged(pixels, scale)
  claim if succeeds {
    result.width * scale == pixels.width
      and result.height * scale == pixels.height
      and every pixel: Square {
        if pixels.has(pixel) {
          result.has(square_over(pixel, scale))
            and result.at(square_over(pixel, scale)) == pixels.at(pixel)
        }
      }
  }

  if misfit(pixels, scale) is some(reason) { fail reason }
  Grid.filled_by(pixels.width / scale, pixels.height / scale, square => {
    pixels.at(corner_of(square, scale))
  })
}
