// Finds and removes the blank rows and columns around a drawing. A pixel that's none is blank.
import ./colors { Rgb }
import ./grid { Extent, Grid, Square }

// A rectangle of pixels, from its top left corner.
pub data Window { corner: Square, width: Extent, height: Extent }

pub spec fn Window.has(self, pixel: Square) -> Bool {
  0 <= pixel.row - @corner.row < @height and 0 <= pixel.column - @corner.column < @width
}

pub spec fn Window.is_inside(self, pixels: Grid<Rgb?>) -> Bool {
  0 <= @corner.row <= pixels.height - @height and 0 <= @corner.column <= pixels.width - @width
}

spec fn is_inked(pixels: Grid<Rgb?>, pixel: Square) -> Bool {
  pixels.has(pixel) and pixels.at(pixel) is not none
}

pub fn Window.whole(pixels: Grid<Rgb?>) -> Window {
  Window { corner: Square { row: 0, column: 0 }, width: pixels.width, height: pixels.height }
}

// Returns the smallest window that has all that's drawn, or none if nothing is.
pub fn Window.around_ink(pixels: Grid<Rgb?>) -> Window? {
  claim if result is some(window) { window.is_inside(pixels) }
  claim every pixel: Square {
    if is_inked(pixels, pixel) { result is some(window) and window.has(pixel) }
  }

  var top: Int = pixels.height, left: Int = pixels.width, bottom = -1, right = -1
  for row in 0..pixels.height {
    invariant every pixel: Square {
      if is_inked(pixels, pixel) and pixel.row < row {
        top <= pixel.row <= bottom and left <= pixel.column <= right
      }
    }

    for column in 0..pixels.width {
      if pixels.at(Square { row, column }) is none { continue }
      (top, bottom) = (min(top, row), max(bottom, row))
      (left, right) = (min(left, column), max(right, column))
    }
  }

  if bottom < 0 { return none }
  corner = Square { row: top, column: left }
  Window { corner, width: right - left + 1, height: bottom - top + 1 }
}

// Returns where one of the window's pixels is in the whole image.
pub fn Window.place_of(self, square: Square) -> Square {
  Square { row: @corner.row + square.row, column: @corner.column + square.column }
}

pub fn Window.cut_from(self, pixels: Grid<Rgb?>) -> Grid<Rgb?> {
  Grid.filled_by(@width, @height, square => pixels.at(@place_of(square)))
}
