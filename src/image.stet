// What a file holds, before it's cleaned up to make a drawing.
import ./colors { Rgb }
import ./drawing { Problem }
import ./grid { Extent, Grid, max_extent }

// A pixel that's none is clear.
pub data Image { title: Text, pixels: Grid<Rgb?> }

// Checks a size that a file gives, before any memory is set aside for it.
pub fn check_size(width: Int, height: Int) -> (Extent, Extent) {
  if width <= 0 or height <= 0 { fail Problem.nothing_drawn }
  if width > max_extent or height > max_extent { fail Problem.too_many_pixels(width, height) }
  (width, height)
}
