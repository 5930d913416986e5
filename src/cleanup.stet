// Turns an image, as a paint program exports it, into a drawing.
import ./colors { Rgb, white }
import ./drawing { Drawing }
import ./grid { Grid }
import ./image { Image }

// From here on, a pixel that's none is blank.
fn without_background(pixels: Grid<Rgb?>, background: Rgb?) -> Grid<Rgb?> {
  Grid.filled_by(pixels.width, pixels.height, square => {
    if pixels.at(square) == background { none } else { pixels.at(square) }
  })
}

pub fn clean(image: Image) -> Drawing {
  Drawing.of_pixels(image.title, without_background(image.pixels, white))
}
