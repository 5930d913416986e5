// Turns an image, as a paint program exports it, into a drawing.
import ./colors { Rgb, white }
import ./drawing { Drawing, Problem }
import ./grid { Grid }
import ./image { Image }
import ./margins { Window }

// What the artist asked for. The defaults take an image as it's drawn.
pub data Settings { trim: Bool = false }

// A step that changed an image.
pub type Change = trimmed(width: Int, height: Int)

pub fn Change.message(self) -> Text {
  match self {
    :trimmed(width, height) => "trimmed to {width}x{height}"
  }
}

// What cleaning up did. It's kept apart from the drawing, so that no puzzle can depend on it.
pub data Report { changes: List<Change> = [] }

pub data Cleaned { drawing: Drawing, report: Report }

// From here on, a pixel that's none is blank.
fn without_background(pixels: Grid<Rgb?>, background: Rgb?) -> Grid<Rgb?> {
  Grid.filled_by(pixels.width, pixels.height, square => {
    if pixels.at(square) == background { none } else { pixels.at(square) }
  })
}

pub fn clean(image: Image, settings: Settings) -> Cleaned {
  var changes = List<Change>()
  inked = without_background(image.pixels, white)

  whole = Window.whole(inked)
  window = if settings.trim {
    Window.around_ink(inked) else fail Problem.nothing_drawn
  } else {
    whole
  }

  if window != whole { changes.push(:trimmed(window.width, window.height)) }

  drawing = Drawing.of_pixels(image.title, window.cut_from(inked))
  Cleaned { drawing, report: Report { changes } }
}
