// The color that's blank, besides clear, and the color that a solution gives its blanks. A
// background that's none leaves only clear pixels blank.
import ./colors { Rgb, gray, is_near, white }
import ./drawing { Drawing }
import ./grid { Grid, Square }

pub type BackgroundChoice = auto | given(Rgb)

pub BackgroundChoice is Shown {
  fn text(self) -> Text {
    if self is :given(color) { "#{color.hex()}" } else { "auto" }
  }
}

pub BackgroundChoice is FromText {
  misfit = "has to be auto, or six hex digits such as f5ecd7"

  fn read(text: Str) -> BackgroundChoice? {
    if text == "auto" { :auto } else { :given(try Rgb.parse("#{text.trim_prefix("#")}")) }
  }
}

pub spec fn BackgroundChoice.is_met_by(self, background: Rgb?, pixels: Grid<Rgb?>) -> Bool {
  has_clear = any pixel: Square { pixels.has(pixel) and pixels.at(pixel) is none }
  match self {
    :given(color) => background == color
    :auto => if has_clear {
      background is none
    } else {
      background == pixels.at(Square { row: 0, column: 0 })
    }
  }
}

pub fn BackgroundChoice.color_in(self, pixels: Grid<Rgb?>) -> Rgb? {
  claim @is_met_by(result, pixels)

  if self is :given(color) { return color }
  if pixels.all(pixel => pixel is not none) {
    pixels.at(Square { row: 0, column: 0 })
  } else {
    none
  }
}

// Whether it makes different pixels blank than white does.
pub fn alters_blanks(background: Rgb?, pixels: Grid<Rgb?>) -> Bool {
  not pixels.all(pixel => pixel is none or (pixel == background) == (pixel == white))
}

// In the result, a pixel that's none is blank.
pub fn remove(background: Rgb?, pixels: Grid<Rgb?>) -> Grid<Rgb?> {
  Grid.filled_by(pixels.width, pixels.height, square => {
    if pixels.at(square) == background { none } else { pixels.at(square) }
  })
}

// Colors that are this far apart are easy to tell apart in print.
const distinct_distance = 48

// Returns the lightest gray that stands out from every ink, or else the one that does so best.
fn gray_apart_from(inks: [Rgb]) -> Rgb {
  grays = List.filled_by(159, darker => gray(u8(254 - darker))).filter(each => not inks.has(each))
  grays.max_by(each => {
    nearest = inks.map(ink => ink.distance(each)).min() else distinct_distance
    (min(nearest, distinct_distance), each.red)
  }) else panic("there are more grays than inks")
}

// The color of a solution's blank squares. A background that's none is clear.
pub fn blank_color(drawing: Drawing, background: Rgb?) -> Rgb {
  claim if background is some(color) { result == color }
  claim if background is none { not drawing.inks.has(result) and result == gray(result.red) }
  claim if background is none {
    (result == white) == every ink in drawing.inks { not is_near(ink, white, 15) }
  }

  if background is some(color) { return color }
  if drawing.inks.any(ink => ink.is_close_to(white)) {
    gray_apart_from(drawing.inks)
  } else {
    white
  }
}
