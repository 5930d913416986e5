// Turns an image, as a paint program exports it, into a drawing.
import ./background { BackgroundChoice, alters_blanks }
import ./blocks { Scale }
import ./colors { Rgb, white }
import ./drawing { Drawing, Problem }
import ./image { Image }
import ./margins { Window }
import ./shades

pub type ScaleChoice = auto | given(Scale)

pub ScaleChoice is Shown {
  fn text(self) -> Text {
    if self is :given(scale) { "{scale}" } else { "auto" }
  }
}

pub ScaleChoice is FromText {
  misfit = "has to be auto, or a whole number from 1 up"

  fn read(text: Str) -> ScaleChoice? {
    if text == "auto" { :auto } else { :given(try Scale.of(try text.to_int())) }
  }
}

// What the artist asked for. The defaults take an image as it's drawn.
pub data Settings {
  background: BackgroundChoice = :given(white),
  merge: u8 = 0,
  trim: Bool = false,
  scale: ScaleChoice? = none,
}

// A step that changed an image.
pub type Change =
  | background(Rgb?)
  | merged(colors: Int)
  | trimmed(width: Int, height: Int)
  | scaled(Scale)

pub fn Change.message(self) -> Text {
  match self {
    :background(none) => "background clear"
    :background(some(color)) => "background #{color.hex()}"
    :merged(count) => "merged {count.with_noun("color", "colors")}"
    :trimmed(width, height) => "trimmed to {width}x{height}"
    :scaled(scale) => "scale {scale}"
  }
}

// What cleaning up did. It's kept apart from the drawing, so that no puzzle can depend on it.
pub data Report {
  changes: List<Change> = [],
  background: Rgb? = white,    // none if only clear pixels were blank
  suggested_scale: Scale = 1,  // what `auto` would take, if no scale was asked for
}

pub data Cleaned { drawing: Drawing, report: Report }

pub fn clean(image: Image, settings: Settings) -> Cleaned {
  var changes = List<Change>()
  paper = settings.background.color_in(image.pixels)
  if alters_blanks(paper, image.pixels) { changes.push(:background(paper)) }

  (inked, merged) = shades.merge(background.remove(paper, image.pixels), paper, settings.merge)
  if merged > 0 { changes.push(:merged(merged)) }

  whole = Window.whole(inked)
  window = if settings.trim {
    Window.around_ink(inked) else fail Problem.nothing_drawn
  } else {
    whole
  }

  if window != whole { changes.push(:trimmed(window.width, window.height)) }
  trimmed = window.cut_from(inked)

  scale: Scale = match settings.scale {
    none => 1
    some(:auto) => blocks.largest_scale(trimmed)
    some(:given(given)) => given
  }

  squares = blocks.shrink(trimmed, scale) catch misfit {
    match misfit {
      :uneven_sides => fail Problem.uneven_sides(window.width, window.height, scale)
      :mixed_block(corner) => fail Problem.mixed_block(window.place_of(corner))
    }
  }

  if scale > 1 { changes.push(:scaled(scale)) }

  drawing = Drawing.of_pixels(image.title, squares)
  suggested_scale = if settings.scale is none { blocks.largest_scale(squares) } else { 1 }
  Cleaned { drawing, report: Report { changes, background: paper, suggested_scale } }
}
