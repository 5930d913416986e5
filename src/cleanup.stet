// Turns an image, as a paint program exports it, into a drawing.
import ./background { BackgroundChoice, alters_blanks }
import ./blocks { Scale, square_over }
import ./colors { Rgb, blank, white }
import ./drawing { Drawing, Problem }
import ./grid { Square }
import ./image { Image }
import ./margins { Window }
import ./shades { stands_for }

pub type ScaleChoice = auto | given(Scale)

pub ScaleChoice is Shown {
  fn text(self) -> Text {
    if self is :given(scale) { "{scale}" } else { "auto" }
  }
}

pub ScaleChoice is FromText {
  misfit = "has to be auto, or a whole number from 1 up"

  fn read(text: Str) -> ScaleChoice? {
    if text == "auto" { :auto } else { :given(try Scale.of(try text.to_int())) }
  }
}

// What the artist asked for. The defaults take an image as it's drawn.
pub data Settings {
  background: BackgroundChoice = :given(white),
  merge: u8 = 0,
  trim: Bool = false,
  scale: ScaleChoice? = none,
}

// A step that changed an image.
pub type Change =
  | background(Rgb?)
  | merged(colors: Int)
  | trimmed(width: Int, height: Int)
  | scaled(Scale)

pub fn Change.message(self) -> Text {
  match self {
    :background(none) => "background clear"
    :background(some(color)) => "background #{color.hex()}"
    :merged(count) => "merged {count.with_noun("color", "colors")}"
    :trimmed(width, height) => "trimmed to {width}x{height}"
    :scaled(scale) => "scale {scale}"
  }
}

// What cleaning up did. It's kept apart from the drawing, so that no puzzle can depend on it.
pub data Report {
  changes: List<Change> = [],
  background: Rgb? = white,                       // none if only clear pixels were blank
  corner: Square = Square { row: 0, column: 0 },  // where the drawing begins in the file
  scale: Scale = 1,
  suggested_scale: Scale = 1,  // what `auto` would take, if no scale was asked for
}

pub data Cleaned { drawing: Drawing, report: Report }

// The ink that's over one of the file's pixels, once the drawing is enlarged and put back in place.
spec fn Cleaned.ink_over(self, pixel: Square) -> Rgb? {
  (down, across) = (pixel.row - @report.corner.row, pixel.column - @report.corner.column)
  if down < 0 or across < 0 { return none }
  square = square_over(Square { row: down, column: across }, @report.scale)
  if not @drawing.picture.has(square) or @drawing.picture.at(square) == blank { return none }
  @drawing.inks[@drawing.picture.at(square) - 1]
}

pub fn clean(image: Image, settings: Settings) -> Cleaned {
  // Only blank margins are lost. The drawing gives every pixel within the merge distance.
  claim if succeeds {
    every pixel: Square {
      if image.pixels.has(pixel) {
        stands_for(
          result.ink_over(pixel),
          image.pixels.at(pixel),
          result.report.background,
          settings.merge,
        )
      }
    }
  }

  // Put back in place, it's inside the file, and it's the whole file unless it was trimmed.
  claim if succeeds {
    (picture, corner, scale) = (result.drawing.picture, result.report.corner, result.report.scale)
    (width, height) = (picture.width * scale, picture.height * scale)
    0 <= corner.column <= image.pixels.width - width
      and 0 <= corner.row <= image.pixels.height - height
      and (settings.trim or (width == image.pixels.width and height == image.pixels.height))
  }

  // The background and the scale are the ones that were asked for.
  claim if succeeds {
    settings.background.is_met_by(result.report.background, image.pixels)
  }

  claim if succeeds and settings.scale is none { result.report.scale == 1 }
  claim if succeeds and settings.scale is some(:given(scale)) { result.report.scale == scale }

  var changes = List<Change>()
  paper = settings.background.color_in(image.pixels)
  if alters_blanks(paper, image.pixels) { changes.push(:background(paper)) }

  (inked, merged) = shades.merge(background.remove(paper, image.pixels), paper, settings.merge)
  if merged > 0 { changes.push(:merged(merged)) }

  whole = Window.whole(inked)
  window = if settings.trim {
    Window.around_ink(inked) else fail Problem.nothing_drawn
  } else {
    whole
  }

  if window != whole { changes.push(:trimmed(window.width, window.height)) }
  trimmed = window.cut_from(inked)

  scale: Scale = match settings.scale {
    none => 1
    some(:auto) => blocks.largest_scale(trimmed)
    some(:given(given)) => given
  }

  squares = blocks.shrink(trimmed, scale) catch misfit {
    match misfit {
      :uneven_sides => fail Problem.uneven_sides(window.width, window.height, scale)
      :mixed_block(corner) => fail Problem.mixed_block(window.place_of(corner))
    }
  }

  if scale > 1 { changes.push(:scaled(scale)) }

  drawing = Drawing.of_pixels(image.title, squares)
  suggested_scale = if settings.scale is none { blocks.largest_scale(squares) } else { 1 }
  Cleaned {
    drawing,
    report: Report { changes, background: paper, corner: window.corner, scale, suggested_scale },
  }
}
