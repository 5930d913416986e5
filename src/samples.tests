// Drawings for the tests of every module.
import random
import ./book { Source }
import ./cleanup { Cleaned, Report, Settings }
import ./drawing { Drawing, Picture }
import ./image { Image }
import ./text_drawing

// The sides that a drawing can have.
pub type Side = Int where 1 <= it <= 100

// Makes a drawing as a run with no options does.
pub fn as_drawn(image: Image) -> Drawing { cleanup.clean(image, Settings {}).drawing }

// Takes drawings as they are, for a book.
pub fn unchanged(drawings: [Drawing]) -> List<Source> {
  drawings.map(drawing => Source { cleaned: Cleaned { drawing, report: Report {} } })
}

// Reads rows such as "a.b/.#.", where a, b and c are three colors besides black, and w is white.
pub fn sketch_image(rows: Str) -> Image {
  text = "a = #c8102e\nb = #1d4e9e\nc = #f2c94c\nw = #ffffff\n{rows.replace("/", "\n")}"
  text_drawing.parse(text, "Sketch") catch _ { panic("the sketch isn't an image") }
}

pub fn sketch(rows: Str) -> Drawing {
  as_drawn(sketch_image(rows)) catch _ { panic("the sketch isn't a drawing") }
}

// Scatters squares at random. Sparse noise is where line reasoning gets stuck most often.
pub fn noise(width: Side, height: Side, inks: Int, percent_filled: Int, seed: Int) -> Drawing {
  var rng = random.new(seed)
  var rows = List.filled_by(height, _ => List.filled_by(width, _ => {
    if rng.below(100) < percent_filled { ["a", "b", "c"][rng.below(inks)] } else { "." }
  }))

  rows[rng.below(height)][rng.below(width)] = "a"
  sketch(rows.map(row => row.join("")).join("/"))
}

// A drawing that's small enough for the slow model.
pub data Doodle {
  narrower_by: Int where 0 <= it <= 4,
  shorter_by: Int where 0 <= it <= 4,
  inks: Int where 1 <= it <= 3,
  seed: u32,
}

pub fn Doodle.drawing(self) -> Drawing {
  noise(5 - @narrower_by, 5 - @shorter_by, @inks, 25 + @seed % 40, @seed)
}

pub fn rows_of(picture: Picture) -> List<List<Int>> {
  List.filled_by(picture.height, row => picture.along(:row(row)).map(color => Int(color)))
}
