// Drawings for the tests of every module.
import random
import ./book { Source }
import ./cleanup { Cleaned, Report, Settings }
import ./colors { Rgb }
import ./diagram { Diagram }
import ./drawing { Drawing, Picture }
import ./grid { Grid }
import ./image { Image }
import ./page { Page, body }
import ./text_drawing

// The sides that a drawing can have.
pub type Side = Int where 1 <= it <= 100

// The contents of some files.
pub const hati = ".#.#.\n#####\n#####\n.###.\n..#..\n"
pub const titled_hati: Str = embed "../examples/hati.txt"
pub const pair = "a = #c8102e\nb = #1d4e9e\n\na.\n.b\n"
pub const kawung: Str = embed "../examples/kawung.txt"
pub const komodo: Str = embed "../examples/komodo.txt"
pub const kopi: Str = embed "../examples/kopi.txt"
pub const kucing: Str = embed "../examples/kucing.txt"
pub const layang: Str = embed "../examples/layang-layang.txt"
pub const pinisi: Str = embed "../examples/pinisi.txt"
pub const flower: [u8] = embed "../examples/kembang-sepatu.png"

// A white and black cat at twice its size, on a cream sheet, with two stray shades.
pub const exported_cat: Str = embed "../exports/kucing.txt"

// Leaves out a text drawing's first line, which is its title.
pub fn untitled(drawing: Str) -> Text { drawing.lines()[1..].join("\n") }

// Writes the rows of a square drawing, with the character that's given for each row and column.
pub fn square_drawing(side: Int, symbol: fn(Int, Int) -> Text) -> Text {
  List
    .filled_by(side, row => List.filled_by(side, column => symbol(row, column)).join("") + "\n")
    .join("")
}

// It needs a starter in every row but one.
pub fn diagonal(side: Int) -> Text {
  square_drawing(side, (row, column) => if row == column { "#" } else { "." })
}

pub fn enlarged(rows: Str, times: Int) -> Text {
  wide = rows.words().map(row => row.char_list().map(pixel => "{pixel}".repeat(times)).join(""))
  wide.map(row => "{row}\n".repeat(times)).join("")
}

// Puts a text drawing's rows on a larger sheet, with so many blank squares on each side.
pub fn on_sheet(rows: Str, left: Int = 0, right: Int = 0, above: Int = 0, below: Int = 0) -> Text {
  middle = rows.words().map(row => "{".".repeat(left)}{row}{".".repeat(right)}\n")
  empty = "{".".repeat(middle[0].size - 1)}\n"
  empty.repeat(above) + middle.join("") + empty.repeat(below)
}

pub fn with_margin(rows: Str, margin: Int) -> Text {
  on_sheet(rows, margin, margin, margin, margin)
}

// Makes a drawing as a run with no options does.
pub fn as_drawn(image: Image) -> Drawing { cleanup.clean(image, Settings {}).drawing }

pub fn from_text(contents: Str) -> Drawing { as_drawn(text_drawing.parse(contents, "Sample")) }

// Takes drawings as they are, for a book.
pub fn unchanged(drawings: [Drawing]) -> List<Source> {
  drawings.map(drawing => Source { cleaned: Cleaned { drawing, report: Report {} } })
}

// Reads rows such as "a.b/.#.", where a, b and c are three colors besides black, and w is white.
// The rows may also be on lines of their own.
pub fn sketch_image(rows: Str) -> Image {
  text = "a = #c8102e\nb = #1d4e9e\nc = #f2c94c\nw = #ffffff\n{rows.replace("/", "\n")}"
  text_drawing.parse(text, "Sketch") catch _ { panic("the sketch isn't an image") }
}

pub fn sketch(rows: Str) -> Drawing {
  as_drawn(sketch_image(rows)) catch _ { panic("the sketch isn't a drawing") }
}

// A drawing of one row, where none is blank.
pub fn row_of(squares: [Rgb?]) -> Drawing {
  pixels = Grid.filled_by(squares.size, 1, square => squares[square.column])
  Drawing.of_pixels("Row", pixels) catch _ { panic("the row isn't a drawing") }
}

// Returns the colors that such a row's solution paints, from the left. White blanks aren't painted.
pub fn solution_colors(squares: [Rgb?], background: Rgb?) -> List<Rgb> {
  drawing = row_of(squares)
  var sheet = Page {}
  Diagram.fit(drawing, body).draw_solution(edit sheet, drawing, background)
  sheet.shapes.filter_map(shape => if shape is :block(_, color) { color } else { none })
}

// Scatters squares at random. Sparse noise is where line reasoning gets stuck most often.
pub fn noise_rows(width: Side, height: Side, inks: Int, percent_filled: Int, seed: Int) -> Text {
  var rng = random.new(seed)
  var rows = List.filled_by(height, _ => List.filled_by(width, _ => {
    if rng.below(100) < percent_filled { ["a", "b", "c"][rng.below(inks)] } else { "." }
  }))

  rows[rng.below(height)][rng.below(width)] = "a"
  rows.map(row => row.join("")).join("\n")
}

pub fn noise(width: Side, height: Side, inks: Int, percent_filled: Int, seed: Int) -> Drawing {
  sketch(noise_rows(width, height, inks, percent_filled, seed))
}

// A drawing that's small enough for the slow model.
pub data Doodle {
  narrower_by: Int where 0 <= it <= 4,
  shorter_by: Int where 0 <= it <= 4,
  inks: Int where 1 <= it <= 3,
  seed: u32,
}

pub fn Doodle.rows(self) -> Text {
  noise_rows(5 - @narrower_by, 5 - @shorter_by, @inks, 25 + @seed % 40, @seed)
}

pub fn Doodle.drawing(self) -> Drawing { sketch(@rows()) }

pub fn rows_of(picture: Picture) -> List<List<Int>> {
  List.filled_by(picture.height, row => picture.along(:row(row)).map(color => Int(color)))
}
