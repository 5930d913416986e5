// What the artist should know about puzzles that are in the book all the same.
import ./background { blank_color }
import ./book { Entry }
import ./colors { Rgb }
import ./grid { Grid, Square }
import ./layout

const few_starters = 10

// Returns the lines to print, in the order of the puzzles.
pub fn about(entries: [Entry]) -> List<Text> {
  var lines = List<Text>()
  pixels = entries.map(entry => entry.puzzle.drawing.pixels())
  for index, entry in entries {
    puzzle = "puzzle {index + 1}"
    if cleaning_steps(entry) is some(steps) { lines.push("{puzzle}: {steps}") }
    for warning in warnings_at(index, entries, pixels) { lines.push("{puzzle} {warning}") }
  }

  lines
}

fn cleaning_steps(entry: Entry) -> Text? {
  if entry.report.changes.is_empty() { return none }
  entry.report.changes.map(change => change.message()).join(", ")
}

// Returns one puzzle's warnings in their order, each worded to follow its name.
fn warnings_at(index: Int, entries: [Entry], pixels: [Grid<Rgb?>]) -> List<Text> {
  entry = entries[index]
  repeated = same_drawing(pixels[index], pixels[..index])

  var warnings: List<Text?> = [small_squares(entry), repeated, many_starters(entry)]
  for square in entry.puzzle.asked { warnings.push(left_out(entry, square)) }
  warnings.push(looks_enlarged(entry))
  if repeated is none { warnings.push(recolored(entry, entries[..index])) }
  warnings.push(hidden_ink(entry))
  warnings.filter_map(warning => warning)
}

fn small_squares(entry: Entry) -> Text? {
  if not layout.is_cramped(entry) { return none }
  "has squares under 3 mm on A4, so print it on larger paper"
}

fn same_drawing(pixels: Grid<Rgb?>, earlier: [Grid<Rgb?>]) -> Text? {
  first = try earlier.find(pixels)
  "is the same drawing as puzzle {first + 1}"
}

fn many_starters(entry: Entry) -> Text? {
  count = entry.puzzle.starters.size
  if count <= few_starters { return none }
  "needs {count} starter squares, so its drawing may need retouching"
}

fn left_out(entry: Entry, asked: Square) -> Text? {
  if entry.puzzle.starters.has(asked) { return none }
  place = "row {asked.row + 1}, column {asked.column + 1}"
  "can be solved without your starter at {place}, so it's left out"
}

fn looks_enlarged(entry: Entry) -> Text? {
  scale = entry.report.suggested_scale
  if scale == 1 { return none }
  "looks enlarged {scale} times, so try --scale auto"
}

// Inks are numbered in reading order, so recoloring a drawing leaves its picture as it was.
fn recolored(entry: Entry, earlier: [Entry]) -> Text? {
  picture = entry.puzzle.drawing.picture
  first = try earlier.find_where(other => other.puzzle.drawing.picture == picture)
  "is puzzle {first + 1} in other colors"
}

fn hidden_ink(entry: Entry) -> Text? {
  drawing = entry.puzzle.drawing
  blanks = blank_color(drawing, entry.report.background)
  ink = try drawing.inks.first_where(each => each.is_close_to(blanks))
  "has the ink #{ink.hex()}, which is hard to see against its background"
}
