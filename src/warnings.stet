// What the artist should know about puzzles that are in the book all the same.
import ./book { Entry }
import ./diagram
import ./layout

const few_starters = 10

pub fn about(entries: [Entry]) -> List<Text> {
  var warnings = List<Text>()
  pixels = entries.map(entry => entry.puzzle.drawing.pixels())
  for index, entry in entries {
    puzzle = "puzzle {index + 1}"
    changes = entry.report.changes.map(change => change.message())
    if not changes.is_empty() { warnings.push("{puzzle}: {changes.join(", ")}") }

    if layout.is_cramped(entry) {
      warnings.push("{puzzle} has squares under 3 mm on A4, so print it on larger paper")
    }

    repeated = pixels[..index].find(pixels[index])
    if repeated is some(first) {
      warnings.push("{puzzle} is the same drawing as puzzle {first + 1}")
    }

    starters = entry.puzzle.starters.size
    if starters > few_starters {
      warnings.push("{puzzle} needs {starters} starter squares, so its drawing may need retouching")
    }

    for square in entry.puzzle.asked {
      if entry.puzzle.starters.has(square) { continue }
      place = "row {square.row + 1}, column {square.column + 1}"
      warnings.push("{puzzle} can be solved without your starter at {place}, so it's left out")
    }

    scale = entry.report.suggested_scale
    if scale > 1 {
      warnings.push("{puzzle} looks enlarged {scale} times, so try --scale auto")
    }

    // Inks are numbered in reading order, so recoloring a drawing leaves its picture as it was.
    picture = entry.puzzle.drawing.picture
    recolored = entries[..index].find_where(earlier => earlier.puzzle.drawing.picture == picture)
    if repeated is none and recolored is some(first) {
      warnings.push("{puzzle} is puzzle {first + 1} in other colors")
    }

    blanks = diagram.blank_color(entry.puzzle.drawing, entry.report.background)
    if entry.puzzle.drawing.inks.first_where(ink => ink.is_close_to(blanks)) is some(ink) {
      warnings.push(
        "{puzzle} has the ink #{ink.hex()}, which is hard to see against its background"
      )
    }
  }

  warnings
}
