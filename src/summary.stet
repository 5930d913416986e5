// The table that tells the artist what became of each drawing.
import printf
import unicode
import ./book { Entry }

pub fn table_of(entries: [Entry]) -> Text {
  var rows: List<List<Text>> = [["No.", "Title", "Size", "Colors", "Starters", "Effort", "Grade"]]
  for index, entry in entries {
    drawing = entry.puzzle.drawing
    rows.push([
      "{index + 1}",
      printf.replace_control_chars(drawing.title),
      "{drawing.picture.width}x{drawing.picture.height}",
      "{drawing.inks.size}",
      "{entry.puzzle.starters.size}",
      "{entry.effort}",
      entry.grade().name,
    ])
  }

  unicode.format_table(rows, [:right, :left, :right, :right, :right, :right, :left])
}
