// Lays the book out in pages.
import ./book { Entry }
import ./diagram { Diagram, faint }
import ./page { Area, Label, Page, Point, mm }
import ./words { Language }

const margin = 15 * mm

// The part of a page between its heading and its foot.
const body = Area { left: margin, top: 34 * mm, width: page.width - 2 * margin, height: 240 * mm }

fn headed_page(heading: Str, aside: Str = "") -> Page {
  var sheet = Page {}
  (left, right) = (Point { x: body.left, y: 20 * mm }, Point { x: body.right(), y: 21 * mm })
  sheet.write(Label { text: heading, at: left, size: 8 * mm, is_bold: true })
  if not aside.is_empty() {
    sheet.write(Label { text: aside, at: right, size: 5 * mm, anchor: :end, color: faint })
  }

  sheet.fill(Area { ..body, top: 27 * mm, height: mm / 3 }, faint)
  sheet
}

fn puzzle_diagram(entry: Entry) -> Diagram {
  Diagram.fit_with_clues(entry.puzzle.drawing, entry.puzzle.clues, body)
}

// The drawing's title is left for the solution, since it would give the picture away.
fn puzzle_page(number: Int, entry: Entry, language: Language) -> Page {
  puzzle = entry.puzzle
  size = "{puzzle.drawing.picture.width} × {puzzle.drawing.picture.height}"
  var sheet = headed_page(language.puzzle(number), "{language.grade(entry.grade())} · {size}")
  puzzle_diagram(entry).draw_puzzle(edit sheet, puzzle.drawing, puzzle.clues, puzzle.start())
  sheet
}

pub fn pages(entries: [Entry], language: Language) -> List<Page> {
  var sheets = List<Page>()
  for index, entry in entries { sheets.push(puzzle_page(index + 1, entry, language)) }

  foot = Point { x: page.width / 2, y: 286 * mm }
  for index, edit sheet in sheets {
    sheet.write(Label { text: "{index + 1}", at: foot, size: 4 * mm, anchor: :middle })
  }

  sheets
}
