// The cover, and the page with the instructions and the contents.
import ./colors { Rgb, white }
import ./page { Area, Label, Page, Point, body, faint, mm }
import ./words { Language }

pub data Credits { title: Text, author: Text? }

const indigo = Rgb { red: 34, green: 48, blue: 74 }
const soga = Rgb { red: 190, green: 120, blue: 50 }

// One tile of a batik border. The cover shows none of the drawings, since each is an answer.
const motif: List<Str> = [
  "o...#...",
  "...###..",
  "..##.##.",
  ".##.o.##",
  "..##.##.",
  "...###..",
  "o...#...",
]

fn draw_border(edit sheet: Page, top: Int) {
  (columns, side) = (41, body.width / 41)
  for row, symbols in motif {
    for column in 0..columns {
      symbol = symbols[column % symbols.size]
      if symbol == '.' { continue }
      square = Area {
        left: body.left + column * side,
        top: top + row * side,
        width: side,
        height: side,
      }

      sheet.fill(square.inset(mm / 5), if symbol == '#' { indigo } else { soga })
    }
  }
}

pub fn cover(credits: Credits, puzzle_count: Int, language: Language) -> Page {
  var sheet = Page {}
  draw_border(edit sheet, 30 * mm)
  draw_border(edit sheet, 236 * mm)

  panel = Area { ..body, top: 100 * mm, height: 60 * mm }
  sheet.fill(panel, indigo)
  sheet.write(Label {
    text: credits.title,
    at: panel.center(),
    size: page.size_to_fit(credits.title, 18 * mm, panel.width - 20 * mm, is_bold: true),
    anchor: :middle,
    color: white,
    is_bold: true,
  })

  var at = Point { x: panel.center().x, y: 178 * mm }
  sheet.write(Label { text: language.subtitle(puzzle_count), at, size: 6 * mm, anchor: :middle })
  if credits.author is some(author) {
    at.y += 16 * mm
    size = page.size_to_fit(author, 8 * mm, panel.width, is_bold: true)
    sheet.write(Label { text: author, at, size, anchor: :middle, is_bold: true })
  }

  sheet
}

// Each line of the contents is a heading and its first page.
pub fn instructions(contents: [(Text, Int)], language: Language) -> Page {
  var sheet = Page.headed(language.how_to_solve())
  for label in page.flow(language.instructions(), Area { ..body, height: 150 * mm }, 4 * mm) {
    sheet.write(label)
  }

  var at = Point { x: body.left, y: 195 * mm }
  sheet.write(Label { text: language.contents(), at, size: 6 * mm, is_bold: true })
  for (heading, first_page) in contents {
    at.y += 9 * mm
    sheet.write(Label { text: heading, at, size: 4 * mm })
    sheet.write(Label {
      text: "{first_page}",
      at: Point { ..at, x: body.right() },
      size: 4 * mm,
      anchor: :end,
    })

    sheet.fill(Area { ..body, top: at.y + 4 * mm, height: mm / 10 }, faint)
  }

  sheet
}
