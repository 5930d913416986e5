// Lays the book out in pages.
import ./book { Entry }
import ./diagram { Diagram, faint }
import ./drawing { Drawing }
import ./hints { Hint, stage_count }
import ./page { Area, Label, Page, Point, mm }
import ./words { Language }

const margin = 15 * mm

// The part of a page between its heading and its foot.
const body = Area { left: margin, top: 34 * mm, width: page.width - 2 * margin, height: 240 * mm }

fn headed_page(heading: Str, aside: Str = "") -> Page {
  var sheet = Page {}
  (left, right) = (Point { x: body.left, y: 20 * mm }, Point { x: body.right(), y: 21 * mm })
  sheet.write(Label { text: heading, at: left, size: 8 * mm, is_bold: true })
  if not aside.is_empty() {
    sheet.write(Label { text: aside, at: right, size: 5 * mm, anchor: :end, color: faint })
  }

  sheet.fill(Area { ..body, top: 27 * mm, height: mm / 3 }, faint)
  sheet
}

fn puzzle_diagram(entry: Entry) -> Diagram {
  Diagram.fit_with_clues(entry.puzzle.drawing, entry.puzzle.clues, body)
}

// The drawing's title is left for the solution, since it would give the picture away.
fn puzzle_page(number: Int, entry: Entry, language: Language) -> Page {
  puzzle = entry.puzzle
  size = "{puzzle.drawing.picture.width} × {puzzle.drawing.picture.height}"
  var sheet = headed_page(language.puzzle(number), "{language.grade(entry.grade())} · {size}")
  puzzle_diagram(entry).draw_puzzle(edit sheet, puzzle.drawing, puzzle.clues, puzzle.start())
  sheet
}

// A hint first names a line, and then says what follows in it, upside down so that a glance
// doesn't give that away.
fn draw_hint(
  edit sheet: Page,
  slot: Area,
  number: Int,
  entry: Entry,
  hint: Hint,
  language: Language,
) {
  drawing = entry.puzzle.drawing
  picture = Area { ..slot, width: slot.width / 2, height: slot.height - 6 * mm }
  Diagram.fit(drawing, picture).draw_hint(edit sheet, drawing, hint)

  left = picture.right() + 6 * mm
  heading = Point { x: left, y: slot.top + 4 * mm }
  sheet.write(Label { text: language.puzzle(number), at: heading, size: 5 * mm, is_bold: true })

  nudge = Area { left, top: slot.top + 11 * mm, width: slot.right() - left, height: 22 * mm }
  clue = entry.puzzle.clues.beside(hint.line)
  sentences = [language.look_at(hint.line), language.its_clue(drawing, clue)]
  for label in page.flow(sentences, nudge, 4 * mm) { sheet.write(label) }

  answer = Area { ..nudge, top: nudge.bottom(), height: 39 * mm }
  for label in page.flow(language.findings(drawing, hint.findings), answer, 7 * mm / 2, faint) {
    sheet.write(label.upside_down_in(answer))
  }

  sheet.fill(Area { ..slot, top: slot.bottom() - 4 * mm, height: mm / 6 }, faint)
}

fn draw_solution(edit sheet: Page, slot: Area, number: Int, drawing: Drawing) {
  picture = Area { ..slot, top: slot.top + 6 * mm, height: slot.height - 6 * mm }.inset(3 * mm)
  diagram = Diagram.fit(drawing, picture)
  diagram.draw_solution(edit sheet, drawing)

  caption = "{number}. {drawing.title}"
  size = page.size_to_fit(caption, 9 * mm / 2, slot.width - 14 * mm)
  at = Point { x: slot.center().x - diagram.side / 2, y: slot.top + 4 * mm }
  sheet.write(Label { text: caption, at, size, anchor: :middle, is_bold: true })
}

// A part of the book in which several puzzles share each page.
type Section {
  heading: Text,
  columns: Int,
  pages: List<Page> = [],
  page_of: Map<Int, Int> = Map(),  // from a puzzle's number to an index in `pages`
}

const slot_rows = 3

// Gives a puzzle the next free slot, on a new page if the last is full.
fn Section.add(edit self, number: Int, draw: fn(edit Page, Area)) {
  slot = @page_of.size % (slot_rows * @columns)
  if slot == 0 { @pages.push(headed_page(@heading)) }
  @page_of[number] = @pages.size - 1

  (width, height) = (body.width / @columns, body.height / slot_rows)
  (left, top) = (body.left + slot % @columns * width, body.top + slot / @columns * height)
  draw(edit @pages[@pages.size - 1], Area { left, top, width, height })
}

// Each stage has its own pages, so that looking up one hint doesn't show the next.
fn hint_section(entries: [Entry], stage: Int, language: Language) -> Section {
  var section = Section { heading: language.hints(stage), columns: 1 }
  for index, entry in entries {
    hint = entry.hints.get(stage) else continue
    section.add(index + 1, (edit sheet, slot) => {
      draw_hint(edit sheet, slot, index + 1, entry, hint, language)
    })
  }

  section
}

fn solution_section(entries: [Entry], language: Language) -> Section {
  var section = Section { heading: language.solutions(), columns: 2 }
  for index, entry in entries {
    section.add(index + 1, (edit sheet, slot) => {
      draw_solution(edit sheet, slot, index + 1, entry.puzzle.drawing)
    })
  }

  section
}

pub fn pages(entries: [Entry], language: Language) -> List<Page> {
  var sheets = List<Page>()
  for index, entry in entries { sheets.push(puzzle_page(index + 1, entry, language)) }
  for stage in 0..stage_count { sheets.append(hint_section(entries, stage, language).pages) }
  sheets.append(solution_section(entries, language).pages)

  foot = Point { x: page.width / 2, y: 286 * mm }
  for index, edit sheet in sheets {
    sheet.write(Label { text: "{index + 1}", at: foot, size: 4 * mm, anchor: :middle })
  }

  sheets
}
