// Lays the book out in pages.
import ./book { Entry }
import ./diagram { Diagram }
import ./front_pages { Credits }
import ./grade { Grade }
import ./hint_frame { Frame, Parts }
import ./hints { Hint, stage_count }
import ./page { Area, Label, Page, Point, body, faint, mm }
import ./words { Language }

fn puzzle_diagram(entry: Entry) -> Diagram {
  Diagram.fit_with_clues(entry.puzzle.drawing, entry.puzzle.clues, body)
}

// This goes by the puzzle's own page, and not by its hints.
pub fn is_cramped(entry: Entry) -> Bool { puzzle_diagram(entry).is_cramped() }

// The drawing's title is left for the solution, since it would give the picture away.
fn puzzle_page(number: Int, entry: Entry, references: [Text], language: Language) -> Page {
  puzzle = entry.puzzle
  size = "{puzzle.drawing.picture.width} × {puzzle.drawing.picture.height}"
  var sheet = Page.headed(language.puzzle(number), "{language.grade(entry.grade())} · {size}")
  puzzle_diagram(entry).draw_puzzle(edit sheet, puzzle.drawing, puzzle.clues, puzzle.start)

  text = references.join(" · ")
  at = Point { x: page.width / 2, y: 278 * mm }
  sheet.write(Label { text, at, size: 3 * mm, anchor: :middle, color: faint })
  sheet
}

// A hint first names a line or two, and then says what follows there, upside down so that a glance
// doesn't give that away.
fn draw_hint(
  edit sheet: Page,
  slot: Area,
  frame: Frame,
  number: Int,
  entry: Entry,
  hint: Hint,
  language: Language,
) {
  drawing = entry.puzzle.drawing
  frame.diagram(drawing, slot.top).draw_hint(edit sheet, drawing, hint)

  Parts { nudge, answer, .. } = frame.parts(slot.top)
  heading = Point { x: nudge.left, y: nudge.top - 7 * mm }
  sheet.write(Label { text: language.puzzle(number), at: heading, size: 5 * mm, is_bold: true })

  sentences = language.nudge(drawing, entry.puzzle.clues, hint.move)
  for label in page.flow(sentences, nudge, 4 * mm) { sheet.write(label) }

  // With many colors, a paragraph for each would make the words too small to read.
  findings = language.answer(drawing, hint.move)
  paragraphs: List<Text> = if findings.size <= 3 { findings } else { [findings.join(" ")] }
  for label in page.flow(paragraphs, answer, 7 * mm / 2, faint) {
    sheet.write(label.upside_down_in(answer))
  }

  sheet.fill(Area { ..slot, top: slot.bottom() - 4 * mm, height: mm / 6 }, faint)
}

fn draw_solution(edit sheet: Page, slot: Area, number: Int, entry: Entry) {
  drawing = entry.puzzle.drawing
  picture = Area { ..slot, top: slot.top + 6 * mm, height: slot.height - 6 * mm }.inset(3 * mm)
  diagram = Diagram.fit(drawing, picture)
  diagram.draw_solution(edit sheet, drawing, entry.report.background)

  caption = "{number}. {drawing.title}"
  size = page.size_to_fit(caption, 9 * mm / 2, slot.width - 14 * mm, is_bold: true)
  at = Point { x: slot.center().x - diagram.side / 2, y: slot.top + 4 * mm }
  sheet.write(Label { text: caption, at, size, anchor: :middle, is_bold: true })
}

// A part of the book in which several puzzles share each page.
type Section {
  heading: Text,
  columns: Int,
  pages: List<Page> = [],
  page_of: Map<Int, Int> = Map(),  // from a puzzle's number to an index in `pages`
  free_from: Int = body.bottom(),  // how far down the last page its rows are full
}

// Gives a puzzle the next free slot, on a new page if the last has no room for it.
fn Section.add(edit self, number: Int, height: Int, draw: fn(edit Page, Area)) {
  if @free_from + height > body.bottom() {
    @pages.push(Page.headed(@heading))
    @free_from = body.top
  }

  (column, width) = (@page_of.size % @columns, body.width / @columns)
  slot = Area { left: body.left + column * width, top: @free_from, width, height }
  draw(edit @pages[@pages.size - 1], slot)
  @page_of[number] = @pages.size - 1
  if column == @columns - 1 { @free_from = slot.bottom() }
}

// Each stage has its own pages, so that looking up one hint doesn't show the next.
fn hint_section(entries: [Entry], stage: Int, language: Language) -> Section {
  var section = Section { heading: language.hints(stage), columns: 1 }
  for index, entry in entries {
    hint = entry.hints.get(stage) else continue
    frame = Frame.of(entry.puzzle.drawing)
    section.add(index + 1, frame.height, (edit sheet, slot) => {
      draw_hint(edit sheet, slot, frame, index + 1, entry, hint, language)
    })
  }

  section
}

fn solution_section(entries: [Entry], language: Language) -> Section {
  var section = Section { heading: language.solutions(), columns: 2 }
  for index, entry in entries {
    section.add(index + 1, body.height / 3, (edit sheet, slot) => {
      draw_solution(edit sheet, slot, index + 1, entry)
    })
  }

  section
}

// The cover and the instructions come before the puzzles, which have a page each.
const first_puzzle_page = 3

pub fn pages(entries: [Entry], credits: Credits, language: Language) -> List<Page> {
  var contents = List<(Text, Int)>()
  for grade in Grade.all {
    index = entries.find_where(entry => entry.grade() == grade) else continue
    contents.push((language.grade(grade), first_puzzle_page + index))
  }

  var sections = List.filled_by(stage_count, stage => hint_section(entries, stage, language))
  sections.push(solution_section(entries, language))
  sections.retain(section => not section.pages.is_empty())

  var back = List<Page>(), references = List.filled(entries.size, List<Text>())
  for section in take sections {
    first_page = first_puzzle_page + entries.size + back.size
    contents.push((section.heading, first_page))
    for number, offset in section.page_of {
      references[number - 1].push(language.reference(section.heading, first_page + offset))
    }

    back.append(section.pages)
  }

  var sheets: List<Page> = [
    front_pages.cover(credits, entries.size, language),
    front_pages.instructions(contents, language),
  ]

  for index, entry in entries {
    sheets.push(puzzle_page(index + 1, entry, references[index], language))
  }

  sheets.append(back)
  for index in 1..sheets.size {
    foot = Point { x: page.width / 2, y: 286 * mm }
    sheets[index].write(Label { text: "{index + 1}", at: foot, size: 4 * mm, anchor: :middle })
  }

  sheets
}
