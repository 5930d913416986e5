import random
import ./clues
import ./color_set { any_color }
import ./colors { Color, Rgb }
import ./drawing { Drawing }
import ./grid { Grid, Line, Square }
import ./line_logic
import ./moves { Crossing, Exclusion, Move }
import ./samples { Side, noise, sketch, unchanged }

fn texts_on(sheet: Page) -> List<Text> {
  sheet.shapes.filter_map(shape => if shape is :label(label) { label.text } else { none })
}

fn words_on(sheet: Page, is_upside_down: Bool) -> Text {
  shapes =
    sheet.shapes.filter(shape => shape is :label(label) and label.is_upside_down == is_upside_down)
  texts_on(Page { shapes }).join(" ")
}

fn pages_for(drawings: [Drawing], language: Language = :en) -> List<Page> {
  pages(book.entries_for(unchanged(drawings)), Credits { title: "Book", author: none }, language)
}

test "the puzzles come first, then each stage of hints, and then the solutions" {
  sheets = pages_for(List.filled_by(7, seed => noise(10, 10, 1, 60, seed)))
  expect sheets.map(sheet => texts_on(sheet)[0])
    == ["Book", "How to solve them"]
      + List.filled_by(7, index => "Puzzle {index + 1}")
      + List.filled_by(9, index => "Hints, stage {index / 3 + 1}")
      + List.filled_by(2, _ => "Solutions")
}

test "a hint names its line and its findings, and only the solution has the title" {
  sheets = pages_for([sketch("#..../####./#....")])
  expect texts_on(sheets[3]).has("Look at row 2.")
  expect texts_on(sheets[3]).has("Its clue is 4.")
  expect texts_on(sheets[3]).has("Squares 2–4 are filled.")
  expect sheets.map(sheet => texts_on(sheet).any(text => text.contains("Sketch"))).find(true)
    == sheets.size - 1
}

test "a hint gives its clue in order, and only its answer is upside down" {
  labels = pages_for([sketch("##.#")])[3].shapes.filter_map(shape => {
    if shape is :label(label) { (label.text, label.is_upside_down) } else { none }
  })

  expect labels == [
    ("Hints, stage 1", false),
    ("Puzzle 1", false),
    ("Look at row 1.", false),
    ("Its clue is 2, 1.", false),
    ("Squares 1–2, 4 are filled.", true),
    ("Square 3 is blank.", true),
    ("4", false),
  ]
}

// Some of these have fewer than three hints. They span three grades, and each height of hint.
fn mixed_drawings() -> List<Drawing> {
  List.filled_by(9, seed => noise(1 + 2 * seed, 1 + 2 * seed, 1 + seed % 3, 60, seed))
    + [(2, 30), (2, 45), (40, 2), (35, 12), (60, 1)].map(
      ((width, height)) => noise(width, height, 2, 80, 0)
    )
}

test "each puzzle points to the pages with its hints and its solution" {
  (language, page_word) = each((Language.en, ": p. "), (Language.id, ": hlm. "))
  entries = book.entries_for(unchanged(mixed_drawings()))
  sheets = pages_for(mixed_drawings(), language)
  for index, entry in entries {
    footer = texts_on(sheets[index + 2]).first_where(text => text.contains(page_word)) else ""
    references = footer.split_text(" · ").list()
    expect references.size == entry.hints.size + 1
    for reference in references {
      (heading, some(number)) = reference.cut_text(page_word) else panic("no page number")
      there = texts_on(sheets[(number.to_int() else 0) - 1])
      expect there[0] == heading and there.last() == number
      expect there.has(
        if heading == language.solutions() {
          "{index + 1}. Sketch"
        } else {
          language.puzzle(index + 1)
        }
      )
    }
  }
}

test "the contents give the first page of each part" {
  (language, heading) = each((Language.en, "Contents"), (Language.id, "Daftar isi"))
  texts = pages_for(mixed_drawings(), language).map(texts_on)
  contents = texts[1][(texts[1].find(heading) else 0) + 1..texts[1].size - 1]
  expect contents.size >= 2 * 7
  for line in contents.chunks(2) {
    first = texts[2..].find_where(there => there[0] == line[0] or there[1].starts_with(line[0]))
    expect first.map(index => "{index + 3}") == line[1]
  }
}

fn is_printable(at: Point) -> Bool {
  10 * mm <= at.x <= page.width - 10 * mm and 10 * mm <= at.y <= page.height - 10 * mm
}

test "nothing runs off a page, whatever the drawing's shape" {
  drawing = noise(each(1, 100), each(1, 12), each(1, 3), 80, 1)
  for sheet in pages_for([drawing, noise(12, 100, 3, 90, 2)], each(Language.all)) {
    expect sheet.shapes.all(shape => match shape {
      :block(area, _) => is_printable(Point { x: area.left, y: area.top })
        and is_printable(Point { x: area.right(), y: area.bottom() })
      :stroke(from, to, _, _) => is_printable(from) and is_printable(to)
      :label(label) => is_printable(label.at) and label.size > 0
    })
  }
}

// About 5 points, as in the small print on a label.
const smallest_words = 18 * mm / 10

fn numbered(width: Side, height: Side, ink_at: fn(Square) -> Color) -> Drawing {
  pixels = Grid.filled_by<colors.Rgb?>(width, height, square => {
    if ink_at(square) == colors.blank { none } else { colors.gray(u8(255 - 9 * ink_at(square))) }
  })

  Drawing.of_pixels("Sketch", pixels) catch _ { panic("every square is blank") }
}

// Leaves out what's written in the middle of a square, which goes by the square's size.
fn expect_readable(sheet: Page) {
  for shape in sheet.shapes {
    if shape is :label(label) and label.anchor is not :middle {
      expect label.size >= smallest_words
    }
  }
}

fn expect_readable_words(drawing: Drawing, language: Language) {
  for sheet in pages_for([drawing], language) { expect_readable(sheet) }
}

test "the answer to a hint can be read when its line has many colors" {
  inks = each(12, 26)
  expect_readable_words(numbered(inks, 1, square => square.column + 1), :en)
}

// A drawing of one row has the most to say in a hint, since the hint is about all of it.
test "the book's words can be read, whatever a hint has to say" (length: Side, inks: [Color; 100]) {
  drawing = numbered(length, 1, square => if square.column == 0 { 1 } else { inks[square.column] })
  expect_readable_words(drawing, each(Language.all))
}

test "the words for a row of 100 can be read, with any count of colors taking turns" {
  (inks, blanks) = (each(1..=26), each(0, 1))
  drawing = numbered(100, 1, square => inks - square.column % (inks + blanks))
  expect_readable_words(drawing, each(Language.all))
}

const highlight = Rgb { red: 255, green: 240, blue: 160 }

// A highlighted line is one square across, so this gives the size of the squares beside each.
fn highlighted_squares(sheet: Page) -> List<Int> {
  sheet.shapes.filter_map(shape => {
    if shape is :block(area, color) and color == highlight {
      min(area.width, area.height)
    } else {
      none
    }
  })
}

test "the hints for a drawing of 35 a side have 3 mm squares" {
  slope = numbered(35, 35, square => if square.column <= square.row { 1 } else { 2 })
  sides = pages_for([slope]).flat_map(highlighted_squares)
  expect sides.size == 3
  for side in sides { expect side >= 3 * mm }
}

// Lays out three copies of a drawing, so that their hints can share a page if there's room.
fn expect_room_for_hints(width: Side, height: Side) {
  entries = book.entries_for(unchanged([numbered(width, height, _ => 1)])).repeat(3)
  sheets = pages(entries, Credits { title: "Book", author: none }, :en)
  hint_pages = sheets.map(highlighted_squares).filter(sides => not sides.is_empty())
  expect hint_pages.sum(sides => sides.size) == 3 * entries[0].hints.size
  for sides in hint_pages {
    if width > 50 or height > 50 {
      expect sides.size == 1
    } else {
      for side in sides { expect side >= 3 * mm }
    }

    // These are the boards that have 3 mm squares beside their words, in a third of a page.
    if width <= 29 and height <= 23 { expect sides.size == 3 }
  }
}

test "a hint has 3 mm squares up to 50 a side, and then its own page" (width: Side, height: Side) {
  expect_room_for_hints(width, height)
}

test "a hint has its room at each width and each height, on both sides of every limit" {
  (length, other) = (each(1..=51), each(1, 23, 24, 29, 30, 50, 51))
  expect_room_for_hints(length, other)
  expect_room_for_hints(other, length)
}

test "a hint about a crossing gives both clues, and upside down what each line allows" {
  (language, upright, upside_down) = each(
    (
      Language.en,
      "Look at row 1 and column 2. The row's clue is 1A. The column's clue is 1B.",
      "Where they cross, row 1 allows A or blank. Column 2 allows B or blank. So that square is blank.",
    ),
    (
      Language.id,
      "Perhatikan baris 1 dan kolom 2. Angka barisnya 1A. Angka kolomnya 1B.",
      "Di persilangannya, baris 1 memungkinkan A atau kosong. Kolom 2 memungkinkan B atau kosong. Jadi, kotak itu kosong.",
    ),
  )

  sheet = pages_for([sketch("a./.b")], language)[3]
  expect words_on(sheet, is_upside_down: false)
    == "{language.hints(0)} {language.puzzle(1)} {upright} 4"
  expect words_on(sheet, is_upside_down: true) == upside_down
  expect highlighted_squares(sheet).size == 2
}

// Few drawings need the two kinds of hint that only come first, so these tests make such hints up.
// Every square here is a run of its own, which gives the longest clues.
fn expect_readable_move(width: Side, height: Side, move: Move) {
  drawing = numbered(width, height, square => (square.row * 7 + square.column) % 26 + 1)
  entry = book.entries_for(unchanged([drawing]))[0]
  hint = Hint { known: entry.puzzle.start, move, steps_done: 0 }
  frame = Frame.of(drawing)
  for language in Language.all {
    var sheet = Page {}
    draw_hint(edit sheet, Area { ..body, height: frame.height }, frame, 1, entry, hint, language)
    expect_readable(sheet)
  }
}

// The largest drawings that get each frame.
const fullest: List<(Side, Side)> = [
  (29, 23),
  (50, 3),
  (29, 37),
  (50, 16),
  (29, 50),
  (50, 29),
  (50, 50),
  (39, 100),
  (100, 100),
]

test "a hint about a crossing can be read, with the longest clues and every color allowed" {
  (width, height) = fullest[each(0..fullest.size)]
  square = Square { row: height - 1, column: width - 1 }
  expect_readable_move(width, height, :cross(Crossing {
    square,
    in_row: any_color,
    in_column: any_color,
    color: 23,
  }))
}

// Scatters 26 colors along a line.
test "a hint that rules colors out can be read, for a line with no starters" (seed: u32) {
  var rng = random.new(seed)
  (width, height) = fullest[rng.below(fullest.size)]
  length = max(width, height)
  blanks = 2 + rng.below(length - 2)
  var squares = List.filled_by<Color>(length, at => if at < blanks { 0 } else { at % 26 + 1 })
  rng.shuffle(edit squares)

  var exclusions = List<Exclusion>()
  for at, allowed in line_logic.narrow(clues.clue_for(squares), List.filled(length, any_color)) {
    for color in 0..=26 {
      if not allowed.has(color) { exclusions.push(Exclusion { at, color }) }
    }
  }

  line: Line = if width >= height { :row(0) } else { :column(0) }
  expect_readable_move(width, height, :rule_out(line, exclusions))
}
