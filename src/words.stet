// All that the book says, in English and in Indonesian.
import ./clues { Clues, Run }
import ./colors { Color, blank }
import ./drawing { Drawing }
import ./grade { Grade }
import ./grid { Line, Square }
import ./moves { Crossing, Exclusion, Finding, Move }

pub type Language = en | id

fn Language.pick(self, english: Str, indonesian: Str) -> Text {
  match self {
    :en => english
    :id => indonesian
  }
}

pub fn Language.default_title(self) -> Text { @pick("Nonograms", "Nonogram") }

pub fn Language.puzzle(self, number: Int) -> Text { @pick("Puzzle {number}", "Teka-teki {number}") }

pub fn Language.grade(self, grade: Grade) -> Text {
  match grade {
    :easy => @pick("Easy", "Mudah")
    :medium => @pick("Medium", "Sedang")
    :hard => @pick("Hard", "Sulit")
    :expert => @pick("Expert", "Sangat sulit")
  }
}

pub fn Language.solutions(self) -> Text { @pick("Solutions", "Kunci jawaban") }

// Stages count from 0.
pub fn Language.hints(self, stage: Int) -> Text {
  @pick("Hints, stage {stage + 1}", "Petunjuk tahap {stage + 1}")
}

fn Language.look_at(self, line: Line) -> Text {
  match line {
    :row(row) => @pick("Look at row {row + 1}.", "Perhatikan baris {row + 1}.")
    :column(column) => @pick("Look at column {column + 1}.", "Perhatikan kolom {column + 1}.")
  }
}

fn list_runs(drawing: Drawing, clue: [Run]) -> Text {
  runs = clue.map(run => "{run.length}{drawing.letter_of(run.ink)}")
  if runs.is_empty() { "0" } else { runs.join(", ") }
}

fn Language.its_clue(self, drawing: Drawing, clue: [Run]) -> Text {
  numbers = list_runs(drawing, clue)
  @pick("Its clue is {numbers}.", "Angkanya {numbers}.")
}

// Writes rising positions as a reader counts them, such as "1, 4–6".
fn list_positions(positions: [Int]) -> Text {
  var ranges = List<Text>(), first = 0
  for at, position in positions {
    if positions.get(at + 1) == position + 1 { continue }
    ranges.push(
      if at == first { "{position + 1}" } else { "{positions[first] + 1}–{position + 1}" }
    )
    first = at + 1
  }

  ranges.join(", ")
}

fn Language.state(self, drawing: Drawing, color: Color) -> Text {
  if color == blank {
    @pick("blank", "kosong")
  } else if drawing.inks.size == 1 {
    @pick("filled", "terisi")
  } else {
    @pick("color {drawing.letter_of(color)}", "berwarna {drawing.letter_of(color)}")
  }
}

// Writes colors as in "A, C or blank". Only a drawing with several inks has a hint that needs this.
fn Language.any_of(self, drawing: Drawing, colors: [Color]) -> Text {
  var names = colors.sorted_by(color => (color == blank, color)).map(color => {
    if color == blank { @state(drawing, blank) } else { drawing.letter_of(color) }
  })

  last = names.pop() else panic("a hint names at least one color")
  if names.is_empty() { last } else { "{names.join(", ")} {@pick("or", "atau")} {last}" }
}

// Returns a sentence for each color that was found, with the blank squares last.
fn Language.findings(self, drawing: Drawing, findings: [Finding]) -> List<Text> {
  colors = Set.of(findings.map(finding => finding.color)).keys()
  colors.sorted_by(color => (color == blank, color)).map(color => {
    positions = findings.filter(finding => finding.color == color).map(finding => finding.at)
    state = @state(drawing, color)
    list = list_positions(positions)
    subject = if positions.size == 1 { "Square {list} is" } else { "Squares {list} are" }
    @pick("{subject} {state}.", "Kotak {list} {state}.")
  })
}

fn Language.look_at_both(self, drawing: Drawing, clues: Clues, square: Square) -> List<Text> {
  (row, column) = (square.row + 1, square.column + 1)
  across = list_runs(drawing, clues.beside(:row(square.row)))
  down = list_runs(drawing, clues.beside(:column(square.column)))
  [
    @pick("Look at row {row} and column {column}.", "Perhatikan baris {row} dan kolom {column}."),
    @pick("The row's clue is {across}.", "Angka barisnya {across}."),
    @pick("The column's clue is {down}.", "Angka kolomnya {down}."),
  ]
}

fn Language.crossing(self, drawing: Drawing, crossing: Crossing) -> List<Text> {
  (row, column) = (crossing.square.row + 1, crossing.square.column + 1)
  across = @any_of(drawing, crossing.in_row.list())
  down = @any_of(drawing, crossing.in_column.list())
  state = @state(drawing, crossing.color)
  [
    @pick(
      "Where they cross, row {row} allows {across}.",
      "Di persilangannya, baris {row} memungkinkan {across}.",
    ),
    @pick("Column {column} allows {down}.", "Kolom {column} memungkinkan {down}."),
    @pick("So that square is {state}.", "Jadi, kotak itu {state}."),
  ]
}

// Returns a sentence for each color, or for several if they're ruled out for the same squares.
fn Language.exclusions(self, drawing: Drawing, exclusions: [Exclusion]) -> List<Text> {
  var colors_at = Map<List<Int>, List<Color>>()
  for color, group in exclusions.group_by(each => each.color) {
    colors_at.get_or_insert(group.map(each => each.at), []).push(color)
  }

  colors_at.map((positions, colors) => {
    (list, names) = (list_positions(positions), @any_of(drawing, colors))
    subject = if positions.size == 1 { "Square" } else { "Squares" }
    @pick("{subject} {list} can't be {names}.", "Kotak {list} tidak mungkin {names}.")
  })
}

// The part of a hint that's upright: where to look.
pub fn Language.nudge(self, drawing: Drawing, clues: Clues, move: Move) -> List<Text> {
  match move {
    :settle(line, _) => [@look_at(line), @its_clue(drawing, clues.beside(line))]
    :cross(crossing) => @look_at_both(drawing, clues, crossing.square)
    :rule_out(line, _) => [
      @look_at(line),
      @its_clue(drawing, clues.beside(line)),
      @pick("Which colors does it rule out?", "Warna apa yang tidak mungkin?"),
    ]
  }
}

// The part that's upside down: what follows there.
pub fn Language.answer(self, drawing: Drawing, move: Move) -> List<Text> {
  match move {
    :settle(_, findings) => @findings(drawing, findings)
    :cross(crossing) => @crossing(drawing, crossing)
    :rule_out(_, exclusions) => @exclusions(drawing, exclusions)
  }
}

pub fn Language.subtitle(self, count: Int) -> Text {
  @pick(count.with_noun("picture puzzle", "picture puzzles"), "{count} teka-teki gambar")
}

pub fn Language.contents(self) -> Text { @pick("Contents", "Daftar isi") }

pub fn Language.reference(self, heading: Str, page: Int) -> Text {
  @pick("{heading}: p. {page}", "{heading}: hlm. {page}")
}

pub fn Language.how_to_solve(self) -> Text { @pick("How to solve them", "Cara bermain") }

const english_instructions: Str = embed "instructions.en.txt"
const indonesian_instructions: Str = embed "instructions.id.txt"

// Returns the paragraphs, which have an empty line between them in their file.
pub fn Language.instructions(self) -> List<Text> {
  text = @pick(english_instructions, indonesian_instructions)
  text.split_text("\n\n").map(paragraph => paragraph.lines().join(" "))
}
