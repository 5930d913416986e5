// Draws a grid on a page, with its clues and the squares that are known.
import ./background { blank_color }
import ./clues { Clues, Run }
import ./colors { Color, Rgb, black, blank, gray, white }
import ./drawing { Drawing }
import ./grid { Line, Square }
import ./hints { Hint }
import ./page { Area, Label, Page, Point, faint, mm, size_to_fit }
import ./solver { Board }

const thin_line = gray(165)
const clue_shade = gray(236)
const highlight = Rgb { red: 255, green: 240, blue: 160 }
const pointer = Rgb { red: 200, green: 30, blue: 30 }
const largest_square = 14 * mm
const smallest_square = 3 * mm

// Where a grid is on its page. Clues and line numbers are in squares outside it.
pub data Diagram { corner: Point, side: Int, columns: Int, rows: Int }

// Makes the largest grid that fits in the room, with so many squares of clues to its
// left and above it, and one for the line numbers to its right and below it.
pub fn Diagram.fit(drawing: Drawing, room: Area, left: Int = 0, above: Int = 0) -> Diagram {
  (columns, rows) = (drawing.picture.width, drawing.picture.height)
  (across, down) = (left + columns + 1, above + rows + 1)
  side = min(largest_square, min(room.width / across, room.height / down))
  corner = Point {
    x: room.left + (room.width - across * side) / 2 + left * side,
    y: room.top + (room.height - down * side) / 3 + above * side,
  }

  Diagram { corner, side, columns, rows }
}

// Whether the squares come out too small to fill in with a pencil.
pub fn Diagram.is_cramped(self) -> Bool { @side < smallest_square }

// A clue takes a square for each run, or one for the 0 of a blank line.
fn squares_for(clues: [List<Run>]) -> Int { clues.map(clue => max(clue.size, 1)).max() else 1 }

pub fn Diagram.fit_with_clues(drawing: Drawing, clues: Clues, room: Area) -> Diagram {
  Diagram.fit(drawing, room, squares_for(clues.rows), squares_for(clues.columns))
}

fn Diagram.point(self, row: Int, column: Int) -> Point {
  Point { x: @corner.x + column * @side, y: @corner.y + row * @side }
}

pub fn Diagram.area_of(self, square: Square) -> Area {
  Point { x, y } = @point(square.row, square.column)
  Area { left: x, top: y, width: @side, height: @side }
}

fn write_in(edit page: Page, area: Area, text: Str, color: Rgb) {
  size = size_to_fit(text, area.height * 6 / 10, area.width)
  page.write(Label { text, at: area.center(), size, anchor: :middle, color })
}

// With one ink, the puzzle is solved in pencil, so it's printed in black however pale the ink is.
fn printed_color(drawing: Drawing, ink: Color) -> Rgb {
  if drawing.inks.size == 1 { black } else { drawing.inks[ink - 1] }
}

// Paints a square in an ink, with the ink's letter after the text. One that's close to white gets a
// frame, or it would look like bare paper.
pub fn paint(edit page: Page, area: Area, drawing: Drawing, ink: Color, text: Str = "") {
  color = printed_color(drawing, ink)
  if color.is_close_to(white) {
    page.fill(area, faint)
    page.fill(area.inset(area.height / 12), color)
  } else {
    page.fill(area, color)
  }

  lettered = text + drawing.letter_of(ink)
  if not lettered.is_empty() { write_in(edit page, area, lettered, color.contrast()) }
}

// A settled square is painted, or has a cross if it's blank.
pub fn Diagram.draw_known(self, edit page: Page, drawing: Drawing, board: Board) {
  for square in board.squares() {
    color = board.at(square).settled() else continue
    if color == blank {
      write_in(edit page, @area_of(square), "×", faint)
    } else {
      paint(edit page, @area_of(square), drawing, color)
    }
  }
}

pub fn Diagram.draw_clues(self, edit page: Page, drawing: Drawing, clues: Clues) {
  for line in drawing.picture.lines() {
    clue = clues.beside(line)
    if clue.is_empty() { write_plain_clue(edit page, @clue_area(line, -1), 0) }
    for at, run in clue {
      area = @clue_area(line, at - clue.size)
      if drawing.inks.size == 1 {
        write_plain_clue(edit page, area, run.length)
      } else {
        paint(edit page, area, drawing, run.ink, "{run.length}")
      }
    }
  }
}

// Clues are at negative positions in their line, with a thin gap to keep each apart from the next.
fn Diagram.clue_area(self, line: Line, at: Int) -> Area {
  @area_of(line.square(at)).inset(@side / 30)
}

fn write_plain_clue(edit page: Page, area: Area, length: Int) {
  page.fill(area, clue_shade)
  write_in(edit page, area, "{length}", black)
}

// Rules the grid, and on through the room for clues. Every fifth line is heavier, for counting.
pub fn Diagram.draw_lines(self, edit page: Page, left: Int = 0, above: Int = 0) {
  for is_heavy in [false, true] {
    (thickness, color) = if is_heavy {
      (@side / 25 + 5, black)
    } else {
      (@side / 70 + 4, thin_line)
    }

    for row in 0..=@rows {
      if is_heavy != (row % 5 == 0 or row == @rows) { continue }
      page.stroke(@point(row, -left), @point(row, @columns), thickness, color)
    }

    for column in 0..=@columns {
      if is_heavy != (column % 5 == 0 or column == @columns) { continue }
      page.stroke(@point(-above, column), @point(@rows, column), thickness, color)
    }
  }
}

// Numbers every fifth row and column, since the hints name them.
pub fn Diagram.draw_line_numbers(self, edit page: Page) {
  for row in 4..@rows by 5 {
    @draw_number(edit page, Square { row, column: @columns }, row + 1)
  }

  for column in 4..@columns by 5 {
    @draw_number(edit page, Square { row: @rows, column }, column + 1)
  }
}

fn Diagram.draw_number(self, edit page: Page, square: Square, number: Int) {
  text = "{number}"
  size = size_to_fit(text, 5 * mm / 2, @side)
  page.write(Label { text, at: @area_of(square).center(), size, anchor: :middle, color: faint })
}

pub fn Diagram.draw_puzzle(self, edit page: Page, drawing: Drawing, clues: Clues, start: Board) {
  @draw_clues(edit page, drawing, clues)
  @draw_known(edit page, drawing, start)
  @draw_lines(edit page, squares_for(clues.rows), squares_for(clues.columns))
  @draw_line_numbers(edit page)
}

// Draws the picture in the artist's own colors, with nothing written on it.
pub fn Diagram.draw_solution(self, edit page: Page, drawing: Drawing, background: Rgb?) {
  paper = blank_color(drawing, background)
  for square in drawing.picture.squares() {
    color = drawing.picture.at(square)
    if color != blank {
      page.fill(@area_of(square), drawing.inks[color - 1])
    } else if paper != white {
      page.fill(@area_of(square), paper)
    }
  }

  @draw_lines(edit page)
}

fn Diagram.band_along(self, line: Line) -> Area {
  first = @area_of(line.square(0))
  match line {
    :row(_) => Area { ..first, width: @columns * @side }
    :column(_) => Area { ..first, height: @rows * @side }
  }
}

// Draws what's known so far, and marks the hint's lines. Its findings are left for the reader to
// add.
pub fn Diagram.draw_hint(self, edit page: Page, drawing: Drawing, hint: Hint) {
  bands = hint.move.lines().map(line => @band_along(line))
  for band in bands { page.fill(band, highlight) }
  @draw_known(edit page, drawing, hint.known)
  @draw_lines(edit page)
  @draw_line_numbers(edit page)
  for band in bands { page.outline(band, @side / 12 + 10, pointer) }
}
