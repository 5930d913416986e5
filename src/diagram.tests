import ./puzzle { Puzzle }
import ./samples { row_of, sketch, solution_colors }
import ./starters

const room = Area { left: 0, top: 0, width: 100 * mm, height: 100 * mm }

// Reads a puzzle back off its page, a square at a time. A painted square with no text reads as #.
fn printed(rows: Str) -> List<Text> {
  puzzle = Puzzle.of(sketch(rows))
  diagram = Diagram.fit_with_clues(puzzle.drawing, puzzle.clues, room)
  var page = Page {}
  diagram.draw_puzzle(edit page, puzzle.drawing, puzzle.clues, puzzle.start)
  List.filled_by(diagram.rows + 2, row => {
    List
      .filled_by(diagram.columns + 2, column => {
        area = diagram.area_of(Square { row: row - 2, column: column - 2 })
        var seen = "."
        for shape in page.shapes {
          if shape is :block(painted, _) and painted == area { seen = "#" }
          if shape is :label(label) and label.at == area.center() { seen = label.text }
        }

        seen.pad_start(2)
      })
      .join(" ")
  })
}

test "clues end at the grid, a blank line has a 0, and only starters are shown" {
  expect printed("..#/#../...") == [
    " .  .  .  .  .",
    " .  .  1  0  1",
    " .  1  .  .  #",
    " .  1  .  .  .",
    " .  0  .  .  .",
  ]
}

test "with several inks, each number has its ink's letter" {
  expect printed("aab/b.b") == [
    " .  . 1A  .  .",
    " .  . 1B 1A 2B",
    "2A 1B  .  .  .",
    "1B 1B  .  .  .",
  ]
}

test "a solution is the drawing, in its own colors" {
  drawing = sketch(each("c../.cc", "a../.bc"))
  diagram = Diagram.fit(drawing, room)
  var page = Page {}
  diagram.draw_solution(edit page, drawing, each<Rgb?>(white, none))
  expect page.shapes.filter(shape => shape is not :stroke(_, _, _, _)) == [
    :block(diagram.area_of(Square { row: 0, column: 0 }), drawing.inks[0]),
    :block(diagram.area_of(Square { row: 1, column: 1 }), drawing.inks[drawing.inks.size / 2]),
    :block(diagram.area_of(Square { row: 1, column: 2 }), Rgb { red: 242, green: 201, blue: 76 }),
  ]
}

test "a solution's blanks take the background's color" {
  cream = Rgb { red: 245, green: 236, blue: 215 }
  expect solution_colors([white, none, black], cream) == [white, cream, black]
}

test "behind a white ink, clear is a gray that's apart from every ink" {
  expect solution_colors([white, none], none) == [white, gray(207)]
  expect solution_colors([white, none, gray(207)], none) == [white, gray(159), gray(207)]

  step = each(1..=10)
  inks = List.filled_by<Rgb?>(26, at => gray(u8(255 - step * at)))
  shown = solution_colors(inks + [none], none)
  expect shown[26] == gray(shown[26].red) and not inks.has(shown[26])
}

test "a white ink has a frame and a letter, or is black if it's the only ink" {
  area = Area { left: 0, top: 0, width: 600, height: 600 }
  var sheet = Page {}
  paint(edit sheet, area, row_of([black, white]), 2)
  [frame, inside, :label(label)] = sheet.shapes else panic("expected paint and a label")
  expect frame == :block(area, faint) and inside == :block(area.inset(50), white)
  expect label.text == "B" and label.color == black

  var alone = Page {}
  paint(edit alone, area, row_of([white, none]), 1)
  expect alone.shapes == [:block(area, black)]
}

test "an ink keeps its color, and has a frame just if it's close to white" {
  levels = [239, 240, 255]
  ink = Rgb { red: u8(each(levels)), green: u8(each(levels)), blue: u8(each(levels)) }
  area = Area { left: 0, top: 0, width: 600, height: 600 }
  var sheet = Page {}
  paint(edit sheet, area, row_of([black, ink]), 2)
  expect sheet.shapes.filter(shape => shape is :block(_, _))
    == if [ink.red, ink.green, ink.blue].has(239) {
      [:block(area, ink)]
    } else {
      [:block(area, faint), :block(area.inset(50), ink)]
    }
}

test "a hint marks just its own line, under the squares that are known" {
  drawing = sketch("###/###")
  (line, band) = each(
    (Line.row(1), Area { left: 100, top: 210, width: 30, height: 10 }),
    (Line.column(2), Area { left: 120, top: 200, width: 10, height: 20 }),
  )

  known = starters.starting_board(drawing.picture, [Square { row: 1, column: 2 }])
  diagram = Diagram { corner: Point { x: 100, y: 200 }, side: 10, columns: 3, rows: 2 }
  var page = Page {}
  diagram.draw_hint(edit page, drawing, Hint { known, move: :settle(line, []), steps_done: 0 })
  expect page.shapes.filter(shape => shape is :block(_, _))
    == [:block(band, highlight), :block(Area { left: 120, top: 210, width: 10, height: 10 }, black)]
}

test "the longest number stays inside its square" {
  var sheet = Page {}
  paint(edit sheet, Area { ..room, width: 5 * mm, height: 5 * mm }, sketch("ab"), 2, "100")
  [_, :label(label)] = sheet.shapes else panic("expected paint and a label")
  expect label.text == "100B" and page.text_width(label.text, label.size) <= 5 * mm
}
