import ./drawing { Drawing }
import ./grid { Grid, Square }
import ./samples { Doodle, sketch }
import ./colors

fn effort_of(rows: Str) -> Int { effort(Puzzle.of(sketch(rows))) }

test "a puzzle that takes one round costs one look at each number but 0" {
  expect effort_of(".#./###/.#.") == 6
  expect effort_of("#.#/...") == 4
}

test "a chain of small deductions is harder than a picture with as many numbers" {
  expect effort_of("##..../.##.../..##../...##./....##")
    > effort_of("######/######/######/######/######")
}

test "the grades follow the effort" {
  expect [0, 99, 100, 399, 400, 999, 1000].map(grade_for)
    == [:easy, :easy, :medium, :medium, :hard, :hard, :expert]
}

test "one dot on a large, blank sheet is easy" {
  dot = (["#" + ".".repeat(49)] + List.filled(49, ".".repeat(50))).join("/")
  expect effort_of(dot) == 4
}

fn with_margin(drawing: Drawing, margin: Int) -> Drawing {
  picture = drawing.picture
  pixels = Grid.filled_by<colors.Rgb?>(
    picture.width + 2 * margin,
    picture.height + 2 * margin,
    square => {
      inner = Square { row: square.row - margin, column: square.column - margin }
      is_drawn = picture.has(inner) and picture.at(inner) != colors.blank
      if is_drawn { drawing.inks[picture.at(inner) - 1] } else { none }
    },
  )

  Drawing.of_pixels(drawing.title, pixels) catch _ { panic("the margin spoiled the drawing") }
}

// A narrow margin does matter, since it can leave a line so little room that its runs overlap.
test "a wide margin can be made wider without changing the effort" (doodle: Doodle) {
  drawing = doodle.drawing()
  expect effort(Puzzle.of(with_margin(drawing, each(7, 20))))
    == effort(Puzzle.of(with_margin(drawing, 6)))
}
