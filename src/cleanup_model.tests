// Cleans up images in the slow, plain way that the rules are worded, and compares the results.
import random
import ./background { BackgroundChoice }
import ./book
import ./cleanup { ScaleChoice, Settings }
import ./colors { Rgb, white }
import ./drawing { Problem }
import ./grid { Grid, Square }
import ./image { Image }
import ./samples { Doodle }

type Rows = List<List<Rgb?>>

fn all_of(rows: Rows) -> List<Rgb?> { rows.flat_map(row => row) }

fn is_near(a: Rgb, b: Rgb, distance: Int) -> Bool {
  pairs = [(a.red, b.red), (a.green, b.green), (a.blue, b.blue)]
  pairs.all(((x, y)) => -distance <= Int(x) - y <= distance)
}

fn merged_into(pixels: [Rgb?], background: Rgb?, distance: Int) -> Map<Rgb, Rgb> {
  var kept = [background].filter_map(color => color), becomes = Map<Rgb, Rgb>()
  others = Set.of(pixels.filter_map(pixel => pixel)).keys().filter(color => color != background)
  for color in others.sorted_by(each => -pixels.count(pixel => pixel == each)) {
    near = kept.filter(each => is_near(each, color, distance))
    if near.is_empty() { kept.push(color) } else { becomes[color] = near[0] }
  }

  becomes
}

// Returns how many rows and columns it took from the top and the left.
fn trim(edit rows: Rows) -> Square {
  if all_of(rows).all(pixel => pixel is none) { fail Problem.nothing_drawn }
  var corner = Square { row: 0, column: 0 }
  while rows[0].all(pixel => pixel is none) {
    _ = rows.remove(0)
    corner.row += 1
  }

  while rows[rows.size - 1].all(pixel => pixel is none) { _ = rows.pop() }
  while rows.all(row => row[0] is none) {
    for edit row in rows { _ = row.remove(0) }
    corner.column += 1
  }

  while rows.all(row => row[row.size - 1] is none) {
    for edit row in rows { _ = row.pop() }
  }

  corner
}

fn scaled(rows: Rows, corner: Square, scale: Int) -> Rows {
  (width, height) = (rows[0].size, rows.size)
  if width % scale + height % scale > 0 { fail Problem.uneven_sides(width, height, scale) }
  List.filled_by(height / scale, down => List.filled_by(width / scale, across => {
    (top, left) = (down * scale, across * scale)
    block = rows[top..top + scale].flat_map(row => copy row[left..left + scale])
    if block.any(pixel => pixel != block[0]) {
      fail Problem.mixed_block(Square { row: corner.row + top, column: corner.column + left })
    }

    block[0]
  }))
}

fn largest_scale(rows: Rows) -> Int {
  var largest = 1
  for scale in 2..=rows.size {
    _ = scaled(rows, Square { row: 0, column: 0 }, scale) catch _ { continue }
    largest = scale
  }

  largest
}

data Outcome { squares: Rows, background: Rgb?, changes: List<Text>, suggested_scale: Int }

fn by_the_rules(file: Rows, settings: Settings) -> Outcome {
  pixels = all_of(file)
  background: Rgb? = match settings.background {
    :given(color) => color
    :auto => if pixels.has(none) { none } else { pixels[0] }
  }

  var changes = List<Text>()
  blanks = pixels.map(pixel => pixel is none or pixel == background)
  if blanks != pixels.map(pixel => pixel is none or pixel == white) {
    changes.push("background {background.map(color => "#{color.hex()}") else "clear"}")
  }

  becomes = merged_into(pixels, background, settings.merge)
  if becomes.size > 0 {
    changes.push("merged {becomes.size} color{if becomes.size > 1 { "s" } else { "" }}")
  }

  var rows = file.map(row => row.map(pixel => {
    color = pixel.map(own => becomes.get(own) else own)
    if color == background { none } else { color }
  }))

  corner = if settings.trim { trim(edit rows) } else { Square { row: 0, column: 0 } }
  if all_of(rows).size < pixels.size { changes.push("trimmed to {rows[0].size}x{rows.size}") }

  scale = match settings.scale {
    none => 1
    some(:auto) => largest_scale(rows)
    some(:given(given)) => given
  }

  squares = scaled(rows, corner, scale)
  if scale > 1 { changes.push("scale {scale}") }
  if all_of(squares).all(square => square is none) { fail Problem.nothing_drawn }
  suggested_scale = if settings.scale is none { largest_scale(rows) } else { 1 }
  Outcome { squares, background, changes, suggested_scale }
}

fn image_of(rows: Rows) -> Image {
  pixels = Grid.filled_by(rows[0].size, rows.size, square => rows[square.row][square.column])
  Image { title: "Sketch", pixels }
}

fn by_the_code(file: Rows, settings: Settings) -> Outcome {
  cleaned = cleanup.clean(image_of(file), settings)
  (pixels, report) = (cleaned.drawing.pixels(), cleaned.report)
  Outcome {
    squares: List.filled_by(pixels.height, row => pixels.along(:row(row))),
    background: report.background,
    changes: report.changes.map(change => change.message()),
    suggested_scale: report.suggested_scale,
  }
}

// Enlarges squares, and puts them on a sheet with up to two more lines on each side.
fn exported(edit rng: random.Rng, squares: Rows, times: Int, sheet: Rgb?) -> Rows {
  (top, left) = (rng.below(3), rng.below(3))
  (width, height) =
    (squares[0].size * times + left + rng.below(3), squares.size * times + top + rng.below(3))
  List.filled_by(height, row => List.filled_by(width, column => {
    (down, across) = ((row - top).floor_div(times), (column - left).floor_div(times))
    if squares.get(down) is some(line) and 0 <= across < line.size {
      line[across] else sheet
    } else {
      sheet
    }
  }))
}

// These are close to each other, and to white and black.
fn shade(edit rng: random.Rng) -> Rgb {
  least = [0, 100, 252][rng.below(3)]
  Rgb {
    red: u8(least + rng.below(4)),
    green: u8(least + rng.below(4)),
    blue: u8(least + rng.below(4)),
  }
}

test "cleaning up follows the rules, with any of the options together" {
  var rng = random.new(1), refusals = 0
  for _ in 0..1500 {
    palette: List<Rgb?> = [none, white] + List.filled_by<Rgb?>(4, _ => shade(edit rng))
    (width, times) = (1 + rng.below(4), 1 + rng.below(3))
    squares =
      List.filled_by(1 + rng.below(4), _ => List.filled_by(width, _ => palette[rng.below(6)]))
    sheet = palette[rng.below(3)]
    var file = exported(edit rng, squares, times, sheet)
    if rng.below(3) == 0 {
      file[rng.below(file.size)][rng.below(file[0].size)] = shade(edit rng)
    }

    backgrounds: List<BackgroundChoice> = [:auto, :given(sheet else white), :given(shade(edit rng))]
    scales: List<ScaleChoice?> = [none, :auto, :given(times), :given(2)]
    settings = Settings {
      background: backgrounds[rng.below(3)],
      merge: u8(rng.below(4)),
      trim: rng.below(3) > 0,
      scale: scales[rng.below(4)],
    }

    expected = by_the_rules(file, settings) catch problem {
      expect by_the_code(file, settings) fails problem
      refusals += 1
      continue
    }

    expect by_the_code(file, settings) == expected
  }

  expect 100 < refusals < 750
}

test "a cleaned drawing makes the same puzzle as if it had been drawn that way" (doodle: Doodle) {
  var rng = random.new(doodle.seed)
  settings = Settings { trim: true, scale: :auto }
  pixels = doodle.drawing().pixels()
  squares =
    by_the_rules(List.filled_by(pixels.height, row => pixels.along(:row(row))), settings).squares

  cream = Rgb { red: 245, green: 236, blue: 215 }
  var file = exported(edit rng, squares, 3, cream)
  file[0][0] = file[0][0].map(color => Rgb { ..color, blue: color.blue + 1 })
  [drawn, cleaned] = book.entries_for(
    [
      cleanup.clean(image_of(squares), Settings {}),
      cleanup.clean(image_of(file), Settings { ..settings, background: :given(cream), merge: 1 }),
    ].map(each => book.Source { cleaned: each })
  ) else panic("two drawings make two entries")

  expect drawn.puzzle == cleaned.puzzle and drawn.hints == cleaned.hints
  expect drawn.effort == cleaned.effort
}
