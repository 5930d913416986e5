// Merges colors that are nearly the same. A pixel that's none is blank.
import ./colors { Rgb }
import ./grid { Grid, Square }

// Returns the colors from most pixels to fewest, with ties in reading order.
fn commonest_first(pixels: Grid<Rgb?>) -> List<Rgb> {
  var counts = Map<Rgb, Int>()
  for row in 0..pixels.height {
    for column in 0..pixels.width {
      if pixels.at(Square { row, column }) is some(color) { counts.increment(color) }
    }
  }

  var entries = counts.entry_list()
  entries.sort_by_int(entry => -entry.value)
  entries.map(entry => entry.key)
}

// A photograph keeps too many colors to compare each with all the others. So the cube of all colors
// is cut into cells, and each lists the kept colors that reach into it, in the order they were
// kept.
type Kept { distance: u8, cells: List<List<Rgb>> }

const cell_side = 8
const cells_across = 256 / cell_side

fn Kept.new(distance: u8) -> Kept {
  Kept { distance, cells: List.filled(cells_across * cells_across * cells_across, List<Rgb>()) }
}

fn cell_at(red: Int, green: Int, blue: Int) -> Int {
  (red * cells_across + green) * cells_across + blue
}

// Returns the first and the last cell that a level reaches, along one side of the cube.
fn Kept.reach(self, level: Int) -> (Int, Int) {
  (max(level - @distance, 0) / cell_side, min(level + @distance, 255) / cell_side)
}

fn Kept.add(edit self, color: Rgb) {
  (reds, greens, blues) = (@reach(color.red), @reach(color.green), @reach(color.blue))
  for red in reds.0..=reds.1 {
    for green in greens.0..=greens.1 {
      for blue in blues.0..=blues.1 { @cells[cell_at(red, green, blue)].push(color) }
    }
  }
}

fn Kept.first_near(self, color: Rgb) -> Rgb? {
  cell = cell_at(color.red / cell_side, color.green / cell_side, color.blue / cell_side)
  @cells[cell].first_where(kept => kept.distance(color) <= @distance)
}

// Returns each color that becomes another, and the one that it becomes.
fn replacements(pixels: Grid<Rgb?>, background: Rgb?, distance: u8) -> Map<Rgb, Rgb> {
  var replaced = Map<Rgb, Rgb>()
  if distance == 0 { return replaced }

  var kept = Kept.new(distance)
  if background is some(color) { kept.add(color) }
  for color in commonest_first(pixels) {
    if kept.first_near(color) is some(near) { replaced[color] = near } else { kept.add(color) }
  }

  replaced
}

// Returns the pixels, and how many colors became another. The background has to be blank already,
// and what becomes it is blank too.
pub fn merge(pixels: Grid<Rgb?>, background: Rgb?, distance: u8) -> (Grid<Rgb?>, Size) {
  replaced = replacements(pixels, background, distance)
  merged = Grid.filled_by<Rgb?>(pixels.width, pixels.height, square => {
    color = try pixels.at(square)
    kept = replaced.get(color) else color
    if kept == background { none } else { kept }
  })

  (merged, replaced.size)
}
