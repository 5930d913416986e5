// Merges colors that are nearly the same. A pixel that's none is blank.
import ./colors { Rgb, is_near }
import ./grid { Grid, Square, same_size }

// The tables here have a place for every color, since a photograph's millions make a Map too slow.
const color_count = 256 * 256 * 256

fn index_of(color: Rgb) -> Int { (Int(color.red) * 256 + color.green) * 256 + color.blue }

// Returns the colors from most pixels to fewest, with ties in reading order.
fn commonest_first(pixels: Grid<Rgb?>) -> List<Rgb> {
  var counts = List.filled(color_count, u32(0)), found = List<Rgb>()
  for row in 0..pixels.height {
    for column in 0..pixels.width {
      color = pixels.at(Square { row, column }) else continue
      if counts[index_of(color)] == 0 { found.push(color) }
      counts[index_of(color)] += 1
    }
  }

  found.sort_by_int(color => -Int(counts[index_of(color)]))
  found
}

// For every color, the first kept one that's within the distance, if there's one yet.
type Kept { distance: u8, first_near: List<Rgb?> }
  claim @first_near.size == color_count and every color: Rgb {
    if @first_near[index_of(color)] is some(near) { is_near(near, color, @distance) }
  }

fn Kept.new(distance: u8) -> Kept {
  Kept { distance, first_near: List.filled<Rgb?>(color_count, none) }
}

fn Kept.near(self, color: Rgb) -> Rgb? { @first_near[index_of(color)] }

// Returns the first level in reach, and the one after the last.
fn reach(level: Int, distance: Int) -> (Int, Int) {
  (max(level - distance, 0), min(level + distance + 1, 256))
}

// Kept colors are out of each other's reach, so at most eight of them ever visit one place.
fn Kept.add(edit self, color: Rgb) {
  claim @distance == old @distance

  reds = reach(color.red, @distance)
  greens = reach(color.green, @distance)
  blues = reach(color.blue, @distance)
  for red in reds.0..reds.1 {
    for green in greens.0..greens.1 {
      for blue in blues.0..blues.1 {
        at = index_of(Rgb { red: u8(red), green: u8(green), blue: u8(blue) })
        if @first_near[at] is none { @first_near[at] = color }
      }
    }
  }
}

// A square stands for a pixel if both are blank, or if the square's color is near the pixel's. A
// blank square's color is the background, and no ink has that color.
pub spec fn stands_for(square: Rgb?, pixel: Rgb?, background: Rgb?, distance: Int) -> Bool {
  color = pixel else return square is none
  if color == background { return square is none }
  match square {
    some(ink) => ink != background and is_near(ink, color, distance)
    none => background is some(paper) and is_near(paper, color, distance)
  }
}

// Returns the pixels, and how many colors became another. The background has to be blank already,
// and what becomes it is blank too.
pub fn merge(pixels: Grid<Rgb?>, background: Rgb?, distance: u8) -> (Grid<Rgb?>, Int) {
  claim same_size(result.0, pixels) and every square: Square {
    if pixels.has(square) and (pixels.at(square) is none or pixels.at(square) != background) {
      stands_for(result.0.at(square), pixels.at(square), background, distance)
    }
  }

  if distance == 0 { return (pixels, 0) }

  var kept = Kept.new(distance), count = 0
  if background is some(color) { kept.add(color) }
  for color in commonest_first(pixels) {
    if kept.near(color) is none { kept.add(color) } else { count += 1 }
  }

  merged = Grid.filled_by<Rgb?>(pixels.width, pixels.height, square => {
    near = kept.near(try pixels.at(square)) else panic("every color is kept or near a kept one")
    if near == background { none } else { near }
  })

  (merged, count)
}
