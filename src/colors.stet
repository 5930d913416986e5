// The colors of a drawing, both as the artist chose them and as a puzzle numbers them.

// The book labels each color with a letter.
pub const max_inks = 26

// A square is blank, or has one of the drawing's inks, which are numbered from 1.
pub type Color = Int where 0 <= it <= max_inks
pub const blank: Color = 0

pub data Rgb { red: u8, green: u8, blue: u8 }

pub fn gray(level: u8) -> Rgb { Rgb { red: level, green: level, blue: level } }

pub const white = gray(255)
pub const black = gray(0)

// Reads a color such as "#c8102e".
pub fn Rgb.parse(text: Str) -> Rgb? {
  digits = (try text.strip_prefix("#")).bytes
  if digits.size != 6 { return none }
  Rgb {
    red: u8(try digits[0..2].parse_digits(16)),
    green: u8(try digits[2..4].parse_digits(16)),
    blue: u8(try digits[4..6].parse_digits(16)),
  }
}

pub fn Rgb.hex(self) -> Text { "{Int(@red).hex(2)}{Int(@green).hex(2)}{Int(@blue).hex(2)}" }

// Returns whichever of black and white is easier to read on this color.
pub fn Rgb.contrast(self) -> Rgb {
  // The light that a level gives is about its square.
  (red, green, blue) = (Int(@red), Int(@green), Int(@blue))
  light = (213 * red * red + 715 * green * green + 72 * blue * blue) / 1000
  if light >= 135 * 135 { black } else { white }
}

pub spec fn is_near(a: Rgb, b: Rgb, distance: Int) -> Bool {
  -distance <= Int(a.red) - b.red <= distance
    and -distance <= Int(a.green) - b.green <= distance
    and -distance <= Int(a.blue) - b.blue <= distance
}

// The largest difference in red, green or blue.
pub fn Rgb.distance(self, other: Rgb) -> Int {
  red = (Int(@red) - other.red).abs()
  green = (Int(@green) - other.green).abs()
  blue = (Int(@blue) - other.blue).abs()
  max(red, max(green, blue))
}

// Colors that are this close are hard to tell apart in print.
pub fn Rgb.is_close_to(self, other: Rgb) -> Bool { @distance(other) <= 15 }

expect white.contrast() == black and black.contrast() == white
expect Rgb.parse("#C8102e") == Rgb { red: 200, green: 16, blue: 46 }
expect Rgb.parse(each("c8102e", "#c8102", "#c8102e0", "#c8102g", "#+8102e", "#aé102")) is none
