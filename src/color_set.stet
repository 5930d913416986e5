// The colors that a square may still be, which is all that a reader can know about it.
import ./colors { Color, max_inks }

pub data ColorSet { bits: u32 where it < 2 << max_inks }

pub const no_color = ColorSet { bits: 0 }
pub const any_color = ColorSet { bits: (2 << max_inks) - 1 }

pub fn only(color: Color) -> ColorSet {
  claim every other: Color { result.has(other) == (other == color) }

  ColorSet { bits: u32(1) << color }
}

pub fn ColorSet.has(self, color: Color) -> Bool { (@bits >> color) & 1 == 1 }

pub fn ColorSet.plus(self, color: Color) -> ColorSet {
  claim every other: Color { result.has(other) == (other == color or @has(other)) }

  ColorSet { bits: @bits | only(color).bits }
}

pub fn ColorSet.shared_with(self, other: ColorSet) -> ColorSet {
  claim every color: Color { result.has(color) == (@has(color) and other.has(color)) }

  ColorSet { bits: @bits & other.bits }
}

pub fn ColorSet.list(self) -> List<Color> {
  List.filled_by<Color>(max_inks + 1, color => color).filter(color => @has(color))
}

// Returns the square's color, if just one is left.
pub fn ColorSet.settled(self) -> Color? {
  claim every color: Color { (result == color) == (self == only(color)) }

  if @bits == 0 or @bits & (@bits - 1) != 0 { return none }
  Color(@bits.trailing_zeros())
}

pub fn ColorSet.is_settled(self) -> Bool { @settled() is not none }

// Every color but this one has been crossed out.
pub spec fn ColorSet.is_down_to(self, color: Color) -> Bool {
  every other: Color {
    if @has(other) { other == color }
  }
}

pub proof fn last_color_settles(colors: ColorSet, color: Color) {
  require colors.has(color)
  claim colors.is_down_to(color) == (colors == only(color))
  claim colors.is_settled() == (colors == only(color))

  prove if every other in 0..27 { other == color or not colors.has(other) } {
    colors.bits == u32(1) << color
  } by bits
}

expect only(each(0..=max_inks)).settled() is not none
expect no_color.plus(3).plus(3).settled() == 3
expect each(no_color, any_color, only(0).plus(max_inks)).settled() is none
expect any_color.has(each(0..=max_inks))
expect only(max_inks).plus(0).plus(3).shared_with(only(0).plus(max_inks)).list() == [0, max_inks]
