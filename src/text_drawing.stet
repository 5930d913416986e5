// Reads a drawing that's typed as text, with one character for each pixel:
//
//     title: Flag
//     r = #c8102e
//
//     rrrr#
//     ....#
//
// A dot is clear, and # is black unless it's given another color.
import unicode
import ./colors { Rgb, black }
import ./drawing
import ./grid { Grid }
import ./image { Image }

pub data Error { line_number: Int, mistake: Mistake }

pub type Mistake =
  | bad_color
  | dot_has_color
  | color_given_twice(Char)
  | title_given_twice
  | no_color(Char)
  | wrong_width(found: Int, expected: Int)
  | after_the_end

pub fn Error.message(self) -> Text {
  reason = match @mistake {
    :bad_color => "a color is written like \"r = #c8102e\""
    :dot_has_color => "a dot is always blank, so it can't be given a color"
    :color_given_twice(symbol) => "'{symbol}' already has a color"
    :title_given_twice => "the drawing already has a title"
    :no_color(' ' | '\t') => "a row can't have spaces. Write a dot for a blank square"
    :no_color(symbol) => "'{symbol}' has no color. Give it one above the rows"
    :wrong_width(found, expected) =>
      "this row has {found.with_noun("square", "squares")}, but the first has {expected}"
    :after_the_end => "the drawing ended at the empty line above. A file holds one drawing"
  }

  "line {@line_number}: {reason}"
}

// What has been read of a file so far.
type Reader {
  title: Text? = none,
  palette: Map<Char, Rgb> = Map(),
  rows: List<List<Rgb?>> = [],
  has_ended: Bool = false,
}

fn Reader.read_line(edit self, line: Str) {
  if line.is_empty() {
    @has_ended = not @rows.is_empty()
  } else if @has_ended {
    fail Mistake.after_the_end
  } else if not @rows.is_empty() {
    @read_row(line)
  } else if line.strip_prefix("title:") is some(title) {
    if @title is not none { fail Mistake.title_given_twice }
    @title = unicode.trim(title)
  } else if line.cut('=') is (symbol, some(color)) {
    @read_color(symbol.trim(), color.trim())
  } else {
    @read_row(line)
  }
}

fn Reader.read_color(edit self, name: Str, color: Str) {
  [symbol] = name.char_list() else fail Mistake.bad_color
  if symbol == '.' { fail Mistake.dot_has_color }
  if @palette.has(symbol) { fail Mistake.color_given_twice(symbol) }
  @palette[symbol] = Rgb.parse(color) else fail Mistake.bad_color
}

fn Reader.read_row(edit self, line: Str) {
  row = line.char_list().map(symbol => @color_of(symbol))
  if @rows.first() is some(first) and first.size != row.size {
    fail Mistake.wrong_width(row.size, first.size)
  }

  @rows.push(row)
}

fn Reader.color_of(self, symbol: Char) -> Rgb? {
  if @palette.get(symbol) is some(color) { return color }
  match symbol {
    '.' => none
    '#' => black
    else => fail Mistake.no_color(symbol)
  }
}

pub fn parse(text: Str, default_title: Str) -> Image {
  var reader = Reader {}
  for index, line in text.lines() {
    reader.read_line(line.trim_end()) catch mistake {
      fail Error { line_number: index + 1, mistake }
    }
  }

  first_row = reader.rows.first() else fail drawing.Problem.nothing_drawn
  (width, height) = image.check_size(first_row.size, reader.rows.size)
  pixels = Grid.filled_by(width, height, square => reader.rows[square.row][square.column])
  Image { title: reader.title else default_title, pixels }
}
