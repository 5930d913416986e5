import ./drawing { Drawing }
import ./grid { Square }
import ./samples

const red = Rgb { red: 200, green: 16, blue: 46 }

fn read_drawing(text: Str, title: Str) -> Drawing { samples.as_drawn(parse(text, title)) }

fn color_rows(text: Str) -> List<List<Int>> {
  picture = read_drawing(text, "").picture
  List.filled_by(picture.height, row => {
    List.filled_by(picture.width, column => Int(picture.at(Square { row, column })))
  })
}

test "a drawing keeps its title, its colors and its blank margins" {
  text = "title: Bendera \nr = #c8102e\n\n.....\n.rr#.\n...#.\n\n"
  expect read_drawing(text, "flag").title == "Bendera"
  expect read_drawing(text, "flag").inks == [red, black]
  expect color_rows(text) == [[0, 0, 0, 0, 0], [0, 1, 1, 2, 0], [0, 0, 0, 2, 0]]
}

test "rows alone are enough, from any editor" {
  expect read_drawing("#", "dot").title == "dot"
  expect color_rows("\u{feff}#. \r\n.#\r\n") == [[1, 0], [0, 1]]
  expect color_rows("█ = #000000\n█.") == [[1, 0]]
  expect read_drawing("#=#c8102e\n#", "").inks == [red]
}

test "symbols of one color are one ink, white is blank, and an unused color is left out" {
  text = "a = #c8102e\nb = #C8102E\nw = #ffffff\nu = #123456\nabw"
  expect read_drawing(text, "").inks == [red]
  expect color_rows(text) == [[1, 1, 0]]
}

test "each mistake is reported with its line" {
  expect read_drawing("r = red\nr", "") fails Error { line_number: 1, mistake: :bad_color }
  expect read_drawing("rr = #c8102e", "") fails Error { line_number: 1, mistake: :bad_color }
  expect read_drawing(". = #c8102e", "") fails Error { line_number: 1, mistake: :dot_has_color }
  expect read_drawing("r = #c8102e\nr = #000000", "") fails Error {
    line_number: 2,
    mistake: :color_given_twice('r'),
  }

  expect read_drawing("title: a\ntitle: b", "") fails Error {
    line_number: 2,
    mistake: :title_given_twice,
  }

  expect read_drawing("##\n#x", "") fails Error { line_number: 2, mistake: :no_color('x') }
  expect read_drawing("##\n###", "") fails Error { line_number: 2, mistake: :wrong_width(3, 2) }
  expect read_drawing("##\n\n\n##", "") fails Error { line_number: 4, mistake: :after_the_end }
}

test "spaces in front of a row are refused, since dropping them would change the picture" {
  expect read_drawing("#\n #\n  #", "") fails Error { line_number: 2, mistake: :no_color(' ') }
}

test "a drawing has to have something in it, and be small" {
  expect read_drawing(each("", "title: a", "..\n.."), "") fails drawing.Problem.nothing_drawn
  expect read_drawing("{"#".repeat(100)}\n".repeat(100), "").picture.width == 100
  expect read_drawing("#".repeat(101), "") fails drawing.Problem.too_large(101, 1)
  expect read_drawing("#\n".repeat(101), "") fails drawing.Problem.too_large(1, 101)
}

test "a dot is clear, and white is a color" {
  expect parse("w = #ffffff\n.w#", "").pixels.along(:row(0)) == [none, colors.white, black]
}

test "a file can have 4,096 pixels a side" {
  expect parse("#".repeat(4096), "").pixels.width == 4096
  expect parse("#\n".repeat(4096), "").pixels.height == 4096
  expect parse("#".repeat(4097), "") fails drawing.Problem.too_many_pixels(4097, 1)
  expect parse("#\n".repeat(4097), "") fails drawing.Problem.too_many_pixels(1, 4097)
}

fn rainbow(symbols: Str) -> Text {
  symbols.char_list().map(symbol => "{symbol} = #0000{Int(symbol).hex(2)}\n").join("") + symbols
}

test "a drawing can have 26 colors" {
  expect read_drawing(rainbow("abcdefghijklmnopqrstuvwxyz"), "").inks.size == 26
  expect read_drawing(
    rainbow("abcdefghijklmnopqrstuvwxyz0"),
    "",
  ) fails drawing.Problem.too_many_colors(27)
}

test "any text is either read or refused" (text: Text) {
  _ = read_drawing(text, "") catch _ { return }
}
