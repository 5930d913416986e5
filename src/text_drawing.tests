import ./grid { Square }

const red = Rgb { red: 200, green: 16, blue: 46 }

fn color_rows(text: Str) -> List<List<Int>> {
  picture = parse(text, "").picture
  List.filled_by(picture.height, row => {
    List.filled_by(picture.width, column => Int(picture.at(Square { row, column })))
  })
}

test "a drawing keeps its title, its colors and its blank margins" {
  text = "title: Bendera \nr = #c8102e\n\n.....\n.rr#.\n...#.\n\n"
  expect parse(text, "flag").title == "Bendera"
  expect parse(text, "flag").inks == [red, black]
  expect color_rows(text) == [[0, 0, 0, 0, 0], [0, 1, 1, 2, 0], [0, 0, 0, 2, 0]]
}

test "rows alone are enough, from any editor" {
  expect parse("#", "dot").title == "dot"
  expect color_rows("\u{feff}#. \r\n.#\r\n") == [[1, 0], [0, 1]]
  expect color_rows("█ = #000000\n█.") == [[1, 0]]
  expect parse("#=#c8102e\n#", "").inks == [red]
}

test "symbols of one color are one ink, white is blank, and an unused color is left out" {
  text = "a = #c8102e\nb = #C8102E\nw = #ffffff\nu = #123456\nabw"
  expect parse(text, "").inks == [red]
  expect color_rows(text) == [[1, 1, 0]]
}

test "each mistake is reported with its line" {
  expect parse("r = red\nr", "") fails Error { line_number: 1, mistake: :bad_color }
  expect parse("rr = #c8102e", "") fails Error { line_number: 1, mistake: :bad_color }
  expect parse(". = #c8102e", "") fails Error { line_number: 1, mistake: :dot_has_color }
  expect parse("r = #c8102e\nr = #000000", "") fails Error {
    line_number: 2,
    mistake: :color_given_twice('r'),
  }

  expect parse("title: a\ntitle: b", "") fails Error { line_number: 2, mistake: :title_given_twice }
  expect parse("##\n#x", "") fails Error { line_number: 2, mistake: :no_color('x') }
  expect parse("##\n###", "") fails Error { line_number: 2, mistake: :wrong_width(3, 2) }
  expect parse("##\n\n\n##", "") fails Error { line_number: 4, mistake: :after_the_end }
}

test "spaces in front of a row are refused, since dropping them would change the picture" {
  expect parse("#\n #\n  #", "") fails Error { line_number: 2, mistake: :no_color(' ') }
}

test "a drawing has to have something in it, and be small" {
  expect parse(each("", "title: a", "..\n.."), "") fails drawing.Problem.nothing_drawn
  expect parse("{"#".repeat(100)}\n".repeat(100), "").picture.width == 100
  expect parse("#".repeat(101), "") fails drawing.Problem.too_large(101, 1)
  expect parse("#\n".repeat(101), "") fails drawing.Problem.too_large(1, 101)
}

fn rainbow(symbols: Str) -> Text {
  symbols.char_list().map(symbol => "{symbol} = #0000{Int(symbol).hex(2)}\n").join("") + symbols
}

test "a drawing can have 26 colors" {
  expect parse(rainbow("abcdefghijklmnopqrstuvwxyz"), "").inks.size == 26
  expect parse(rainbow("abcdefghijklmnopqrstuvwxyz0"), "") fails drawing.Problem.too_many_colors(27)
}

test "any text is either read or refused" (text: Text) {
  _ = parse(text, "") catch _ { return }
}
