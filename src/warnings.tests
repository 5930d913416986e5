import random
import server/scenarios { CommandResult, read_file, run_command, write_file }
import ./book { Source }
import ./cleanup { Cleaned, Report, Settings }
import ./colors { Rgb, gray, white }
import ./command { with_tool }
import ./samples {
  diagonal, enlarged, from_text, hati, kucing, on_sheet, pair, row_of, sketch, sketch_image,
  solution_colors, square_drawing, unchanged, untitled,
}

fn warnings_for(sketches: [Str]) -> List<Text> {
  about(book.entries_for(unchanged(sketches.map(rows => sketch(rows)))))
}

test "each later copy names the first in the book, whatever comes between them" {
  expect warnings_for(["ab", "ba", "ab", "#", "ba", "ab"]) == [
    "puzzle 3 is puzzle 2 in other colors",
    "puzzle 4 is the same drawing as puzzle 2",
    "puzzle 5 is the same drawing as puzzle 3",
    "puzzle 6 is the same drawing as puzzle 2",
  ]
}

test "drawings aren't the same if a square, the shape or a margin differs" {
  expect warnings_for(["aa/a.", each("aa/b.", "aa/.a", "aaa.", "aa./a..", "aa/a./..")]) == []
}

test "a recolored drawing names the first of its kind, unless it's a copy" {
  expect warnings_for(["aa/a.", "bb/b.", "##/#.", "bb/b."]) == [
    "puzzle 2 is puzzle 1 in other colors",
    "puzzle 3 is puzzle 1 in other colors",
    "puzzle 4 is the same drawing as puzzle 2",
  ]
}

test "recoloring is ink for ink, so it doesn't join two inks or swap one with blank" {
  expect warnings_for(["abc.", each("aba.", "ab.c", "bbb.")]) == []
}

test "neither warning about repeats looks at the background, and white isn't blank" {
  on_blue = Settings { background: :given(sketch("b").inks[0]) }
  others = ["ab#", "aw#", "cb#"].map(rows => {
    Source { cleaned: cleanup.clean(sketch_image(rows), on_blue) }
  })

  expect about(book.entries_for(unchanged([sketch("a.#")]) + others)) == [
    "puzzle 2: background #1d4e9e",
    "puzzle 2 is the same drawing as puzzle 1",
    "puzzle 3: background #1d4e9e",
    "puzzle 3 is puzzle 1 in other colors",
    "puzzle 4: background #1d4e9e",
  ]
}

test "the changes come first, and the warnings about scale and colors last" {
  drawings = ["a", "b"].map(ink => {
    rows = List.filled_by(24, row => ink.repeat(60 - row / 2 * 2).pad_end(61, '.'))
    Source { cleaned: cleanup.clean(sketch_image(rows.join("/")), Settings { trim: true }) }
  })

  expect about(book.entries_for(drawings))[3..] == [
    "puzzle 2: trimmed to 60x24",
    "puzzle 2 has squares under 3 mm on A4, so print it on larger paper",
    "puzzle 2 looks enlarged 2 times, so try --scale auto",
    "puzzle 2 is puzzle 1 in other colors",
  ]
}

test "a puzzle can be cramped, be a copy and need many starters" {
  wide = on_sheet(diagonal(12), right: 47)
  expect warnings_for([wide, wide])[2..] == [
    "puzzle 2 has squares under 3 mm on A4, so print it on larger paper",
    "puzzle 2 is the same drawing as puzzle 1",
    "puzzle 2 needs 11 starter squares, so its drawing may need retouching",
  ]
}

test "only printed starters count toward many, and those left out are named after that" {
  side = each(11, 12)
  source = Source {
    ..unchanged([sketch(diagonal(side))])[0],
    asked: List.filled_by(side, at => Square { row: at, column: at }),
  }

  many = "puzzle 1 needs 11 starter squares, so its drawing may need retouching"
  left_out =
    "puzzle 1 can be solved without your starter at row {side}, column {side}, so it's left out"
  expect about(book.entries_for([source])) == if side == 11 { [left_out] } else { [many, left_out] }
}

test "an ink that's hard to see is named after all of its puzzle's other warnings" {
  pale = from_text("p = #fafafa\npp\np.")
  expect about(book.entries_for(unchanged([sketch("aa/a."), pale, sketch("aa/a."), pale]))) == [
    "puzzle 2 is puzzle 1 in other colors",
    "puzzle 2 has the ink #fafafa, which is hard to see against its background",
    "puzzle 3 is the same drawing as puzzle 1",
    "puzzle 4 is the same drawing as puzzle 2",
    "puzzle 4 has the ink #fafafa, which is hard to see against its background",
  ]
}

// Makes a row of these inks and then a blank. Returns the color that its solution gives that blank,
// and its warnings.
fn blank_and_warnings(inks: [Rgb], background: Rgb?) -> (Rgb, List<Text>) {
  squares = List.filled_by<Rgb?>(inks.size + 1, at => inks.get(at))
  painted = solution_colors(squares, background)
  expect painted[..inks.size] == inks

  source = Source { cleaned: Cleaned { drawing: row_of(squares), report: Report { background } } }
  (painted.get(inks.size) else white, about(book.entries_for([source])))
}

fn look_alike(a: Rgb, b: Rgb) -> Bool {
  [(a.red, b.red), (a.green, b.green), (a.blue, b.blue)].all(((x, y)) => (Int(x) - y).abs() <= 15)
}

fn hard_to_see(ink: Rgb) -> Text {
  "puzzle 1 has the ink #{ink.hex()}, which is hard to see against its background"
}

test "every ink stands out from its solution's blanks, or the first that doesn't is named" {
  background = each<Rgb?>(none, white, gray(20), Rgb { red: 235, green: 226, blue: 205 })
  var rng = random.new(each(0..100))
  near = background else white
  inks = List.filled_by(1 + rng.below(4), _ => {
    levels = [near.red, near.green, near.blue].map(level => u8(level - rng.below(20)))
    Rgb { red: levels[0], green: levels[1], blue: levels[2] }
  })

  (blank, warnings) = blank_and_warnings(inks, background)
  expect warnings == inks.filter(ink => look_alike(ink, blank)).first_items(1).map(hard_to_see)

  // On clear, a few inks can't use up the grays.
  if background is none { expect warnings.is_empty() }
}

test "clear is still gray if every gray is close to an ink, and then there's a warning" {
  inks = List.filled_by(6, at => gray(u8(240 - 30 * at)))
  expect blank_and_warnings(inks, none) == (gray(225), [hard_to_see(gray(240))])
}

// The rest run the whole command.

test "a puzzle that's too fine for A4 is still in the book, with a warning" with scenarios {
  with_tool(() => {
    write_file("fits.txt", "#".repeat(58))
    write_file("long.txt", "#".repeat(59))
    stdout = """
      No.  Title  Size  Colors  Starters  Effort  Grade
        1  fits   58x1       1         0      59  easy
        2  long   59x1       1         0      60  easy

      """
    stderr = "nonogram-book: puzzle 2 has squares under 3 mm on A4, so print it on larger paper\n"
    expect run_command("long.txt fits.txt --out book.html") == CommandResult { stdout, stderr }
  })
}

test "a drawing of 35 a side needs no warning" with scenarios {
  with_tool(() => {
    slope = square_drawing(35, (row, column) => if column <= row { "#" } else { "r" })
    write_file("slope.txt", "r = #ff0000\n{slope}")
    stdout = """
      No.  Title   Size  Colors  Starters  Effort  Grade
        1  slope  35x35       2         0     138  medium

      """
    expect run_command("slope.txt --out book.html") == CommandResult { stdout }
  })
}

test "a file that's named twice is in the book twice, with a warning" with scenarios {
  with_tool(() => {
    write_file("art/hati.txt", hati)
    write_file("art/pair.txt", pair)
    stdout = """
      No.  Title  Size  Colors  Starters  Effort  Grade
        1  pair    2x2       2         0       4  easy
        2  hati    5x5       1         0      21  easy
        3  hati    5x5       1         0      21  easy

      """
    stderr = "nonogram-book: puzzle 3 is the same drawing as puzzle 2\n"
    expect run_command("art/hati.txt art/pair.txt art/hati.txt --out book.html")
      == CommandResult { stdout, stderr }
  })
}

test "a copy gets that warning too, whatever its title and its symbols" with scenarios {
  with_tool(() => {
    write_file("hati.txt", hati)
    write_file("copy.txt", "title: Cinta\nk = #000000\n\n{hati.replace("#", "k")}")
    stdout = """
      No.  Title  Size  Colors  Starters  Effort  Grade
        1  hati    5x5       1         0      21  easy
        2  Cinta   5x5       1         0      21  easy

      """
    stderr = "nonogram-book: puzzle 2 is the same drawing as puzzle 1\n"
    expect run_command("hati.txt copy.txt --out book.html") == CommandResult { stdout, stderr }
  })
}

test "11 starters get a warning, and 10 don't" with scenarios {
  with_tool(() => {
    write_file("ten.txt", diagonal(11))
    write_file("eleven.txt", diagonal(12))
    stdout = """
      No.  Title    Size  Colors  Starters  Effort  Grade
        1  ten     11x11       1        10      22  easy
        2  eleven  12x12       1        11      24  easy

      """
    stderr =
      "nonogram-book: puzzle 2 needs 11 starter squares, so its drawing may need retouching\n"
    expect run_command("ten.txt eleven.txt --out book.html") == CommandResult { stdout, stderr }
  })
}

test "thin stripes are still in the book, with a warning about their starters" with scenarios {
  with_tool(() => {
    write_file("stripes.txt", square_drawing(24, (row, column) => if (row + column) % 4 == 0 {
      "#"
    } else {
      "."
    }))

    stdout = """
      No.  Title     Size  Colors  Starters  Effort  Grade
        1  stripes  24x24       1       108     348  medium

      """
    stderr =
      "nonogram-book: puzzle 1 needs 108 starter squares, so its drawing may need retouching\n"
    expect run_command("stripes.txt --out book.html") == CommandResult { stdout, stderr }
    expect read_file("book.html") is some(html) and html.contains(">Puzzle 1<")
  })
}

test "a starter that the puzzle can do without is left out, with one warning" with scenarios {
  with_tool(() => {
    plain = run_command("art/plus.txt -o plain.html")
    stderr = "nonogram-book: puzzle 1 can be solved without your starter at row 1, column 2,"
      + " so it's left out\n"
    starters = "--starter art/plus.txt:1,2 --starter art/plus.txt:01,2"
    expect run_command("art/plus.txt -o book.html {starters}")
      == CommandResult { stdout: plain.stdout, stderr }
    expect read_file("book.html") == read_file("plain.html")
  })
}

test "an enlarged drawing gets a warning without --scale" with scenarios {
  with_tool(() => {
    write_file("hati.txt", enlarged(hati, 4))
    stdout = """
      No.  Title   Size  Colors  Starters  Effort  Grade
        1  hati   20x20       1         0     132  medium

      """
    stderr = "nonogram-book: puzzle 1 looks enlarged 4 times, so try --scale auto\n"
    expect run_command("hati.txt --out book.html") == CommandResult { stdout, stderr }
    expect run_command("hati.txt --out book.html --scale 1") == CommandResult { stdout }
  })
}

test "a white heart on navy is the black heart in other colors" with scenarios {
  with_tool(() => {
    write_file("black.txt", hati)
    write_file("white.txt", "w = #ffffff\nn = #1d4e9e\nnwnwn\nwwwww\nwwwww\nnwwwn\nnnwnn\n")
    stdout = """
      No.  Title  Size  Colors  Starters  Effort  Grade
        1  black   5x5       1         0      21  easy
        2  white   5x5       1         0      21  easy

      """
    stderr = """
      nonogram-book: puzzle 2: background #1d4e9e
      nonogram-book: puzzle 2 is puzzle 1 in other colors

      """
    expect run_command("black.txt white.txt --out book.html --background 1D4E9E")
      == CommandResult { stdout, stderr }
  })
}

test "a nearly white cat on clear has gray blanks in its solution, and no warning" with scenarios {
  with_tool(() => {
    write_file("putih.txt", "title: Kucing\nw = #fdfdf8\n{untitled(kucing).replace("#", "w")}")
    stdout = """
      No.  Title    Size  Colors  Starters  Effort  Grade
        1  Kucing  15x15       1         3     280  medium

      """
    expect run_command("putih.txt --out book.html --background auto") == CommandResult { stdout }
    html = read_file("book.html") else panic("no book")
    expect html.count(`fill="#fdfdf8"`) == 103 and html.count(`fill="#cdcdcd"`) == 122
  })
}

test "an ink that's 15 from the white background gets a warning, and 16 doesn't" with scenarios {
  with_tool(() => {
    write_file("es.txt", "w = #efffff\n{hati.replace("#", "w")}")
    write_file("awan.txt", "w = #f0f0f0\n..ww..\n.wwww.\nwwwwww\n.w..w.\nw..w..\n.w..w.\n")
    stdout = """
      No.  Title  Size  Colors  Starters  Effort  Grade
        1  es      5x5       1         0      21  easy
        2  awan    6x6       1         1      50  easy

      """
    stderr =
      "nonogram-book: puzzle 2 has the ink #f0f0f0, which is hard to see against its background\n"
    expect run_command("es.txt awan.txt --out book.html") == CommandResult { stdout, stderr }
  })
}

test "of the inks that are close to a cream background, the first is named, last" with scenarios {
  with_tool(() => {
    inks = "c = #f5ecd7\nk = #5b3420\nu = #E6ECD7\nv = #f5ecd8\n"
    write_file("kopi.txt", "{inks}cucvcc\ncucvcc\nkkkkkk\nkvvkck\nkkkkkk\nckkccc\n")
    stdout = """
      No.  Title  Size  Colors  Starters  Effort  Grade
        1  kopi    6x6       3         0      24  easy

      """
    stderr = """
      nonogram-book: puzzle 1: background #f5ecd7
      nonogram-book: puzzle 1 has the ink #e6ecd7, which is hard to see against its background

      """
    expect run_command("kopi.txt --out book.html --background f5ecd7")
      == CommandResult { stdout, stderr }
  })
}
