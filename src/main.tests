// The command's table, its book and its command line. command.tests says where its other tests are.
import server/scenarios { CommandResult, read_file, run_command, write_file }
import ./command { with_tool }
import ./samples {
  diagonal, enlarged, exported_cat, hati, kopi, kucing, layang, on_sheet, pair, pinisi,
  square_drawing, untitled, with_margin,
}

test "each drawing is listed, from the easiest to the hardest" with scenarios {
  with_tool(() => {
    stdout = """
      No.  Title  Size  Colors  Starters  Effort  Grade
        1  Slash   2x2       1         1       4  easy
        2  plus    3x3       1         0       6  easy

      """
    expect run_command("art/plus.txt slash.txt -o book.html") == CommandResult { stdout }
    expect read_file("book.html") is some(html) and html.contains(">Puzzle 2<")
  })
}

test "a wrong command line exits with 2" with scenarios {
  with_tool(() => {
    expect run_command("").exit_code == 2
    expect run_command("slash.txt").exit_code == 2
    expect run_command("slash.txt -o book.html --language fr").exit_code == 2
    expect run_command("--help").stdout.contains("usage")
  })
}

test "the book can be in Indonesian, with a title and an author" with scenarios {
  with_tool(() => {
    expect run_command(
      "slash.txt -o buku.html --language id --title Nusantara --author Sari"
    ).exit_code == 0
    html = read_file("buku.html") else panic("no book")
    expect html.contains(`<html lang="id">`) and html.contains(">Teka-teki 1<")
    expect html.contains("<title>Nusantara</title>") and html.contains(">Sari<")
  })
}

test "a puzzle that's too fine for A4 is still in the book, with a warning" with scenarios {
  with_tool(() => {
    write_file("fits.txt", "#".repeat(58))
    write_file("long.txt", "#".repeat(59))
    result = run_command("long.txt fits.txt -o book.html")
    expect result.exit_code == 0
    expect result.stderr
      == "nonogram-book: puzzle 2 has squares under 3 mm on A4, so print it on larger paper\n"
  })
}

test "one dot on a large sheet comes before a small heart" with scenarios {
  with_tool(() => {
    write_file("hati.txt", hati)
    write_file("dot.txt", on_sheet("#", right: 49, below: 49))
    stdout = """
      No.  Title   Size  Colors  Starters  Effort  Grade
        1  dot    50x50       1         0       4  easy
        2  hati     5x5       1         0      21  easy

      """
    expect run_command("hati.txt dot.txt --out book.html") == CommandResult { stdout }
  })
}

test "an easy drawing is still easy in the middle of a larger sheet" with scenarios {
  with_tool(() => {
    write_file("kopi.txt", with_margin(untitled(kopi), 11))
    write_file("layang.txt", untitled(layang))
    stdout = """
      No.  Title    Size  Colors  Starters  Effort  Grade
        1  layang  12x12       3         3      76  easy
        2  kopi    32x32       1         0      88  easy

      """
    expect run_command("kopi.txt layang.txt --out book.html") == CommandResult { stdout }
  })
}

test "11 starters get a warning, and 10 don't" with scenarios {
  with_tool(() => {
    write_file("ten.txt", diagonal(11))
    write_file("eleven.txt", diagonal(12))
    stdout = """
      No.  Title    Size  Colors  Starters  Effort  Grade
        1  ten     11x11       1        10      22  easy
        2  eleven  12x12       1        11      24  easy

      """
    stderr =
      "nonogram-book: puzzle 2 needs 11 starter squares, so its drawing may need retouching\n"
    expect run_command("ten.txt eleven.txt --out book.html") == CommandResult { stdout, stderr }
  })
}

test "thin stripes are still in the book, with a warning about their starters" with scenarios {
  with_tool(() => {
    write_file("stripes.txt", square_drawing(24, (row, column) => if (row + column) % 4 == 0 {
      "#"
    } else {
      "."
    }))

    stdout = """
      No.  Title     Size  Colors  Starters  Effort  Grade
        1  stripes  24x24       1       108     348  medium

      """
    stderr =
      "nonogram-book: puzzle 1 needs 108 starter squares, so its drawing may need retouching\n"
    expect run_command("stripes.txt --out book.html") == CommandResult { stdout, stderr }
    expect read_file("book.html") is some(html) and html.contains(">Puzzle 1<")
  })
}

test "a file that's named twice is in the book twice, with a warning" with scenarios {
  with_tool(() => {
    write_file("art/hati.txt", hati)
    write_file("art/pair.txt", pair)
    stdout = """
      No.  Title  Size  Colors  Starters  Effort  Grade
        1  pair    2x2       2         0       4  easy
        2  hati    5x5       1         0      21  easy
        3  hati    5x5       1         0      21  easy

      """
    stderr = "nonogram-book: puzzle 3 is the same drawing as puzzle 2\n"
    expect run_command("art/hati.txt art/pair.txt art/hati.txt --out book.html")
      == CommandResult { stdout, stderr }
  })
}

test "a copy gets that warning too, whatever its title and its symbols" with scenarios {
  with_tool(() => {
    write_file("hati.txt", hati)
    write_file("copy.txt", "title: Cinta\nk = #000000\n\n{hati.replace("#", "k")}")
    stdout = """
      No.  Title  Size  Colors  Starters  Effort  Grade
        1  hati    5x5       1         0      21  easy
        2  Cinta   5x5       1         0      21  easy

      """
    stderr = "nonogram-book: puzzle 2 is the same drawing as puzzle 1\n"
    expect run_command("hati.txt copy.txt --out book.html") == CommandResult { stdout, stderr }
  })
}

test "a drawing of 35 a side needs no warning" with scenarios {
  with_tool(() => {
    slope = square_drawing(35, (row, column) => if column <= row { "#" } else { "r" })
    write_file("slope.txt", "r = #ff0000\n{slope}")
    stdout = """
      No.  Title   Size  Colors  Starters  Effort  Grade
        1  slope  35x35       2         0     138  medium

      """
    expect run_command("slope.txt --out book.html") == CommandResult { stdout }
  })
}

test "drawings whose first move needs notes get a first hint of their own kind" with scenarios {
  with_tool(() => {
    write_file("pair.txt", pair)
    write_file("stairs.txt", "a = #c8102e\nb = #1d4e9e\n\n..a\n.ab\nab.\n")
    stdout = """
      No.  Title   Size  Colors  Starters  Effort  Grade
        1  pair     2x2       2         0       4  easy
        2  stairs   3x3       2         0      26  easy

      """
    expect run_command("pair.txt stairs.txt --out book.html") == CommandResult { stdout }
    html = read_file("book.html") else panic("no book")
    expect html.contains(">Look at row 1 and column 2.<") and html.contains(">Which colors does it")
  })
}

test "--trim takes each drawing off its sheet, even one that's too wide" with scenarios {
  with_tool(() => {
    write_file("kopi.txt", with_margin(untitled(kopi), 11))
    write_file("far.txt", on_sheet(hati, left: 60, right: 60, below: 1))
    stdout = """
      No.  Title   Size  Colors  Starters  Effort  Grade
        1  far      5x5       1         0      21  easy
        2  kopi   10x10       1         0      42  easy

      """
    stderr = """
      nonogram-book: puzzle 1: trimmed to 5x5
      nonogram-book: puzzle 2: trimmed to 10x10

      """
    expect run_command("kopi.txt far.txt --out book.html --trim")
      == CommandResult { stdout, stderr }
  })
}

test "--scale auto finds each drawing's own scale" with scenarios {
  with_tool(() => {
    write_file("kucing.txt", enlarged(untitled(kucing), 8))
    write_file("hati.txt", hati)
    write_file("hati3.txt", enlarged(hati, 3))
    stdout = """
      No.  Title    Size  Colors  Starters  Effort  Grade
        1  hati      5x5       1         0      21  easy
        2  hati3     5x5       1         0      21  easy
        3  kucing  15x15       1         3     280  medium

      """
    stderr = """
      nonogram-book: puzzle 2: scale 3
      nonogram-book: puzzle 2 is the same drawing as puzzle 1
      nonogram-book: puzzle 3: scale 8

      """
    expect run_command("kucing.txt hati.txt hati3.txt --out book.html --scale auto")
      == CommandResult { stdout, stderr }
  })
}

test "a mixed block is named by its place in the file, before trimming" with scenarios {
  with_tool(() => {
    write_file(
      "hati.txt",
      """
        ..............
        ..............
        .....##..##...
        .....##..##...
        ...##########.
        ...#####.####.
        ...##########.
        ....#########.
        .....######...
        .....######...
        .......##.....
        .......##.....
        """,
    )
    stderr = """
      nonogram-book: hati.txt: the block at row 5, column 8 has more than one color
      nonogram-book: art/plus.txt: it comes to 3 by 3 pixels, and both sides have to be multiples of 2

      """
    expect run_command("hati.txt art/plus.txt --out book.html --scale 2 --trim")
      == CommandResult { exit_code: 1, stderr }
    expect read_file("book.html") == "the last book"
  })
}

test "an enlarged drawing gets a warning without --scale" with scenarios {
  with_tool(() => {
    write_file("hati.txt", enlarged(hati, 4))
    stdout = """
      No.  Title   Size  Colors  Starters  Effort  Grade
        1  hati   20x20       1         0     132  medium

      """
    stderr = "nonogram-book: puzzle 1 looks enlarged 4 times, so try --scale auto\n"
    expect run_command("hati.txt --out book.html") == CommandResult { stdout, stderr }
    expect run_command("hati.txt --out book.html --scale 1") == CommandResult { stdout }
  })
}

test "a bad scale is a wrong command line" with scenarios {
  with_tool(() => {
    for value in ["0", "-2", "1.5", "2x", "AUTO", ""] {
      result = run_command("slash.txt -o book.html --scale={value}")
      expect result.exit_code == 2 and result.stderr.contains("--scale")
    }
  })
}

test "--background auto keeps a flag's white half, on a clear sheet" with scenarios {
  with_tool(() => {
    write_file(
      "bendera.txt",
      "r = #c8102e\nw = #ffffff\n#rrrr\n#rrrr\n#wwww\n#wwww\n#....\n#....\n",
    )
    stdout = """
      No.  Title    Size  Colors  Starters  Effort  Grade
        1  bendera   5x6       3         0      19  easy

      """
    stderr = "nonogram-book: puzzle 1: background clear\n"
    expect run_command("bendera.txt --out book.html --background auto")
      == CommandResult { stdout, stderr }
    expect read_file("book.html") is some(html) and html.count(`fill="#cfcfcf"`) == 8
  })
}

test "a nearly white cat on clear has gray blanks in its solution, and no warning" with scenarios {
  with_tool(() => {
    write_file("putih.txt", "title: Kucing\nw = #fdfdf8\n{untitled(kucing).replace("#", "w")}")
    stdout = """
      No.  Title    Size  Colors  Starters  Effort  Grade
        1  Kucing  15x15       1         3     280  medium

      """
    expect run_command("putih.txt --out book.html --background auto") == CommandResult { stdout }
    html = read_file("book.html") else panic("no book")
    expect html.count(`fill="#fdfdf8"`) == 103 and html.count(`fill="#cdcdcd"`) == 122
  })
}

test "an ink that's 15 from the white background gets a warning, and 16 doesn't" with scenarios {
  with_tool(() => {
    write_file("es.txt", "w = #efffff\n{hati.replace("#", "w")}")
    write_file("awan.txt", "w = #f0f0f0\n..ww..\n.wwww.\nwwwwww\n.w..w.\nw..w..\n.w..w.\n")
    stdout = """
      No.  Title  Size  Colors  Starters  Effort  Grade
        1  es      5x5       1         0      21  easy
        2  awan    6x6       1         1      50  easy

      """
    stderr =
      "nonogram-book: puzzle 2 has the ink #f0f0f0, which is hard to see against its background\n"
    expect run_command("es.txt awan.txt --out book.html") == CommandResult { stdout, stderr }
  })
}

test "of the inks that are close to a cream background, the first is named, last" with scenarios {
  with_tool(() => {
    inks = "c = #f5ecd7\nk = #5b3420\nu = #E6ECD7\nv = #f5ecd8\n"
    write_file("kopi.txt", "{inks}cucvcc\ncucvcc\nkkkkkk\nkvvkck\nkkkkkk\nckkccc\n")
    stdout = """
      No.  Title  Size  Colors  Starters  Effort  Grade
        1  kopi    6x6       3         0      24  easy

      """
    stderr = """
      nonogram-book: puzzle 1: background #f5ecd7
      nonogram-book: puzzle 1 has the ink #e6ecd7, which is hard to see against its background

      """
    expect run_command("kopi.txt --out book.html --background f5ecd7")
      == CommandResult { stdout, stderr }
  })
}

test "a background is six hex digits, with or without #" with scenarios {
  with_tool(() => {
    for value in ["f5ecd7", "#F5ECD7"] {
      expect run_command("slash.txt -o book.html --background={value}").exit_code == 0
      expect read_file("book.html") is some(html) and html.count(`fill="#f5ecd7"`) == 2
    }

    for value in ["fff", "##f5ecd7", "f5ecd7ff", "f5ecdg", "+5ecd7", "#auto", "clear", ""] {
      result = run_command("slash.txt -o book.html --background={value}")
      expect result.exit_code == 2 and result.stderr.contains("--background")
    }
  })
}

test "a white heart on navy is the black heart in other colors" with scenarios {
  with_tool(() => {
    write_file("black.txt", hati)
    write_file("white.txt", "w = #ffffff\nn = #1d4e9e\nnwnwn\nwwwww\nwwwww\nnwwwn\nnnwnn\n")
    stdout = """
      No.  Title  Size  Colors  Starters  Effort  Grade
        1  black   5x5       1         0      21  easy
        2  white   5x5       1         0      21  easy

      """
    stderr = """
      nonogram-book: puzzle 2: background #1d4e9e
      nonogram-book: puzzle 2 is puzzle 1 in other colors

      """
    expect run_command("black.txt white.txt --out book.html --background 1D4E9E")
      == CommandResult { stdout, stderr }
  })
}

test "--merge goes by how many pixels each color has" with scenarios {
  with_tool(() => {
    grays = "a = #101010\nb = #181818\nc = #202020\n"
    write_file("ends.txt", "{grays}n = #f7f7f7\naaab\naacc\n.ccn\n")
    write_file("middle.txt", "{grays}n = #f6f7f7\nabbb\nbbcc\n.ccn\n")
    reds = List.filled_by(30, at => {
      symbol = "abcdefghijklmnopqrstuvwxyzABCD"[at..at + 1]
      "{symbol} = #{(200 + at % 6).hex(2)}{(at / 6).hex(2)}00\n"
    })

    write_file("shades.txt", "{reds.join("")}abcdef.\nghijkl.\nmnopqr.\n.stuvwx\n.yzABCD\n")
    stdout = """
      No.  Title   Size  Colors  Starters  Effort  Grade
        1  middle   4x3       2         0       9  easy
        2  ends     4x3       2         0      11  easy
        3  shades   7x5       1         1      17  easy

      """
    stderr = """
      nonogram-book: puzzle 1: merged 2 colors
      nonogram-book: puzzle 1 has the ink #f6f7f7, which is hard to see against its background
      nonogram-book: puzzle 2: merged 2 colors
      nonogram-book: puzzle 3: merged 29 colors

      """
    expect run_command("ends.txt middle.txt shades.txt --out book.html --merge 8")
      == CommandResult { stdout, stderr }
  })
}

test "a merge distance is from 0 to 255" with scenarios {
  with_tool(() => {
    write_file("blacks.txt", "k = #010101\n#k.\n")
    expect run_command("blacks.txt -o book.html --merge 0").stderr == ""
    expect run_command("blacks.txt -o book.html --merge 255 --background auto").stderr
      == "nonogram-book: puzzle 1: merged 1 color\n"
    for value in ["256", "-1", "auto", "1.5", ""] {
      result = run_command("blacks.txt -o book.html --merge={value}")
      expect result.exit_code == 2 and result.stderr.contains("--merge")
    }
  })
}

test "the four options make a white and black cat on cream of an exported one" with scenarios {
  with_tool(() => {
    write_file("kucing.txt", exported_cat)
    stdout = """
      No.  Title    Size  Colors  Starters  Effort  Grade
        1  kucing  14x15       2         3     265  medium

      """
    stderr =
      "nonogram-book: puzzle 1: background #f5ecd7, merged 2 colors, trimmed to 28x30, scale 2\n"
    expect run_command("kucing.txt --out book.html --background auto --merge 2 --scale auto --trim")
      == CommandResult { stdout, stderr }
    expect read_file("kucing.txt") == exported_cat

    // Only the last page, which has the solution, has any cream.
    html = read_file("book.html") else panic("no book")
    solution = html.split_text("<svg").last() else panic("no pages")
    counts = ["f5ecd7", "ffffff", "000000"].map(color => solution.count("fill=\"#{color}\"/>"))
    expect counts == [104, 91, 15] and html.count("#f5ecd7") == counts[0]
  })
}

test "the cat is harder with three blank starters of the artist's choice" with scenarios {
  with_tool(() => {
    write_file("kucing.txt", kucing)
    stdout = """
      No.  Title    Size  Colors  Starters  Effort  Grade
        1  Kucing  15x15       1         3     456  hard

      """
    starters = "--starter kucing.txt:5,15 --starter kucing.txt:13,14 --starter kucing.txt:14,13"
    expect run_command("kucing.txt --out book.html {starters}") == CommandResult { stdout }

    // The puzzle's page comes after the cover and the instructions. read_back.py checks the places.
    html = read_file("book.html") else panic("no book")
    expect html.split_text("<svg").get(3) is some(puzzle) and puzzle.count(">×<") == 3
  })
}

test "each drawing gets its own starters, and the book's order goes by them" with scenarios {
  with_tool(() => {
    write_file("pinisi.txt", pinisi)
    write_file("layang.txt", layang)
    write_file("hati.txt", "title: Hati\n\n{hati}")
    write_file("kopi.txt", kopi)
    stdout = """
      No.  Title           Size  Colors  Starters  Effort  Grade
        1  Hati             5x5       1         0      21  easy
        2  Kopi tubruk    10x10       1         0      42  easy
        3  Layang-layang  12x12       3         3     122  medium
        4  Pinisi         20x16       4         1     297  medium

      """
    starters = "--starter layang.txt:9,8 --starter pinisi.txt:9,16"
      + " --starter layang.txt:10,7 --starter layang.txt:11,4"
    expect run_command("pinisi.txt layang.txt hati.txt kopi.txt --out book.html {starters}")
      == CommandResult { stdout }
  })
}

// The kite at twice its size, on a sheet.
fn exported_kite() -> Text {
  (heading, some(rows)) = layang.cut_text("\n\n") else panic("the kite has no heading")
  "{heading}\n\n{on_sheet(enlarged(rows, 2), left: 3, right: 1, above: 3, below: 1)}"
}

test "a starter's row and column count on the cleaned drawing" with scenarios {
  with_tool(() => {
    write_file("layang.txt", exported_kite())
    stdout = """
      No.  Title           Size  Colors  Starters  Effort  Grade
        1  Layang-layang  12x12       3         3      63  easy

      """
    stderr = "nonogram-book: puzzle 1: trimmed to 24x24, scale 2\n"
    starters = "--starter layang.txt:9,8 --starter layang.txt:11,6 --starter layang.txt:12,5"
    expect run_command("layang.txt --out book.html --scale auto --trim {starters}")
      == CommandResult { stdout, stderr }
  })
}

test "the program adds a starter where the artist's isn't enough" with scenarios {
  with_tool(() => {
    write_file("manik.txt", "r = #c8102e\n#..r.\n..r..\n#...r\n.#rr.\n.rr..\n")
    stdout = """
      No.  Title  Size  Colors  Starters  Effort  Grade
        1  manik   5x5       2         2      29  easy

      """
    expect run_command("manik.txt --out book.html --starter manik.txt:4,1")
      == CommandResult { stdout }
  })
}

test "a name may have a colon, and a file or a starter may be given twice" with scenarios {
  with_tool(() => {
    write_file("art/kapal:2.txt", pinisi)
    stdout = """
      No.  Title    Size  Colors  Starters  Effort  Grade
        1  Pinisi  20x16       4         1     327  medium
        2  Pinisi  20x16       4         1     327  medium

      """
    stderr = "nonogram-book: puzzle 2 is the same drawing as puzzle 1\n"
    starters = "--starter art/kapal:2.txt:4,20 --starter art/kapal:2.txt:4,20"
    expect run_command("art/kapal:2.txt art/kapal:2.txt --out book.html {starters}")
      == CommandResult { stdout, stderr }
  })
}

test "the first starter beyond the edge is reported, with other unusable drawings" with scenarios {
  with_tool(() => {
    write_file("layang.txt", exported_kite())
    write_file("hati.txt", hati)
    options = "--out book.html --trim --scale auto"
      + " --starter layang.txt:9,8 --starter layang.txt:12,13 --starter layang.txt:13,1"
    stderr = "nonogram-book: layang.txt: row 12, column 13 is outside the puzzle\n"
    expect run_command("layang.txt hati.txt {options}") == CommandResult { exit_code: 1, stderr }

    others = """
      nonogram-book: empty.txt: nothing is drawn
      nonogram-book: hati.txt: row 6, column 5 is outside the puzzle

      """
    more = "--starter hati.txt:5,5 --starter hati.txt:6,5 --starter empty.txt:9,9"
    expect run_command("layang.txt empty.txt hati.txt {options} {more}")
      == CommandResult { exit_code: 1, stderr: stderr + others }
    expect read_file("book.html") == "the last book"
  })
}

test "a row that's too large for 64 bits is only beyond the edge" with scenarios {
  with_tool(() => {
    for row in ["9223372036854775808", "18446744073709551617"] {
      stderr = "nonogram-book: slash.txt: row {row}, column 1 is outside the puzzle\n"
      expect run_command("slash.txt -o book.html --starter slash.txt:{row},1")
        == CommandResult { exit_code: 1, stderr }
    }
  })
}

test "a bad starter is a wrong command line, even if a drawing is unusable" with scenarios {
  with_tool(() => {
    write_file("pinisi.txt", pinisi)
    write_file("kucing.txt", kucing)
    places = ["0,16", "1,0", "-1,1", "+1,1", "1", "1,", ",1", "1,1,1", "1.5,1", "1:1", "a,b", ""]
    strays = ["kucing.txt:5,15", "./pinisi.txt:1,1", "pinisi:1,1", ":1,1", "1,1", "pinisi.txt", ""]
    for value in places.map(place => "pinisi.txt:{place}") + strays.map(stray => "{stray}") {
      for drawings in ["pinisi.txt", "pinisi.txt empty.txt"] {
        result = run_command("{drawings} --out book.html --starter={value}")
        expect result.exit_code == 2 and result.stdout == "" and result.stderr.contains("--starter")
      }
    }

    expect read_file("book.html") == "the last book"
    expect run_command("--help").stdout.contains("--starter FILE:ROW,COLUMN")
  })
}

test "a starter that the puzzle can do without is left out, with one warning" with scenarios {
  with_tool(() => {
    plain = run_command("art/plus.txt -o plain.html")
    stderr = "nonogram-book: puzzle 1 can be solved without your starter at row 1, column 2,"
      + " so it's left out\n"
    starters = "--starter art/plus.txt:1,2 --starter art/plus.txt:01,2"
    expect run_command("art/plus.txt -o book.html {starters}")
      == CommandResult { stdout: plain.stdout, stderr }
    expect read_file("book.html") == read_file("plain.html")
  })
}

test "asking for every square still gives a puzzle, and a first hint" with scenarios {
  with_tool(() => {
    starters = ["2,2", "1,1", "2,1", "1,2"].map(place => "--starter slash.txt:{place}").join(" ")
    stdout = """
      No.  Title  Size  Colors  Starters  Effort  Grade
        1  Slash   2x2       1         1       4  easy

      """
    stderr = """
      nonogram-book: puzzle 1 can be solved without your starter at row 1, column 1, so it's left out
      nonogram-book: puzzle 1 can be solved without your starter at row 2, column 1, so it's left out
      nonogram-book: puzzle 1 can be solved without your starter at row 1, column 2, so it's left out

      """
    expect run_command("slash.txt -o book.html {starters}") == CommandResult { stdout, stderr }
    expect read_file("book.html") is some(html) and html.contains(">Look at ")
  })
}

test "of starters that can't all be printed, the earlier ones are" with scenarios {
  (rows, places, listed, left_out) = each<(Str, Str, Str, Str)>(
    (".#.#. #.... .#.## ..#.. ...#.", "1,1 4,5", "3      27", "row 4, column 5"),
    ("...#. ..#.. .#... #...# ##.##", "3,4 3,2", "2      20", "row 3, column 2"),
    ("..#.. ##..# ....# ##... .###.", "2,1 1,3 1,5", "2      26", "row 1, column 3"),
    (".#.#. ##### ##### .###. ..#..", "2,3", "0      21", "row 2, column 3"),
  )

  with_tool(() => {
    write_file("art.txt", rows.replace(" ", "\n"))
    stdout = """
      No.  Title  Size  Colors  Starters  Effort  Grade
        1  art     5x5       1         {listed}  easy

      """
    stderr =
      "nonogram-book: puzzle 1 can be solved without your starter at {left_out}, so it's left out\n"
    starters = places.words().map(place => "--starter art.txt:{place}").join(" ")
    expect run_command("art.txt -o book.html {starters}") == CommandResult { stdout, stderr }
  })
}
