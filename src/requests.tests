// Runs the command with --starter. puzzle.tests checks the choice of starters against a model.
import server/scenarios { CommandResult, read_file, run_command, write_file }
import ./command { with_tool }
import ./samples { enlarged, hati, kopi, kucing, layang, on_sheet, pinisi, titled_hati }

// The kite at twice its size, on a sheet.
fn exported_kite() -> Text {
  (heading, some(rows)) = layang.cut_text("\n\n") else panic("the kite has no heading")
  "{heading}\n\n{on_sheet(enlarged(rows, 2), left: 3, right: 1, above: 3, below: 1)}"
}

test "the cat is harder with three blank starters of the artist's choice" with scenarios {
  with_tool(() => {
    write_file("kucing.txt", kucing)
    stdout = """
      No.  Title    Size  Colors  Starters  Effort  Grade
        1  Kucing  15x15       1         3     456  hard

      """
    starters = "--starter kucing.txt:5,15 --starter kucing.txt:13,14 --starter kucing.txt:14,13"
    expect run_command("kucing.txt --out book.html {starters}") == CommandResult { stdout }

    // The puzzle's page comes after the cover and the instructions. read_back.py checks the places.
    html = read_file("book.html") else panic("no book")
    expect html.split_text("<svg").get(3) is some(puzzle) and puzzle.count(">×<") == 3
  })
}

test "each drawing gets its own starters, and the book's order goes by them" with scenarios {
  with_tool(() => {
    write_file("pinisi.txt", pinisi)
    write_file("layang.txt", layang)
    write_file("hati.txt", titled_hati)
    write_file("kopi.txt", kopi)
    stdout = """
      No.  Title           Size  Colors  Starters  Effort  Grade
        1  Hati             5x5       1         0      21  easy
        2  Kopi tubruk    10x10       1         0      42  easy
        3  Layang-layang  12x12       3         3     122  medium
        4  Pinisi         20x16       4         1     297  medium

      """
    starters = "--starter layang.txt:9,8 --starter pinisi.txt:9,16"
      + " --starter layang.txt:10,7 --starter layang.txt:11,4"
    expect run_command("pinisi.txt layang.txt hati.txt kopi.txt --out book.html {starters}")
      == CommandResult { stdout }
  })
}

test "a starter's row and column count on the cleaned drawing" with scenarios {
  with_tool(() => {
    write_file("layang.txt", exported_kite())
    stdout = """
      No.  Title           Size  Colors  Starters  Effort  Grade
        1  Layang-layang  12x12       3         3      63  easy

      """
    stderr = "nonogram-book: puzzle 1: trimmed to 24x24, scale 2\n"
    starters = "--starter layang.txt:9,8 --starter layang.txt:11,6 --starter layang.txt:12,5"
    expect run_command("layang.txt --out book.html --scale auto --trim {starters}")
      == CommandResult { stdout, stderr }
  })
}

test "the program adds a starter where the artist's isn't enough" with scenarios {
  with_tool(() => {
    write_file("manik.txt", "r = #c8102e\n#..r.\n..r..\n#...r\n.#rr.\n.rr..\n")
    stdout = """
      No.  Title  Size  Colors  Starters  Effort  Grade
        1  manik   5x5       2         2      29  easy

      """
    expect run_command("manik.txt --out book.html --starter manik.txt:4,1")
      == CommandResult { stdout }
  })
}

test "a name may have a colon, and a file or a starter may be given twice" with scenarios {
  with_tool(() => {
    write_file("art/kapal:2.txt", pinisi)
    stdout = """
      No.  Title    Size  Colors  Starters  Effort  Grade
        1  Pinisi  20x16       4         1     327  medium
        2  Pinisi  20x16       4         1     327  medium

      """
    stderr = "nonogram-book: puzzle 2 is the same drawing as puzzle 1\n"
    starters = "--starter art/kapal:2.txt:4,20 --starter art/kapal:2.txt:4,20"
    expect run_command("art/kapal:2.txt art/kapal:2.txt --out book.html {starters}")
      == CommandResult { stdout, stderr }
  })
}

test "asking for every square still gives a puzzle, and a first hint" with scenarios {
  with_tool(() => {
    starters = ["2,2", "1,1", "2,1", "1,2"].map(place => "--starter slash.txt:{place}").join(" ")
    stdout = """
      No.  Title  Size  Colors  Starters  Effort  Grade
        1  Slash   2x2       1         1       4  easy

      """
    stderr = """
      nonogram-book: puzzle 1 can be solved without your starter at row 1, column 1, so it's left out
      nonogram-book: puzzle 1 can be solved without your starter at row 2, column 1, so it's left out
      nonogram-book: puzzle 1 can be solved without your starter at row 1, column 2, so it's left out

      """
    expect run_command("slash.txt -o book.html {starters}") == CommandResult { stdout, stderr }
    expect read_file("book.html") is some(html) and html.contains(">Look at ")
  })
}

test "of starters that can't all be printed, the earlier ones are" with scenarios {
  (rows, places, listed, left_out) = each<(Str, Str, Str, Str)>(
    (".#.#. #.... .#.## ..#.. ...#.", "1,1 4,5", "3      27", "row 4, column 5"),
    ("...#. ..#.. .#... #...# ##.##", "3,4 3,2", "2      20", "row 3, column 2"),
    ("..#.. ##..# ....# ##... .###.", "2,1 1,3 1,5", "2      26", "row 1, column 3"),
    (".#.#. ##### ##### .###. ..#..", "2,3", "0      21", "row 2, column 3"),
  )

  with_tool(() => {
    write_file("art.txt", rows.replace(" ", "\n"))
    stdout = """
      No.  Title  Size  Colors  Starters  Effort  Grade
        1  art     5x5       1         {listed}  easy

      """
    stderr =
      "nonogram-book: puzzle 1 can be solved without your starter at {left_out}, so it's left out\n"
    starters = places.words().map(place => "--starter art.txt:{place}").join(" ")
    expect run_command("art.txt -o book.html {starters}") == CommandResult { stdout, stderr }
  })
}

test "the cat gets more starters, to print the first of two that can't both be" with scenarios {
  with_tool(() => {
    write_file("kucing.txt", kucing)
    stdout = """
      No.  Title    Size  Colors  Starters  Effort  Grade
        1  Kucing  15x15       1         8     358  medium

      """
    stderr = "nonogram-book: puzzle 1 can be solved without your starter at row 10, column 15,"
      + " so it's left out\n"
    starters = "--starter kucing.txt:9,15 --starter kucing.txt:10,15"
    expect run_command("kucing.txt --out book.html {starters}") == CommandResult { stdout, stderr }
  })
}

test "the first starter beyond the edge is reported, with other unusable drawings" with scenarios {
  with_tool(() => {
    write_file("layang.txt", exported_kite())
    write_file("hati.txt", hati)
    options = "--out book.html --trim --scale auto"
      + " --starter layang.txt:9,8 --starter layang.txt:12,13 --starter layang.txt:13,1"
    stderr = "nonogram-book: layang.txt: row 12, column 13 is outside the puzzle\n"
    expect run_command("layang.txt hati.txt {options}") == CommandResult { exit_code: 1, stderr }

    others = """
      nonogram-book: empty.txt: nothing is drawn
      nonogram-book: hati.txt: row 6, column 5 is outside the puzzle

      """
    more = "--starter hati.txt:5,5 --starter hati.txt:6,5 --starter empty.txt:9,9"
    expect run_command("layang.txt empty.txt hati.txt {options} {more}")
      == CommandResult { exit_code: 1, stderr: stderr + others }
    expect read_file("book.html") == "the last book"
  })
}

test "a row that's too large for 64 bits is only beyond the edge" with scenarios {
  with_tool(() => {
    for row in ["9223372036854775808", "18446744073709551617"] {
      stderr = "nonogram-book: slash.txt: row {row}, column 1 is outside the puzzle\n"
      expect run_command("slash.txt -o book.html --starter slash.txt:{row},1")
        == CommandResult { exit_code: 1, stderr }
    }
  })
}

test "a bad starter is a wrong command line, even if a drawing is unusable" with scenarios {
  with_tool(() => {
    write_file("pinisi.txt", pinisi)
    write_file("kucing.txt", kucing)
    places = ["0,16", "1,0", "-1,1", "+1,1", "1", "1,", ",1", "1,1,1", "1.5,1", "1:1", "a,b", ""]
    strays = ["kucing.txt:5,15", "./pinisi.txt:1,1", "pinisi:1,1", ":1,1", "1,1", "pinisi.txt", ""]
    for value in places.map(place => "pinisi.txt:{place}") + strays.map(stray => "{stray}") {
      for drawings in ["pinisi.txt", "pinisi.txt empty.txt"] {
        result = run_command("{drawings} --out book.html --starter={value}")
        expect result.exit_code == 2 and result.stdout == "" and result.stderr.contains("--starter")
      }
    }

    expect read_file("book.html") == "the last book"
    expect run_command("--help").stdout.contains("--starter FILE:ROW,COLUMN")
  })
}
