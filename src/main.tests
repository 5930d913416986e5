// The command's table, its book and its command line. command.tests says where its other tests are.
import server/scenarios { CommandResult, read_file, run_command, write_file }
import ./command { with_tool }
import ./samples {
  hati, kawung, komodo, kopi, layang, on_sheet, pair, titled_hati, untitled, with_margin,
}

test "each drawing is listed, from the easiest to the hardest" with scenarios {
  with_tool(() => {
    stdout = """
      No.  Title  Size  Colors  Starters  Effort  Grade
        1  Slash   2x2       1         1       4  easy
        2  plus    3x3       1         0       6  easy

      """
    expect run_command("art/plus.txt slash.txt -o book.html") == CommandResult { stdout }
    expect read_file("book.html") is some(html) and html.contains(">Puzzle 2<")
  })
}

test "one dot on a large sheet comes before a small heart" with scenarios {
  with_tool(() => {
    write_file("hati.txt", hati)
    write_file("dot.txt", on_sheet("#", right: 49, below: 49))
    stdout = """
      No.  Title   Size  Colors  Starters  Effort  Grade
        1  dot    50x50       1         0       4  easy
        2  hati     5x5       1         0      21  easy

      """
    expect run_command("hati.txt dot.txt --out book.html") == CommandResult { stdout }
  })
}

test "an easy drawing is still easy in the middle of a larger sheet" with scenarios {
  with_tool(() => {
    write_file("kopi.txt", with_margin(untitled(kopi), 11))
    write_file("layang.txt", untitled(layang))
    stdout = """
      No.  Title    Size  Colors  Starters  Effort  Grade
        1  layang  12x12       3         3      76  easy
        2  kopi    32x32       1         0      88  easy

      """
    expect run_command("kopi.txt layang.txt --out book.html") == CommandResult { stdout }
  })
}

test "drawings whose first move needs notes get a first hint of their own kind" with scenarios {
  with_tool(() => {
    write_file("pair.txt", pair)
    write_file("stairs.txt", "a = #c8102e\nb = #1d4e9e\n\n..a\n.ab\nab.\n")
    stdout = """
      No.  Title   Size  Colors  Starters  Effort  Grade
        1  pair     2x2       2         0       4  easy
        2  stairs   3x3       2         0      26  easy

      """
    expect run_command("pair.txt stairs.txt --out book.html") == CommandResult { stdout }
    html = read_file("book.html") else panic("no book")
    expect html.contains(">Look at row 1 and column 2.<") and html.contains(">Which colors does it")
  })
}

test "the book can be in Indonesian, with a title and an author" with scenarios {
  with_tool(() => {
    expect run_command(
      "slash.txt -o buku.html --language id --title Nusantara --author Sari"
    ).exit_code == 0
    html = read_file("buku.html") else panic("no book")
    expect html.contains(`<html lang="id">`) and html.contains(">Teka-teki 1<")
    expect html.contains("<title>Nusantara</title>") and html.contains(">Sari<")
  })
}

test "an Indonesian book has its title and author on the cover, and the usual table"
    with scenarios {
  with_tool(() => {
    write_file("kawung.txt", kawung)
    write_file("komodo.txt", komodo)
    write_file("hati.txt", titled_hati)
    stdout = """
      No.  Title          Size  Colors  Starters  Effort  Grade
        1  Hati            5x5       1         0      21  easy
        2  Komodo        30x20       1         2     754  hard
        3  Batik kawung  25x25       2        20    1060  expert

      """
    stderr =
      "nonogram-book: puzzle 3 needs 20 starter squares, so its drawing may need retouching\n"
    options = `-o BUKU.HTML --language id --title "Nonogram Nusantara" --author Sari`
    expect run_command("kawung.txt komodo.txt hati.txt {options}")
      == CommandResult { stdout, stderr }

    html = read_file("BUKU.HTML") else panic("no book")
    cover = html.split_text("<svg").get(1) else panic("no pages")
    expect html.contains(`<html lang="id">`) and html.contains(">Teka-teki 3<")
    expect cover.contains(">Nonogram Nusantara<") and cover.contains(">Sari<")
  })
}

test "a wrong command line exits with 2" with scenarios {
  with_tool(() => {
    expect run_command("").exit_code == 2
    expect run_command("slash.txt").exit_code == 2
    expect run_command("slash.txt -o book.html --language fr").exit_code == 2
    expect run_command("--help").stdout.contains("usage")
  })
}
