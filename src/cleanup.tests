import server/scenarios { CommandResult, read_file, run_command, write_file }
import ./command { expect_refused, with_tool }
import ./drawing { Problem }
import ./grid { Grid, Square }
import ./samples {
  enlarged, exported_cat, hati, kopi, kucing, on_sheet, sketch, sketch_image, untitled, with_margin,
}

fn cleaned(rows: Str, settings: Settings) -> Cleaned { clean(sketch_image(rows), settings) }

test "trimming removes the blank lines around a drawing, and none inside it" {
  result = cleaned("....../..a..w/....../....b./wwwwww", Settings { trim: true })
  expect result.drawing == sketch("a../.../..b")
  expect result.report.changes == [:trimmed(3, 3)]
}

test "a margin on any one side is trimmed" {
  result = cleaned(each("../ab", "ab/..", ".ab", "ab."), Settings { trim: true })
  expect result.drawing == sketch("ab") and result.report.changes == [:trimmed(2, 1)]
}

test "trimming isn't a change if there's no margin, and leaves nothing of a blank image" {
  expect cleaned(".a./a.a/.a.", Settings { trim: true }).report.changes == []
  expect cleaned("..w/...", Settings { trim: true }) fails Problem.nothing_drawn
}

test "the limit of 100 squares is on what's left after trimming" {
  expect cleaned(".{"#".repeat(100)}.", Settings { trim: true }).drawing.picture.width == 100
  expect cleaned(".{"#".repeat(101)}.", Settings { trim: true }) fails Problem.too_large(101, 1)
}

fn scaled(scale: Scale) -> Settings { Settings { scale: :given(scale) } }

test "a scale makes each block one square, and clear and white may share a block" {
  result = cleaned("aa.wbb/aaw.bb/..####/..####", scaled(2))
  expect result.drawing == sketch("a.b/.##") and result.report.changes == [:scaled(2)]
  expect cleaned("aa/aa", scaled(1)) == Cleaned { drawing: sketch("aa/aa"), report: Report {} }
}

test "both sides have to be multiples of the scale" {
  expect cleaned("aaa/aaa", scaled(2)) fails Problem.uneven_sides(3, 2, 2)
  expect cleaned("aaa/aaa", scaled(3)) fails Problem.uneven_sides(3, 2, 3)
  expect cleaned("a", scaled(Int.max_value())) fails Problem.uneven_sides(1, 1, Int.max_value())
}

test "the first mixed block is named, even if a later one has an earlier odd pixel" {
  expect cleaned("aaaaab/aaa.aa/a.aaaa/aaaaaa", scaled(2)) fails Problem.mixed_block(Square {
    row: 0,
    column: 2,
  })
}

test "auto takes the largest scale that works, after any trimming" {
  auto = Settings { scale: :auto }
  expect cleaned(List.filled(4, "aaaabbbb").join("/"), auto).drawing == sketch("ab")
  expect cleaned(List.filled(4, "aaaaaabb").join("/"), auto).drawing == sketch("aaab/aaab")
  expect cleaned(".aa./.aa.", auto).report.changes == []
  expect cleaned(".aa./.aa.", Settings { ..auto, trim: true }).report.changes
    == [:trimmed(2, 2), :scaled(2)]
}

test "a scale is suggested only if none was asked for, and goes by the trimmed drawing" {
  expect cleaned(".aa./.aa.", Settings { trim: true }).report.suggested_scale == 2
  expect cleaned(".aa./.aa.", Settings {}).report.suggested_scale == 1
  expect cleaned("aaaa/aaaa/aaaa/aaaa", scaled(each(1, 2))).report.suggested_scale == 1
}

const red = Rgb { red: 200, green: 16, blue: 46 }

fn squares_of(result: Cleaned) -> List<Rgb?> { result.drawing.pixels().along(:row(0)) }

test "a background is blank in place of white, and clear stays blank" {
  result = cleaned("aw.#", Settings { background: :given(red) })
  expect squares_of(result) == [none, white, none, colors.black]
  expect result.report == Report { changes: [:background(red)], background: red }
  expect cleaned("a.", Settings { background: :given(red) }) fails Problem.nothing_drawn
}

test "auto takes clear if any pixel is clear, and otherwise the top left pixel" {
  auto = Settings { background: :auto }
  expect squares_of(cleaned("aw/a.", auto)) == [red, white]
  expect cleaned("aw/a.", auto).report.changes == [:background(none)]
  expect squares_of(cleaned("aw/ww", auto)) == [none, white]
}

test "a background is a change only if it alters which pixels are blank" {
  on_red = Settings { background: :given(red) }
  expect cleaned(each("a#", "w#"), on_red).report.changes == [:background(red)]
  expect cleaned(".#", on_red).report == Report { background: red }
  expect cleaned(each("w#", ".#"), Settings { background: :auto }).report.changes == []
}

// Merges a row of grays, and returns the levels that are left. Blank is -1.
fn merged_levels(levels: [u8], merge: u8, background: u8 = 255) -> List<Int> {
  pixels = Grid.filled_by<Rgb?>(levels.size, 1, square => colors.gray(levels[square.column]))
  settings = Settings { background: :given(colors.gray(background)), merge }
  squares_of(clean(Image { title: "", pixels }, settings))
    .map(ink => ink.map(it => Int(it.red)) else -1)
}

test "the commonest color is kept, and a tie goes to the one that comes first" {
  expect merged_levels([10, 11, 11], 1) == [11, 11, 11]
  expect merged_levels([11, 10, 10, 11], 1) == [11, 11, 11, 11]
  expect merged_levels([10, 12, 12], 1) == [10, 12, 12]
}

test "a color becomes the first kept one in reach, not the nearest, and never by way of another" {
  expect merged_levels([20, 20, 20, 10, 10, 12], 8) == [20, 20, 20, 10, 10, 20]
  expect merged_levels([10, 10, 10, 18, 18, 26], 8) == [10, 10, 10, 10, 10, 26]
}

test "the background is kept first, even if no pixel has it" {
  expect merged_levels([247, 247, 246], 8) == [-1, -1, 246]
  expect merged_levels([1, 1, 255], 1, background: 0) == [-1, -1, 255]
  expect merged_levels([0, 100], 255) fails Problem.nothing_drawn
}

test "nothing becomes a clear background" {
  result = cleaned("a.bbw", Settings { background: :auto, merge: 255 })
  expect result.drawing == sketch("b.bbb")
  expect result.report.changes == [:background(none), :merged(2)]
}

test "the limit of 26 colors is on those that are kept" {
  expect merged_levels(List.filled_by(52, at => u8(at)), 1).size == 52
  expect merged_levels(List.filled_by(53, at => u8(at)), 1) fails Problem.too_many_colors(27)
}

// The rest run the whole command.

test "--background auto keeps a flag's white half, on a clear sheet" with scenarios {
  with_tool(() => {
    write_file(
      "bendera.txt",
      "r = #c8102e\nw = #ffffff\n#rrrr\n#rrrr\n#wwww\n#wwww\n#....\n#....\n",
    )
    stdout = """
      No.  Title    Size  Colors  Starters  Effort  Grade
        1  bendera   5x6       3         0      19  easy

      """
    stderr = "nonogram-book: puzzle 1: background clear\n"
    expect run_command("bendera.txt --out book.html --background auto")
      == CommandResult { stdout, stderr }
    expect read_file("book.html") is some(html) and html.count(`fill="#cfcfcf"`) == 8
  })
}

test "a background is six hex digits, with or without #" with scenarios {
  with_tool(() => {
    for value in ["f5ecd7", "#F5ECD7"] {
      expect run_command("slash.txt -o book.html --background={value}").exit_code == 0
      expect read_file("book.html") is some(html) and html.count(`fill="#f5ecd7"`) == 2
    }

    for value in ["fff", "##f5ecd7", "f5ecd7ff", "f5ecdg", "+5ecd7", "#auto", "clear", ""] {
      result = run_command("slash.txt -o book.html --background={value}")
      expect result.exit_code == 2 and result.stderr.contains("--background")
    }
  })
}

test "--merge goes by how many pixels each color has" with scenarios {
  with_tool(() => {
    grays = "a = #101010\nb = #181818\nc = #202020\n"
    write_file("ends.txt", "{grays}n = #f7f7f7\naaab\naacc\n.ccn\n")
    write_file("middle.txt", "{grays}n = #f6f7f7\nabbb\nbbcc\n.ccn\n")
    reds = List.filled_by(30, at => {
      symbol = "abcdefghijklmnopqrstuvwxyzABCD"[at..at + 1]
      "{symbol} = #{(200 + at % 6).hex(2)}{(at / 6).hex(2)}00\n"
    })

    write_file("shades.txt", "{reds.join("")}abcdef.\nghijkl.\nmnopqr.\n.stuvwx\n.yzABCD\n")
    stdout = """
      No.  Title   Size  Colors  Starters  Effort  Grade
        1  middle   4x3       2         0       9  easy
        2  ends     4x3       2         0      11  easy
        3  shades   7x5       1         1      17  easy

      """
    stderr = """
      nonogram-book: puzzle 1: merged 2 colors
      nonogram-book: puzzle 1 has the ink #f6f7f7, which is hard to see against its background
      nonogram-book: puzzle 2: merged 2 colors
      nonogram-book: puzzle 3: merged 29 colors

      """
    expect run_command("ends.txt middle.txt shades.txt --out book.html --merge 8")
      == CommandResult { stdout, stderr }
  })
}

test "a merge distance is from 0 to 255" with scenarios {
  with_tool(() => {
    write_file("blacks.txt", "k = #010101\n#k.\n")
    expect run_command("blacks.txt -o book.html --merge 0").stderr == ""
    expect run_command("blacks.txt -o book.html --merge 255 --background auto").stderr
      == "nonogram-book: puzzle 1: merged 1 color\n"
    for value in ["256", "-1", "auto", "1.5", ""] {
      result = run_command("blacks.txt -o book.html --merge={value}")
      expect result.exit_code == 2 and result.stderr.contains("--merge")
    }
  })
}

test "--trim takes each drawing off its sheet, even one that's too wide" with scenarios {
  with_tool(() => {
    write_file("kopi.txt", with_margin(untitled(kopi), 11))
    write_file("far.txt", on_sheet(hati, left: 60, right: 60, below: 1))
    stdout = """
      No.  Title   Size  Colors  Starters  Effort  Grade
        1  far      5x5       1         0      21  easy
        2  kopi   10x10       1         0      42  easy

      """
    stderr = """
      nonogram-book: puzzle 1: trimmed to 5x5
      nonogram-book: puzzle 2: trimmed to 10x10

      """
    expect run_command("kopi.txt far.txt --out book.html --trim")
      == CommandResult { stdout, stderr }
  })
}

test "--scale auto finds each drawing's own scale" with scenarios {
  with_tool(() => {
    write_file("kucing.txt", enlarged(untitled(kucing), 8))
    write_file("hati.txt", hati)
    write_file("hati3.txt", enlarged(hati, 3))
    stdout = """
      No.  Title    Size  Colors  Starters  Effort  Grade
        1  hati      5x5       1         0      21  easy
        2  hati3     5x5       1         0      21  easy
        3  kucing  15x15       1         3     280  medium

      """
    stderr = """
      nonogram-book: puzzle 2: scale 3
      nonogram-book: puzzle 2 is the same drawing as puzzle 1
      nonogram-book: puzzle 3: scale 8

      """
    expect run_command("kucing.txt hati.txt hati3.txt --out book.html --scale auto")
      == CommandResult { stdout, stderr }
  })
}

test "a mixed block is named by its place in the file, before trimming" with scenarios {
  with_tool(() => {
    write_file(
      "hati.txt",
      """
        ..............
        ..............
        .....##..##...
        .....##..##...
        ...##########.
        ...#####.####.
        ...##########.
        ....#########.
        .....######...
        .....######...
        .......##.....
        .......##.....
        """,
    )
    stderr = """
      nonogram-book: hati.txt: the block at row 5, column 8 has more than one color
      nonogram-book: art/plus.txt: it comes to 3 by 3 pixels, and both sides have to be multiples of 2

      """
    expect run_command("hati.txt art/plus.txt --out book.html --scale 2 --trim")
      == CommandResult { exit_code: 1, stderr }
    expect read_file("book.html") == "the last book"
  })
}

test "a scale has to fit the sides that trimming leaves, and not the file's" with scenarios {
  with_tool(() => {
    write_file("batu.txt", "......\n.###..\n.###..\n......\n")
    stderr = "nonogram-book: batu.txt: it comes to 3 by 2 pixels,"
      + " and both sides have to be multiples of 2\n"
    expect_refused("batu.txt --out book.html --trim --scale 2", 1, stderr)
  })
}

test "a bad scale is a wrong command line" with scenarios {
  with_tool(() => {
    for value in ["0", "-2", "1.5", "2x", "AUTO", ""] {
      result = run_command("slash.txt -o book.html --scale={value}")
      expect result.exit_code == 2 and result.stderr.contains("--scale")
    }
  })
}

test "the four options make a white and black cat on cream of an exported one" with scenarios {
  with_tool(() => {
    write_file("kucing.txt", exported_cat)
    stdout = """
      No.  Title    Size  Colors  Starters  Effort  Grade
        1  kucing  14x15       2         3     265  medium

      """
    stderr =
      "nonogram-book: puzzle 1: background #f5ecd7, merged 2 colors, trimmed to 28x30, scale 2\n"
    expect run_command("kucing.txt --out book.html --background auto --merge 2 --scale auto --trim")
      == CommandResult { stdout, stderr }
    expect read_file("kucing.txt") == exported_cat

    // Only the last page, which has the solution, has any cream.
    html = read_file("book.html") else panic("no book")
    solution = html.split_text("<svg").last() else panic("no pages")
    counts = ["f5ecd7", "ffffff", "000000"].map(color => solution.count("fill=\"#{color}\"/>"))
    expect counts == [104, 91, 15] and html.count("#f5ecd7") == counts[0]
  })
}
