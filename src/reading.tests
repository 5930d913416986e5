// Which files the command takes as drawings, and how it reports those that it can't use.
import server/scenarios { CommandResult, read_file, run_command, write_file }
import ./command { expect_refused, with_tool }
import ./samples { flower, titled_hati }

test "every unusable drawing is reported, and the last book is kept" with scenarios {
  with_tool(() => {
    stderr = """
      nonogram-book: ragged.txt: line 2: this row has 1 square, but the first has 2
      nonogram-book: lost.txt: no such file or folder
      nonogram-book: empty.txt: nothing is drawn

      """
    expect run_command("ragged.txt slash.txt lost.txt empty.txt -o book.html")
      == CommandResult { exit_code: 1, stderr }
    expect run_command("art/plus.txt ragged.txt slash.txt -o book.html").exit_code == 1
    expect read_file("book.html") == "the last book"
  })
}

test "a PNG is known by its contents, and named after its file" with scenarios {
  with_tool(() => {
    write_file("bunga.gambar", flower)
    expect run_command("bunga.gambar -o book.html").stdout.contains("bunga  15x15       4")

    write_file("cut.png", flower[..50])
    write_file("photo.jpg", [0xff, 0xd8, 0xff])
    stderr = """
      nonogram-book: cut.png: the PNG file is damaged
      nonogram-book: photo.jpg: it's neither a PNG nor UTF-8 text

      """
    expect run_command("cut.png photo.jpg -o book.html") == CommandResult { exit_code: 1, stderr }
  })
}

test "a mistake's line counts the title too, and no file is written" with scenarios {
  with_tool(() => {
    write_file("hati.txt", titled_hati)
    write_file("ragged.txt", "title: Tangga\n\n###\n##\n")
    stderr = """
      nonogram-book: empty.txt: nothing is drawn
      nonogram-book: ragged.txt: line 4: this row has 2 squares, but the first has 3

      """
    expect_refused("empty.txt hati.txt ragged.txt --out book.html", 1, stderr)
  })
}

test "a drawing of 27 colors is refused" with scenarios {
  with_tool(() => {
    symbols = "abcdefghijklmnopqrstuvwxyzA"
    inks = List.filled_by(27, at => "{symbols[at..at + 1]} = #{(9 * at).hex(2)}4080\n")
    write_file("pelangi.txt", "{inks.join("")}{symbols}\n")
    stderr = "nonogram-book: pelangi.txt: it has 27 colors, and a puzzle can have at most 26\n"
    expect_refused("pelangi.txt --out book.html", 1, stderr)
  })
}
