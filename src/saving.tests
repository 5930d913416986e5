// Where the command saves its book, and what it won't replace. test/run.sh tries real links too.
import file_details
import system { any_path }
import server/scenarios {
  CommandResult, check_all_or_nothing, main_host, read_file, run_command, write_file,
}
import ./command { expect_refused, with_tool }
import ./samples { hati, kopi, kucing, titled_hati }

const bad_link = "--out is a link to a file that doesn't end in .html"

// Makes a symbolic link on the simulated machine.
fn link(at: Path, to: Path) {
  main_host().run_function(() => {
    file_details.make_symlink(to, at) catch e { panic("couldn't make a link: {e}") }
  })
}

test "the book's name has to end in .html, in either case" with scenarios {
  with_tool(() => {
    for name in ["book.html.txt", "bookhtml", "book.htm"] {
      expect run_command("slash.txt --out {name}").exit_code == 2
      expect read_file(name) is none
    }

    expect run_command("slash.txt --out BOOK.HTML").exit_code == 0
  })
}

test "a drawing that slips in after --out isn't replaced" with scenarios {
  with_tool(() => {
    write_file("hati.txt", titled_hati)
    write_file("kopi.txt", kopi)
    stderr = "nonogram-book: --out has to end in .html (see --help)\n"
    expect_refused("--out hati.txt kopi.txt", 2, stderr)
  })
}

test "the book never replaces a drawing" with scenarios {
  with_tool(() => {
    expect run_command("--out slash.txt art/plus.txt").exit_code == 2
    expect read_file("slash.txt") == "title: Slash\n.#\n#.\n"

    write_file("odd.html", "#")
    expect run_command("odd.html --out ./odd.html").exit_code == 2
    expect run_command("slash.txt odd.html art/plus.txt --out odd.html").exit_code == 2
    expect read_file("odd.html") == "#"
  })
}

test "the book doesn't replace the cat through a link" with scenarios {
  with_tool(() => {
    write_file("hati.txt", hati)
    write_file("kucing.txt", kucing)
    link("buku.html", "kucing.txt")
    result = run_command("hati.txt --out buku.html")
    expect read_file("kucing.txt") == kucing
    expect result.exit_code == 2 and result.stdout == "" and result.stderr.contains(bad_link)
  })
}

test "through any links, a book replaces a file just if its own name ends in .html" with scenarios {
  name = each("cat.txt", "cat", "cat.html.png", "cat.htm", "site.html/cat", "a.html", "art/B.HTML")
  (links, exists) = (each(1..=3), each(true, false))
  with_tool(() => {
    write_file("site.html/other", "")
    if exists { write_file(name, "mine") }

    // The links in between have both kinds of name, and one goes through a link to a folder.
    link("same", ".")
    link("1.html", any_path(name))
    link("art/2.txt", "../1.html")
    link("2.html", "art/2.txt")
    link("3.html", "same/2.html")

    result = run_command("slash.txt --out {links}.html")
    if exists and not ["a.html", "art/B.HTML"].has(name) {
      expect read_file(name) == "mine"
      expect result.exit_code == 2 and result.stdout == "" and result.stderr.contains(bad_link)
    } else {
      expect result.exit_code == 0 and read_file(name) is some(html) and html.contains(">Puzzle 1<")
    }
  })
}

test "other refusals come before that of a link" with scenarios {
  with_tool(() => {
    link("buku.html", "slash.txt")
    link("buku.txt", "slash.txt")
    link("folder.html", "art")
    expect run_command("ragged.txt --out buku.html").exit_code == 1
    expect run_command("slash.txt --out buku.html").stderr.contains("--out is one of the drawings")
    expect run_command("art/plus.txt --out buku.txt").stderr.contains("--out has to end in .html")
    expect run_command("slash.txt --out folder.html").exit_code == 3
  })
}

test "a book that can't be saved exits with 3" with scenarios {
  with_tool(() => {
    stderr = "nonogram-book: couldn't save the book: lost/book.html: no such file or folder\n"
    write_file("hati.txt", titled_hati)
    expect_refused("slash.txt -o lost/book.html", 3, stderr)
    expect_refused("hati.txt --out lost/book.html", 3, stderr)
  })
}

test "whatever fails, the book is the old one or the new one" with scenarios {
  with_tool(() => check_all_or_nothing("slash.txt -o book.html"))
}
