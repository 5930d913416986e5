// These tests run the real main on a simulated machine.
import server/scenarios { CommandResult, run_command }

fn with_tool(scene: fn()) {
  files: List<(Str, [u8])> = [
    ("art/plus.txt", ".#.\n###\n.#.\n"),
    ("slash.txt", "title: Slash\n.#\n#.\n"),
    ("ragged.txt", "##\n#\n"),
    ("empty.txt", "..\n"),
  ]

  scenarios.run(main, autostart: false, files: files, scene)
}

test "each drawing is listed, from the easiest to the hardest" with scenarios {
  with_tool(() => {
    stdout = """
      No.  Title  Size  Colors  Starters  Effort  Grade
        1  Slash   2x2       1         1       4  easy
        2  plus    3x3       1         0       6  easy

      """
    expect run_command("art/plus.txt slash.txt") == CommandResult { stdout }
  })
}

test "every unusable drawing is reported" with scenarios {
  with_tool(() => {
    stderr = """
      nonogram-book: ragged.txt: line 2: this row has 1 square, but the first has 2
      nonogram-book: lost.txt: no such file or folder
      nonogram-book: empty.txt: nothing is drawn

      """
    expect run_command("ragged.txt slash.txt lost.txt empty.txt")
      == CommandResult { exit_code: 1, stderr }
  })
}

test "a wrong command line exits with 2" with scenarios {
  with_tool(() => {
    expect run_command("").exit_code == 2
    expect run_command("--help").stdout.contains("usage")
  })
}
