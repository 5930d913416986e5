// Runs the real main on a simulated machine. The tests that do so are with the module that they're
// about: main, reading, cleanup, requests, warnings or saving.
import server/scenarios { CommandResult, main_host, run_command }
import ./main

// The machine starts with two small drawings, two unusable ones and an earlier book.
pub fn with_tool(scene: fn()) {
  files: List<(Str, [u8])> = [
    ("art/plus.txt", ".#.\n###\n.#.\n"),
    ("slash.txt", "title: Slash\n.#\n#.\n"),
    ("ragged.txt", "##\n#\n"),
    ("empty.txt", "..\n"),
    ("book.html", "the last book"),
  ]

  scenarios.run(main.main, autostart: false, files: files, scene)
}

// Expects a run to fail with these words, print no table, and neither write nor change any file.
pub fn expect_refused(arguments: Str, exit_code: Int, stderr: Str) {
  before = main_host().edit_disk(disk => (disk.files, disk.folders))
  expect run_command(arguments) == CommandResult { exit_code, stderr }
  expect main_host().edit_disk(disk => (disk.files, disk.folders)) == before
}
