# Nonogram Book Builder

Turns pixel drawings into a graded book of nonograms. It derives the clues, solves each puzzle one
line at a time as a person would, and reveals starter squares where that gets stuck. The book has a
cover, instructions, the puzzles from easiest to hardest, up to three stages of hints, and solutions.

    stet release -o out/nonogram-book
    out/nonogram-book examples/* --out out/book.html
    out/nonogram-book examples/* --out out/buku.html --language id --title "Nonogram Nusantara" --author "Sari"

The book is one HTML file of A4 pages, in English or Indonesian. Open it in a browser to print it or
save it as a PDF. The command lists each puzzle's starters and grade. It exits with 1 if a drawing
can't be used, with 2 for a wrong command line, with 3 if the book can't be saved, and with 4 if the
book was saved but the list couldn't be printed.

Before the list, it warns of each puzzle that has squares under 3 mm, is the same drawing as an
earlier one, or needs more than 10 starters. Those puzzles are still in the book.

## Drawings

A drawing has up to 100 squares a side and 26 colors. Up to about 35 a side suits A4. A book of 200
such drawings takes about two seconds on four cores. Scattered squares and thin stripes at the largest
size are much slower. At 100 by 100, one or two scattered colors take 40 to 80 seconds, and the worst
that we found, diagonal stripes in two colors, takes twice as long. That's for each such drawing, and
isn't a proved limit. slow/scattered.sh times all three.

- **PNG,** with one pixel for each square. White and transparent pixels are blank. The file's name is
  the title.
- **Text,** with one character for each square. A dot is blank and `#` is black. Any other character
  needs a color above the rows. The title is optional.

      title: Bendera
      r = #c8102e

      #rrrr
      #rrrr
      #...#
      #####
      #....

## What's proved

These hold for every drawing, whenever the program makes a puzzle of it. "Reasoning" means crossing
out a color for a square because no way of filling in its row, or its column, gives it that color.

- Numbering a drawing's colors changes no pixel, and gives each color just one number. It refuses only
  a drawing that's empty or has more than 26 colors. (`Drawing.of_pixels`, in src/drawing.stet)
- Each row and column of the drawing fits its clue. (`Puzzle`, in src/puzzle.stet)
- Reasoning finishes the puzzle from its starters, and gives exactly the drawing. (`Puzzle`)
- No other picture fits the clues and the starters. (`has_one_answer`)
- If any starter is left out, no reasoning finishes the puzzle, in any order. (`needs_every_starter`)
- Every puzzle has one to three hints. The first one's board shows the starters and nothing else.
  (`Entry`, in src/book.stet)
- What a hint says is new, is true, and follows from its board and the clues of the one or two lines
  that it names. (`Entry`) "New" means that it's about squares that are open on that board, and rules
  out only colors that the drawing has, or blank.
- If one line settles a square on the printed puzzle, the first hint is about such a line. Failing
  that, if a row and a column settle a square between them, it's about the first such square: filled
  before blank, then topmost, then leftmost. Only otherwise does it just rule colors out.
  (`is_first_choice`, in src/moves.stet)
- A later hint's board shows the starters, the squares that the solver has settled so far and those
  that the earlier hints settled, all as they are in the drawing, and nothing else. (`are_staged`, in
  src/hints.stet)
- The later stages are due after a third of the open squares and after two thirds. Each of those hints
  comes at the solver's first step, after the last hint's, where its stage is due and a line gives a
  square without notes. (`are_staged`)
- A puzzle's effort is the count of clue numbers beside unfinished lines, added up over the rounds of
  the steps that solve it. The 0 of a blank line counts nothing. (`Entry`)
- The book's list of puzzles has each drawing as often as it was given, and no puzzle comes before
  one with a lower effort or an easier grade. (`entries_for`)
- Pages are laid out only if every file was read, and from all of the drawings. (`main`)
- A run changes files only by saving one whole file, after the system has said that it's none of the
  drawings. (`main`, `refusal_to_save`)
- A run exits with 0 or 4 if that save has succeeded. Otherwise it does so only after a message about
  the command line, as for `--help`. (`main`)

The proofs start from a grid of pixels, and stop at the list of puzzles that's given to the layout.
Past that, it's only proved that the room that's chosen for a hint fits 3 mm squares for a drawing of
up to 50 a side, and is a whole page for a larger one. (`Frame.of`, in src/hint_frame.stet)
None of them rests on a check at run time. They say nothing of a run that panics or never ends.

## What's only tested

- Getting the pixels out of PNG and text files, and that `--out` has to end in .html.
- That a run finishes, and its warnings.
- That the starters are few. It's only tested that a small puzzle gets one where one is enough.
- The order in which the solver takes the lines, how it groups them into rounds, and the effort at
  which each grade begins. test/read_back.py works these out again from each printed puzzle. The
  measure is our own, and hasn't been tried on readers.
- Which line a hint picks, that it tells all that the line settles or rules out, and the order of the
  colors' letters and of puzzles with the same effort.
- That hints are drawn in that room and in order, that those which fit still go three to a page, and
  the contents and page references.
- Drawing the pages, all their words, and that they're what is saved. test/read_back.py builds a book
  in each language, from PNG and text files of up to 100 squares a side and 26 colors. From the shapes
  on the pages, and with a solver of its own, it checks each puzzle and solution against the file's
  pixels, and each hint's board, lines, clues, highlights and upside-down answer. It also checks that
  nothing overlaps, by the widths of DejaVu Sans, with each ASCII character as a title. Other scripts,
  such as Javanese, and printing from a browser haven't been tried.
- That a hint's sentences are at least 1.8 mm high, which is about 5 points. A hint that rules colors
  out is only tested for a line without starters. It takes a line with starters as a last resort, and
  with 26 colors its answer could then be smaller.
- That the last book survives a kill, a power cut or a failing disk during a save.

NOTES.md has the open questions and the smaller rules.
