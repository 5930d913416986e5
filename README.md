# Nonogram Book Builder

Turns pixel drawings into a graded book of nonograms. It derives the clues, solves each puzzle one
line at a time as a person would, and reveals starter squares where that gets stuck. The book has a
cover, instructions, the puzzles from easiest to hardest, up to three stages of hints, and solutions.

    stet release -o out/nonogram-book
    out/nonogram-book examples/* --out out/book.html
    out/nonogram-book examples/* --out out/buku.html --language id --title "Nonogram Nusantara" --author "Sari"

The book is one HTML file of A4 pages, in English or Indonesian. Open it in a browser to print it or
save it as a PDF. The command lists each puzzle's starters and grade. It exits with 1 if a drawing
can't be used, with 2 for a wrong command line, with 3 if the book can't be saved, and with 4 if the
book was saved but the list couldn't be printed. `--out` has to end in .html, and so does any file that
it leads to through links.

Before the list, it warns of each puzzle that has squares under 3 mm, is the same drawing as an
earlier one, needs more than 10 starters, can do without a starter that you asked for, looks enlarged, is
an earlier one in other colors, or has an ink that's hard to see against its background. Those puzzles are
still in the book.

## Drawings

A file has up to 4,096 pixels a side. Without the options below, each pixel is a square, and white and
clear pixels are blank.

A drawing has up to 100 squares a side and 26 colors. Up to about 35 a side suits A4. A book of 200
such drawings takes about two seconds on four cores. Scattered squares and thin stripes at the largest
size are much slower. At 100 by 100, one or two scattered colors take 40 to 80 seconds, and the worst
that we found, diagonal stripes in two colors, takes twice as long. That's for each such drawing, and
isn't a proved limit. slow/scattered.sh times all three.

- **PNG,** whose pixels are solid or clear, and not partly transparent. The file's name is the title.
- **Text,** with one character for each pixel. A dot is clear and `#` is black. Any other character
  needs a color above the rows. The title is optional.

      title: Bendera
      r = #c8102e

      #rrrr
      #rrrr
      #...#
      #####
      #....

## Cleaning up

    out/nonogram-book exports/*.png --out out/book.html --background auto --merge 2 --trim --scale auto

Four options take drawings as a paint program exports them. They apply to every drawing, in this order,
and never change a file. The limits of 100 squares and 26 colors are on what they leave.

1. `--background COLOR` makes that color blank in place of white, which becomes an ink. It takes six hex
   digits, with or without `#`. Clear pixels are always blank. `auto` takes only clear if a file has a
   clear pixel, and otherwise the color of its top left pixel.
2. `--merge N`, from 0 to 255, keeps the background and then goes through the colors from the commonest.
   Each becomes the first kept color whose red, green and blue are each within N, or else is kept.
3. `--trim` removes the blank rows and columns around the drawing.
4. `--scale N` makes each N by N block one square. It refuses a drawing whose sides aren't multiples of N,
   or that has a block of more than one color. `auto` takes the largest N that works for each drawing.

A line before a puzzle's warnings lists the steps that changed it:

    nonogram-book: puzzle 2: background #f5ecd7, merged 2 colors, trimmed to 30x30, scale 2

A solution's blanks have the background's color. A clear background is white there, or gray if an ink
is close to white, which means within 15 in each of red, green and blue. An ink that's still that close to
the blanks gets a warning. Puzzles and hints stay on white paper, where an ink that's close to white has a
frame and its letter.

A file of the largest size takes one or two seconds. With `--merge`, refusing a photograph of that size
takes up to about five seconds and 330 MB.

### Where `auto` can guess wrong

`--background auto`:
- If the drawing reaches the top left corner, that ink becomes blank and the real background an ink.
  A speck there does the same, unless it's near enough to the background for `--merge` to join them.
- One clear pixel, or one dot in a text drawing, makes the background clear. Then a white or cream sheet
  is an ink.
- Any part of the drawing that has the background's color is blank, such as a white cat on white.

`--scale auto`:
- It takes too much if the drawing itself is made of even blocks. A drawing whose every stroke is two
  squares thick may be halved, and a solid square becomes one square.
- It takes too little, often 1, if there's a stray pixel, a shade that wasn't merged, a smoothed edge, a
  margin that isn't whole blocks and wasn't trimmed, or an enlargement such as 2.5 times.

Give the color or the number in those cases, or mend the file.

## Choosing starters

    out/nonogram-book kucing.png --out out/book.html --starter kucing.png:5,15 --starter kucing.png:13,14

`--starter FILE:ROW,COLUMN` asks for a square as a starter, and can be given many times. Rows and columns
count from 1 at the top left of the puzzle as it's printed, after any cleaning up. FILE is written just as
it is among the drawings. The square may be filled, or blank, which is printed as ×. A square beyond the
edge makes its drawing unusable.

Where your starters aren't enough, the program adds its own, but none that the puzzle could do without,
given yours. The table, the warnings, the grade, the order and the hints go by the puzzle as it's printed.

No puzzle has a needless starter, even one of yours. So a square that logic finds from the clues and the
other starters is left out, with a warning:

    nonogram-book: puzzle 1 can be solved without your starter at row 1, column 2, so it's left out

Call a puzzle allowed if it has no needless starter, and none of the program's that it could do without,
given all that you asked for. Your squares are taken in the order that you gave them. Each is printed if some
allowed puzzle prints it along with your earlier printed ones. So the program may add more starters than it
would have alone. On a large or scattered drawing, or with dozens of squares asked for, the search may give
up first. It adds up to a few seconds to a puzzle.
Asking for all 10,000 squares of a scattered drawing takes over a minute, which slow/scattered.sh times too.

## What's proved

These hold for every drawing that the program makes a puzzle of. "The drawing" is what's left after
cleaning up. "Reasoning" means crossing out a color for a square because no way of filling in its row, or
its column, gives it that color. A square is "settled" once one color is left, and "open" until then.

The proofs start from a grid of pixels and the options, once those have been read. They stop at the list
of puzzles, except where a rule below is about the pages or the run. So reading your files and drawing the
pages are only tested. No rule rests on a check at run time, and none covers a run that crashes or never
ends. The names in brackets say where each claim is.

Puzzles:
- Each row and column of the drawing fits its clue. (`Puzzle`, in src/puzzle.stet)
- Reasoning finishes the puzzle from its starters, and gives exactly the drawing. (`Puzzle`)
- No other picture fits the clues and the starters. (`has_one_answer`)
- Every starter is needed, including yours: without it, no reasoning finishes the puzzle.
  (`needs_every_starter`)
- A starter that the program added would be needed even if every square that you asked for were shown.
  (`asked_come_first`)
- Unless the search gives up, a starter of yours is left out only if no allowed puzzle prints it along
  with your earlier printed ones. (`Puzzle.of`, and `is_in_order` in src/starter_rules.stet)
- A drawing gets just the `--starter` requests that name its file. (`squares_for`, in src/requests.stet,
  and `read_drawing`, in src/reading.stet) Which square a request means, and whether that's beyond the edge,
  is only tested.

Hints:
- Every puzzle has one to three hints. The first one's board shows the starters and nothing else.
  (`Entry`, in src/book.stet)
- What a hint says is true, and follows from its board and the clues of the one or two lines that it
  names. It's also new: it's about open squares, and never rules out a color that the drawing doesn't
  use, other than blank. (`Entry`)
- If one line settles a square on the printed puzzle, the first hint is about such a line. Failing
  that, if a row and a column settle a square between them, it's about the first such square: filled
  before blank, then topmost, then leftmost. Only otherwise does it just rule colors out.
  (`is_first_choice`, in src/moves.stet)
- The second hint is due once the program, solving the puzzle, has settled a third of the open squares,
  and the third at two thirds. Squares in a blank row or column don't count. Each is about a line with
  something drawn in it. It comes at the first step after the last hint where it's due and such a line
  settles another square, going by the settled squares alone. (`are_staged`, in src/hints.stet)
- A later hint's board shows just the starters and the squares that the program or an earlier hint has
  settled by then, all as they are in the drawing. (`are_staged`)
- The room that's chosen for a hint fits 3 mm squares for a drawing of up to 50 a side, and is a whole
  page for a larger one. (`Frame.of`, in src/hint_frame.stet)

The book:
- A puzzle's effort is the count of clue numbers beside unfinished lines, added up over the rounds of
  solving it. The 0 of a blank line counts nothing. (`Entry`)
- The list of puzzles has each drawing as often as it was given, and no puzzle comes before one with a
  lower effort or an easier grade. (`entries_for`)
- Pages are laid out only if every file was read, and from all of the drawings. (`main`)
- The color that's chosen for a solution's blanks is the background's. For a clear one it's white, or
  if an ink is close to white, a gray that isn't white and is none of the inks. (`blank_color`, in
  src/background.stet)

Cleaning up:
- It loses only blank margins, and without `--trim` not even those. Enlarged and put back in place, the
  drawing fits inside the file, and matches each pixel to within the `--merge` distance.
  (`clean`, in src/cleanup.stet)
- Clear and background pixels are blank. Any other pixel is blank only if it's within that distance of
  the background. (`clean`)
- The background is the one that you gave, or that `auto`'s rule picks. A scale that you give as a
  number is the one that's used, and without `--scale` it's 1. (`clean`)
- Shrinking is refused just when a side isn't a multiple of the scale, or a block has more than one color.
  The search for the largest scale misses none that works. (`shrink`, `largest_scale`, in src/blocks.stet)
- Giving the colors their numbers changes no square, and gives each color just one. That step refuses
  only a drawing that's empty, or has more than 100 squares a side or 26 colors. (`Drawing.of_pixels`,
  in src/drawing.stet)
- A puzzle's clues, starters, hints and effort depend only on the drawing and the squares that you asked
  for, and not on how it was cleaned. (`Entry.of`, in src/book.stet)

Your files:
- A run saves at most one file, whole, and changes no other. It does so only after the system has said
  that this file is none of the drawings that you named. (`main`, `refusal_to_save`)
- Before that save, the system has also said that there's no file to replace, or that the one at the end
  of any links has a name that ends in .html. Another program could still change a link in the instant
  between the last check and the save. (`main`)
- If the book was saved, the run exits with 0 or 4. If it wasn't, the run exits with neither, unless it
  stopped with a message about the command line, as `--help` does. (`main`)

## What's only tested

- Getting the pixels out of PNG and text files.
- That `--out` itself has to end in .html, telling whether a name does, that a link to a book works, and
  that a link is checked both before and after the solving.
- That a run finishes, and its warnings.
- Reading the options for cleaning up, which colors are merged into which, that trimming leaves no
  margin, that `--scale auto` uses the largest scale, which drawings are refused and which block is
  named, and the list of steps. src/cleanup_model.tests compares all but the first with a plain model.
- That cleaning up numbers the inks as drawing that way would, so that the two puzzles are the same.
- Painting a solution's blanks, that their gray stands out from the inks, and the frame around a pale ink.
- Reading `--starter`, refusing one for a file that isn't among the drawings, that its row and column
  are those of the printed page, and refusing and naming a square beyond the edge.
- That the search for your starters doesn't give up on 60 drawings of 5 by 5, or on a sample of requests
  for the cat and the kite, and that each starter that's left out gets a warning.
- That a drawing with none asked for gets the same puzzle as before there was `--starter`.
- That the starters are few. It's only tested that a small puzzle gets one where one is enough.
- The order in which the solver takes the lines, how it groups them into rounds, and the effort at
  which each grade begins. test/read_back.py works these out again from each printed puzzle. The
  measure is our own, and hasn't been tried on readers.
- Which line a hint picks, that it tells all that the line settles or rules out, and the order of the
  colors' letters and of puzzles with the same effort.
- That hints are drawn in that room and in order, that those which fit still go three to a page, and
  the contents and page references.
- Drawing the pages, all their words, and that they're what is saved. test/read_back.py builds a book
  in each language, from PNG and text files of up to 100 squares a side and 26 colors. From the shapes
  on the pages, and with a solver of its own, it checks each puzzle and solution against the file's
  pixels, and each hint's board, lines, clues, highlights and upside-down answer. It also checks that
  nothing overlaps, by the widths of DejaVu Sans, with each ASCII character as a title. Other scripts,
  such as Javanese, and printing from a browser haven't been tried.
- That a hint's sentences are at least 1.8 mm high, which is about 5 points. A hint that rules colors
  out is only tested for a line without starters. It takes a line with starters as a last resort, and
  with 26 colors its answer could then be smaller.
- That the last book survives a kill, a power cut or a failing disk during a save.

NOTES.md has the open questions and the smaller rules.
