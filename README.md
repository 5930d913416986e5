# Nonogram Book Builder

This command turns pixel drawings into a printable book of nonograms, the puzzles in which numbers beside
each row and column give the lengths of its filled runs. It solves each puzzle one line at a time, as a
person would, and prints a few starter squares where that would get stuck. So no reader has to guess.

## Making a book

Build the program, and then give it your drawings:

    stet release -o out/nonogram-book
    out/nonogram-book examples/* --out out/book.html

It saves the book, prints any warnings, and lists the puzzles:

    nonogram-book: puzzle 9 needs 20 starter squares, so its drawing may need retouching
    No.  Title             Size  Colors  Starters  Effort  Grade
      1  Hati               5x5       1         0      21  easy
      2  Kopi tubruk      10x10       1         0      42  easy
      3  Layang-layang    12x12       3         3      76  easy
      4  Stupa Borobudur  21x20       1         0     163  medium
      5  kembang-sepatu   15x15       4         3     208  medium
      6  Kucing           15x15       1         3     280  medium
      7  Pinisi           20x16       4         1     318  medium
      8  Komodo           30x20       1         2     754  hard
      9  Batik kawung     25x25       2        20    1060  expert

The book is one HTML file of A4 pages, which you print from a browser. It has a cover, instructions, the
puzzles from easiest to hardest, up to three hints for each, and the solutions. A puzzle that gets one of
the warnings in NOTES.md is still in it. The book is in English unless you ask for Indonesian:

    out/nonogram-book examples/* --out out/buku.html --language id --title "Nonogram Nusantara" --author "Sari"

The name after `--out` has to end in .html, and a book that's already there is replaced. The command exits
with 1 if a drawing can't be used, with 2 for a wrong command line, with 3 if the book can't be saved, and
with 4 if it was saved but the list couldn't be printed.

## Drawings

A drawing is a PNG or a text file. Each pixel is a square, and white and clear pixels are blank. A PNG takes
its title from its file's name, and can't have partly transparent pixels. In a text file, a dot is clear,
`#` is black, and any other character needs a color above the rows. The title is optional.

    title: Bendera
    r = #c8102e

    #rrrr
    #rrrr
    #...#
    #####
    #....

### Cleaning up an exported drawing

    out/nonogram-book exports/kucing.txt --out out/book.html --background auto --merge 2 --trim --scale auto

These four options apply to every drawing, in this order, and the command says which of them changed it.

1. `--background COLOR` makes that color blank, and white an ink. It takes six hex digits, with or without
   `#`. `auto` takes only clear if any pixel is clear, and otherwise the top left pixel's color.
2. `--merge N` joins colors whose red, green and blue each differ by at most N, which is from 0 to 255.
3. `--trim` removes the blank rows and columns around the drawing.
4. `--scale N` makes each N by N block one square, and `auto` takes the largest N that works.

`auto` can guess wrong, and then you should give the color or the number. It takes the wrong background if
the drawing reaches the top left corner, or a sheet has one clear pixel. It shrinks too much if every stroke
is two squares thick, and too little if there's a stray pixel or an uneven margin.

### Choosing starters

    out/nonogram-book examples/kucing.txt --out out/book.html --starter examples/kucing.txt:5,15 --starter examples/kucing.txt:13,14

`--starter FILE:ROW,COLUMN` asks for a square as a starter. Write FILE just as it is among the drawings, and
count from 1 at the top left of the printed puzzle. The program adds its own starters if yours aren't enough.
No puzzle has a needless starter, so one of yours may be left out, with a warning. Your earlier ones come first.

## Limits

- A file can have 4,096 pixels a side, and its cleaned drawing 100 squares a side and 26 colors. A larger one
  is refused. Up to about 35 a side suits A4.
- A book of 200 such drawings takes about two seconds, but one scattered or striped drawing of 100 by 100
  can take minutes. slow/scattered.sh times the worst that we know.
- Blank margins can raise a puzzle's grade. `--trim` avoids that.
- The search for a way to print your starters can give up on a drawing of only 30 by 30. The warning about a
  starter that's left out doesn't say that it gave up.
- For a drawing of over 50 a side, the hints can have squares under 3 mm, with no warning.
- A long title shrinks without limit over its solution.
- A missing folder in `--out` is reported only after all the puzzles are solved.

## What's proved

The proofs start from a file's pixels and the options, and mostly stop before the pages are drawn. They don't
cover a run that crashes or never ends. "The drawing" is the cleaned one, and "reasoning" is crossing out
colors by one row or column at a time. The names in brackets say where the claims are in src/.

**Puzzles**
- The clues fit the drawing. Reasoning finishes the puzzle and gives exactly the drawing, and no other
  picture fits. (`Puzzle`, `has_one_answer`)
- Without any one starter, no reasoning finishes the puzzle. One that the program added would be needed even
  with all of yours. (`needs_every_starter`, `asked_come_first`)
- Unless the search gives up, a starter of yours is left out only if no such puzzle prints it along with your
  earlier printed ones. (`Puzzle.of`) A drawing gets just the requests that name its file. (`read_drawing`)

**Hints**
- Every puzzle has one to three hints, and the first one's board shows just the starters. Each hint is new, is
  true, and follows from its board and the one or two clues that it names. (`Entry`)
- The first hint only rules colors out if no line settles a square, and no row and column do so together.
  (`is_first_choice`)
- The others come at the first chance after a third and two thirds of the open squares, not counting blank
  lines. They show only what's been found by then. (`are_staged`)
- The room that's chosen for a hint fits 3 mm squares up to 50 a side, and is a whole page beyond that.
  (`Frame.of`)

**The book**
- The list of puzzles for its pages has each drawing as often as you gave it, and no puzzle comes before an
  easier one. (`main`, `entries_for`)
- A puzzle's effort counts the clue numbers beside unfinished lines, in each round of solving. (`Entry`)
- The color that's chosen for a solution's blanks is the background's. For a clear one it's white, or if an
  ink is close to white, a gray that's none of the inks. (`blank_color`)

**Cleaning up**
- It loses only blank margins, and those only with `--trim`. The drawing matches each pixel to within the
  `--merge` distance. It uses the background that you gave or that `auto` picks, and any scale that you gave
  as a number. (`clean`)
- Shrinking is refused just for uneven sides or a mixed block, and the search for the largest scale misses
  none. (`shrink`, `largest_scale`) Numbering the colors changes no square, and refuses only a drawing that's
  empty or over the limits. (`Drawing.of_pixels`)
- A puzzle depends only on its drawing and your starters, and not on how it was cleaned. (`Entry.of`)

**Your files**
- A run saves at most one file, whole, and changes no other. The system has first said that it's none of your
  drawings, and that any file it replaces has a name that ends in .html. Another program could still change
  a link just after that check. (`main`, `refusal_to_save`)
- The exit code is 0 or 4 just if the book was saved, apart from messages about the command line, such as
  `--help`. (`main`)

## What's only tested

`stet prove` checks the proofs, and `stet test --scripts` runs the tests. These things have tests alone:

- Reading the files and the options is only tested, including which square a `--starter` means, and whether
  a name ends in .html. So are the warnings, and that a run finishes.
- Which colors are merged, that trimming leaves no margin, that `--scale auto` uses the largest scale, and
  which drawings are refused are compared with a plain model. A cleaned drawing is tested to give the same
  puzzle as one that was drawn that way.
- It's tested on samples that the starters are few, that the search doesn't give up on small drawings, and
  that a drawing with none asked for keeps the starters that it has always had.
- The solver's rounds, where each grade begins, the order of ties, and which line a hint picks and all that it
  tells are only tested. The grades are our own measure, and haven't been tried on readers.
- Drawing the pages is only tested. test/read_back.py builds books in both languages, solves them from the
  shapes on their pages, and checks that nothing overlaps. Other tests check the page references, that pale
  inks can be seen, and that a hint's words are at least 1.8 mm high, except where it rules colors out in a
  line with starters.
- Simulations test that the last book survives a kill, a power cut or a failing disk.

Printing from a browser hasn't been tried, and nor have scripts such as Javanese. NOTES.md has the smaller rules.
