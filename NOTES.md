# Notes

## Open questions
- **Is a recolored drawing a repeat?** A red heart and a black one aren't the same drawing, so they get
  no warning. But a puzzle with one color is printed in black, so the two look alike until their
  solutions. The warning could cover that too.

## Rules that must always hold
1. The numbers beside each row and column are the runs in my drawing.
2. Every puzzle can be finished one row or column at a time, without guessing.
3. A finished puzzle is exactly my drawing. No other picture fits its clues and starters.
4. No starter square remains if the puzzle can be solved that way without it.
5. Whatever a hint says is new, is true of my drawing, and follows from its board and the clues that
   it names.
6. Each drawing is in the book as often as I named it, and no puzzle comes before an easier one.
7. A run that fails never damages my drawings or my last book.
8. Every puzzle has a first hint, and its board shows the starters and nothing else.

## Other rules
- A drawing has at most 100 squares a side and 26 colors. A larger one is refused.
- A reader's notes, such as that a square can't be red, count as reasoning on single lines. No starter
  is added where they're enough.
- It's enough that no starter can be left out, though another choice of squares might need fewer.
- A puzzle's effort is the count of clue numbers beside unfinished lines, added up over the rounds of
  solving. The 0 of a blank line counts nothing, but a full line counts. Under 100 is easy, under 400
  medium, under 1,000 hard, and the rest expert.
- The first round looks at every line, starting with those that have the least room to spare. A line
  that crosses a changed square goes in the next round, unless it's still waiting for its turn.
- Puzzles with the same effort stay in the order that they were given.
- Runs of different colors may touch. Runs of one color have a blank between them.
- A starter may be a blank square, which is printed as ×.
- The hints come at the start, after a third of the squares, and after two thirds. Each shows the
  squares that reasoning has settled by then, says where to look, and prints what follows upside down.
- A hint names the line that gives the most filled squares, and then the most blank ones.
- If no line settles a square on the printed puzzle, the first hint names a row and a column that
  settle one between them, and says what each allows there. It prefers a filled square, then the
  topmost, then the leftmost.
- If there's no such square either, it names one line, and says which of the puzzle's colors that rules
  out for which open squares. It picks the line that rules out the most of its own clue's colors, and
  then the most in all. A line that rules out one of its own and has no starter comes before the rest.
- A later hint never relies on a reader's notes. If every next move needs them, its board goes on to
  the first move that doesn't. It shows the squares that earlier hints settled, but none of their notes.
- For a drawing of up to 50 a side, a hint takes a third of a page, a half, two thirds or all of it,
  whichever is the least that gives its board 3 mm squares. Its words go below the board if they can't
  be beside it. A hint for a larger drawing has a page to itself, however small its squares come out.
- Hints are in the order of their puzzles, even where that leaves part of a page empty. Each stage has
  its own pages.
- A drawing's title appears only with its solution.
- Colors are lettered in the order that they first appear. A puzzle with one color has no letters, and
  is printed in black until its solution.
- Pure white is blank in text drawings too. Blank margins are kept.
- A drawing with nothing in it, or with a partly transparent pixel, is refused.
- A PNG's colors are taken as they're stored, at 8 bits each, with no color profile applied.
  An animated PNG gives its still picture.
- A PNG is refused as damaged if it gives its palette or its transparency twice, or if its clear color
  has the wrong length.
- If any drawing is refused, each such drawing is reported and no book is written.
- `--out` has to end in .html, and replaces a book that's already there.
- A puzzle whose squares come out under 3 mm on A4 is still published, with a warning.
- So is a puzzle with more than 10 starters. Exactly 10 gets no warning.
- Two drawings are the same if they have the same size and the same color in every square, whatever
  their titles, files or formats. Both stay in the book, and a warning about each later one names the
  first in the book.
- Warnings go on standard error before the command's list, in the order of the puzzles. They don't
  change the exit code.
- If nobody reads the command's list, as after `| head`, the run still succeeds.
