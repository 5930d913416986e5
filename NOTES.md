# Notes

## Open questions
None.

## Rules that must always hold
1. The numbers beside each row and column are the runs in my drawing.
2. Every puzzle can be finished one row or column at a time, without guessing.
3. A finished puzzle is exactly my drawing. No other picture fits its clues and starters.
4. No starter square remains if the puzzle can be solved that way without it.
5. Whatever a hint says is new, is true of my drawing, and follows from its board and the clues that
   it names.
6. Each drawing is in the book as often as I named it, and no puzzle comes before an easier one.
7. A run that fails never damages my drawings or my last book.
8. Every puzzle has a first hint, and its board shows the starters and nothing else.
9. Cleaning up loses only blank margins. Enlarged and put back in place, the finished puzzle gives
   every pixel of my file within the merge distance, with blank for background or clear.
10. A cleaned drawing gets the same clues, starters, hints and grade as if I had drawn it that way.
11. My starters come first. The program adds none of its own that the puzzle could do without, given all
    that I asked for and its others.
12. A drawing for which I ask no starter gets the same puzzle, effort and grade as it did before there was
    `--starter`, and the same hints too if it has no blank line.
13. A run never replaces a file whose own name doesn't end in .html.
14. Unless the search gives up, a starter of mine is left out only if no allowed puzzle prints it along with
    my earlier printed ones.

In rules 1 to 8, my drawing is the cleaned one. Rule 4 covers the starters that I ask for too, so a needless
one of mine stays out, with a warning. A puzzle is allowed if it meets rules 2, 4 and 11.
No run changes my files.

## Other rules
- A file has at most 4,096 pixels a side, and its cleaned drawing at most 100 squares a side and 26
  colors. A larger one is refused. The letters, the table and the warnings go by the cleaned drawing too.
- Cleaning up goes in the order `--background`, `--merge`, `--trim`, `--scale`, on every drawing.
- The background is white unless it's given. It and clear pixels are blank, and any other color is an
  ink. `auto` takes only clear if any pixel is clear, and otherwise the top left pixel's color.
- Merging keeps the background color first, even if no pixel has it. It takes the other colors from most
  pixels to fewest, with ties in the order that they first appear. Each becomes the first kept color
  whose red, green and blue are each within the distance, or else is kept.
- `--scale N` refuses a drawing whose sides, after any trimming, aren't multiples of N, or that has a
  mixed block. It names the first such block in reading order, by its top left pixel in the file.
  Clear and background pixels may share a block. `auto` takes the largest N that isn't refused.
- A refusal by `--scale` comes before one for the drawing's size, and that before one for its colors.
- Two colors are close if their red, green and blue each differ by at most 15.
- A solution's blanks take the background color, even where the file's pixels are clear. A clear
  background is white there, or if an ink is close to white, a gray that's none of the inks and stands
  out from them as far as it can.
- Puzzles and hints are on white paper. There an ink that's close to white keeps its color, and has a
  frame as well as its letter, unless it's the only ink, which is printed in black.
- A puzzle gets one warning if any ink is close to the color of its solution's blanks, which names the
  first such by letter. That's so even if it has no blank square, which a mistyped `--background` can cause.
- A reader's notes, such as that a square can't be red, count as reasoning on single lines. No starter
  is added where they're enough.
- It's enough that no starter can be left out, though another choice of squares might need fewer.
- `--starter FILE:ROW,COLUMN` counts from 1 on the printed puzzle, in plain digits. FILE is all before the
  last colon, spelled as it is among the drawings, and the square goes to each drawing of that name.
  Asking twice is the same as asking once.
- A `--starter` of another form, under 1 or for no drawing is a wrong command line, before any file is
  read. One beyond the puzzle's edge refuses that drawing, and the first such that I gave is named.
- My starters are taken in the order that I gave them. Each is printed if some allowed puzzle prints it
  along with my earlier printed ones, even if that takes more of the program's own, or loses later ones of mine.
- The search gives up after an amount of work that goes by the puzzle's size, and the best puzzle so far is
  printed. Each of mine that's left out gets the same warning, whether or not the search gave up.
- The count of starters, the warning about more than 10, the effort, the grade, the order and the hints
  go by the puzzle as it's printed.
- A puzzle's effort is the count of clue numbers beside unfinished lines, added up over the rounds of
  solving. The 0 of a blank line counts nothing, but a full line counts. Under 100 is easy, under 400
  medium, under 1,000 hard, and the rest expert.
- The first round looks at every line, starting with those that have the least room to spare. A line
  that crosses a changed square goes in the next round, unless it's still waiting for its turn.
- Puzzles with the same effort stay in the order that they were given.
- Runs of different colors may touch. Runs of one color have a blank between them.
- A starter may be a blank square, which is printed as ×.
- The hints come at the start, after a third of the squares, and after two thirds. Each shows the
  squares that reasoning has settled by then, says where to look, and prints what follows upside down.
- The thirds count only the open squares whose row and column both have something drawn in them.
- The second and third hints never name a line whose clue is 0, though the first may. If no other line
  settles a square, the hint waits for the first step where one does, and is left out if there's none.
- A hint names the line that gives the most filled squares, and then the most blank ones.
- If no line settles a square on the printed puzzle, the first hint names a row and a column that
  settle one between them, and says what each allows there. It prefers a filled square, then the
  topmost, then the leftmost.
- If there's no such square either, it names one line, and says which of the puzzle's colors that rules
  out for which open squares. It picks the line that rules out the most of its own clue's colors, and
  then the most in all. A line that rules out one of its own and has no starter comes before the rest.
- A later hint never relies on a reader's notes. If every next move needs them, its board goes on to
  the first move that doesn't. It shows the squares that earlier hints settled, but none of their notes.
- For a drawing of up to 50 a side, a hint takes a third of a page, a half, two thirds or all of it,
  whichever is the least that gives its board 3 mm squares. Its words go below the board if they can't
  be beside it. A hint for a larger drawing has a page to itself, however small its squares come out.
- Hints are in the order of their puzzles, even where that leaves part of a page empty. Each stage has
  its own pages.
- A drawing's title appears only with its solution.
- Colors are lettered in the order that they first appear. A puzzle with one color has no letters, and
  is printed in black until its solution.
- In a text drawing, a character is a pixel and a dot is clear. Blank margins are kept without `--trim`.
- A drawing that has nothing in it once it's cleaned, or a partly transparent pixel, is refused.
- A PNG's colors are taken as they're stored, at 8 bits each, with no color profile applied.
  An animated PNG gives its still picture.
- A PNG is refused as damaged if it gives its palette or its transparency twice, or if its clear color
  has the wrong length.
- If any drawing is refused, each such drawing is reported and no book is written.
- `--out` has to end in .html, and replaces a book that's already there.
- It's a wrong command line if `--out` leads through links to a file or a device whose own name doesn't
  end in .html. That comes after unusable drawings and the other refusals of `--out`, and before any
  solving. It's checked again just before the save. A link to a name that's free makes that file.
- A puzzle whose squares come out under 3 mm on A4 is still published, with a warning.
- So is a puzzle with more than 10 starters. Exactly 10 gets no warning.
- Two drawings are the same if they have the same size and the same color in every square, whatever
  their titles, files, formats or backgrounds. Both stay in the book, and a warning about each later one
  names the first in the book.
- A drawing that repeats no earlier one, but is one recolored ink for ink, gets a warning that names the
  first such. Two inks that trade places count as recolored.
- Without `--scale`, a puzzle gets a warning if `--scale auto` would take 2 or more. `--scale 1` stops that.
- A puzzle's warnings are in the order: small squares, same drawing, many starters, starters left out,
  enlarged, recolored, an ink that's hard to see.
- Before them, one line lists the steps of cleaning up that changed it, if any did. The background
  counts if it alters which pixels are blank, before any merging. The merged count is of the colors
  that became another, or the background. The trimmed size is in pixels, before scaling.
- Warnings go on standard error before the command's list, in the order of the puzzles. They don't
  change the exit code.
- If nobody reads the command's list, as after `| head`, the run still succeeds.
