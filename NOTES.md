# Notes

## Rules that must always hold
In rules 1 to 6, my drawing is the cleaned one.

1. The numbers beside each row and column are the runs in my drawing.
2. Every puzzle can be finished one row or column at a time, without guessing, and is then exactly my
   drawing. No other picture fits its clues and starters.
3. No starter remains if the puzzle can be solved that way without it, even one that I asked for. The program
   adds none of its own that the puzzle could do without, given all that I asked for and its others.
4. Unless the search gives up, a starter of mine is left out only if no puzzle that meets rules 2 and 3
   prints it along with my earlier printed ones.
5. Every puzzle has a first hint, whose board shows the starters and nothing else. Whatever a hint says is
   new, is true of my drawing, and follows from its board and the clues that it names.
6. Each drawing is in the book as often as I named it, and no puzzle comes before an easier one.
7. Cleaning up loses only blank margins. Enlarged and put back in place, the finished puzzle gives
   every pixel of my file within the merge distance, with blank for background or clear.
8. A cleaned drawing gets the same clues, starters, hints and grade as if I had drawn it that way.
9. A run changes none of my files but the book. It never replaces a drawing, or any file whose own name
   doesn't end in .html, and a run that fails never damages my last book.

## Other rules

### Reading
- If any drawing is refused, each such drawing is reported and no book is written.
- A drawing that has nothing in it once it's cleaned is refused.
- A PNG's colors are taken as they're stored, at 8 bits each, with no color profile applied.
  An animated PNG gives its still picture.
- A PNG is refused as damaged if it gives its palette or its transparency twice, or if its clear color
  has the wrong length.

### Cleaning up
- Clear pixels are blank whatever the background is. Any pixel of the background's color is blank too, even
  inside the drawing.
- Merging keeps the background color first, even if no pixel has it. It takes the other colors from most
  pixels to fewest, with ties in the order that they first appear. Each becomes the first kept color
  whose red, green and blue are each within the distance, or else is kept.
- `--scale N` refuses a drawing whose sides, after any trimming, aren't multiples of N, or that has a
  mixed block. It names the first such block in reading order, by its top left pixel in the file.
  Clear and background pixels may share a block.
- A refusal by `--scale` comes before one for the drawing's size, and that before one for its colors.
- The letters, the table and the warnings go by the cleaned drawing.

### Clues and starters
- Runs of different colors may touch. Runs of one color have a blank between them.
- A reader's notes, such as that a square can't be red, count as reasoning on single lines. No starter
  is added where they're enough.
- It's enough that no starter can be left out, though another choice of squares might need fewer.
- A starter may be a blank square, which is printed as ×.
- In `--starter`, the row and the column are plain digits, and FILE is all before the last colon. The square
  goes to each drawing of that name. Asking twice is the same as asking once.
- A `--starter` of another form, under 1 or for no drawing is a wrong command line, before any file is
  read. One beyond the puzzle's edge refuses that drawing, and the first such that I gave is named.
- Rule 4 holds even if that takes more of the program's own starters, or loses later ones of mine.
- The search gives up after an amount of work that goes by the puzzle's size, and the best puzzle so far is
  printed.
- The count of starters, the warning about more than 10, the effort, the grade, the order and the hints
  go by the puzzle as it's printed.

### Effort and grades
- A puzzle's effort is the count of clue numbers beside unfinished lines, added up over the rounds of
  solving. The 0 of a blank line counts nothing, but a full line counts. Under 100 is easy, under 400
  medium, under 1,000 hard, and the rest expert.
- The first round looks at every line, starting with those that have the least room to spare. A line
  that crosses a changed square goes in the next round, unless it's still waiting for its turn.
- Puzzles with the same effort stay in the order that they were given.

### Hints
- A hint shows the squares that reasoning has settled by then, says where to look, and prints what follows
  upside down.
- A hint names the line that gives the most filled squares, and then the most blank ones.
- If no line settles a square on the printed puzzle, the first hint names a row and a column that
  settle one between them, and says what each allows there. It prefers a filled square, then the
  topmost, then the leftmost.
- If there's no such square either, it names one line, and says which of the puzzle's colors that rules
  out for which open squares. It picks the line that rules out the most of its own clue's colors, and
  then the most in all. A line that rules out one of its own and has no starter comes before the rest.
- The thirds at which the later hints are due count only the open squares whose row and column both have
  something drawn in them.
- A later hint never relies on a reader's notes, or names a line whose clue is 0, though the first may name
  one. It waits for the first step where another line settles a square, and is left out if there's none. It
  shows the squares that earlier hints settled, but none of their notes.

### Pages
- A drawing's title appears only with its solution.
- Colors are lettered in the order that they first appear. A puzzle with one color has no letters, and
  is printed in black until its solution.
- Two colors are close if their red, green and blue each differ by at most 15.
- Puzzles and hints are on white paper. There an ink that's close to white keeps its color, and has a
  frame as well as its letter, unless it's the only ink.
- A solution's blanks take the background's color even where the file's pixels are clear. Where they're gray,
  that gray stands out from the inks as far as it can.
- For a drawing of up to 50 a side, a hint takes a third of a page, a half, two thirds or all of it,
  whichever is the least that gives its board 3 mm squares. Its words go below the board if they can't
  be beside it.
- Hints are in the order of their puzzles, even where that leaves part of a page empty. Each stage has
  its own pages.

### Saving
- It's a wrong command line if `--out` leads through links to a file or a device whose own name doesn't
  end in .html. That comes after unusable drawings and the other refusals of `--out`, and before any
  solving. It's checked again just before the save. A link to a name that's free makes that file.
- If nobody reads the command's list, as after `| head`, the run still succeeds.

### Warnings
Warnings go on standard error, in the order of the puzzles, and don't change the exit code. Each puzzle's
come in this order:

1. One line lists the steps of cleaning up that changed it, if any did. The background counts if it alters
   which pixels are blank, before any merging. The merged count is of the colors that became another, or
   the background. The trimmed size is in pixels, before scaling.
2. Its squares come out under 3 mm on A4.
3. It has the same size as an earlier drawing, and the same color in every square, whatever their titles,
   files, formats or backgrounds. The first such in the book is named.
4. It has more than 10 starters.
5. A starter of mine is left out. Each gets its own warning.
6. There's no `--scale`, and `--scale auto` would take 2 or more. `--scale 1` stops this warning.
7. It repeats no earlier drawing, but is one recolored ink for ink. The first such is named. Two inks that
   trade places count as recolored.
8. An ink is close to the color of its solution's blanks. The first such, by letter, is named. That's so
   even if it has no blank square, which a mistyped `--background` can cause.
