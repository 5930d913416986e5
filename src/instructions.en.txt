Each grid hides a picture. The numbers beside a row or above a column give the lengths of its runs
of filled squares, in order. Between two runs there is at least one blank square. A 0 means that the
whole line is blank.

In a puzzle with several colors, each number has the color and the letter of its run. Runs of the
same color still need a blank square between them, but runs of different colors may touch.

Some puzzles begin with a few starter squares. A painted one is part of the picture, and one with a
× is blank.

You never have to guess. Take one row or column, and think of all the ways in which its runs could
fit. If a square is the same in all of them, mark it. For example, a run of 4 in a row of 5 always
covers the middle three squares. Then go on to the lines that cross what you have marked.

With several colors, also note what a square can't be. If its row rules out color A and its column
rules out color B, only one choice may be left.

If you get stuck, there are up to three stages of hints. Each shows how far you can get by that
stage, and points to a line that gives more. Try that line before you turn the book upside down for
the answer. Count squares from the left in a row, and from the top in a column.

A first hint starts from the puzzle as it is printed. If no line settles a square by itself, the hint
points to a row and a column, which together settle the square where they cross. If there is no
such square, it points to one line, and says which colors that line rules out for which squares.
