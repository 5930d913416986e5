# Notes

## Open questions
- **How small is "small"?** We take it as at most 100 squares a side and 26 colors, one for each
  letter that labels a color in the book. A larger drawing is refused.
- **May a reader keep notes?** In a puzzle of several colors, a line often shows that a square can't
  be red without showing what it is. We count such notes as reasoning on single lines, so no starter
  is added where they're enough.
- **Does "a few" mean the fewest?** We take it that no starter can be left out. Another choice of
  squares might need fewer.

## Rules that must always hold
1. The numbers beside each row and column are the runs in my drawing.
2. Every puzzle can be finished one row or column at a time, without guessing.
3. A finished puzzle is exactly my drawing. No other picture fits its clues and starters.
4. No starter square remains if the puzzle can be solved that way without it.
5. Each hint follows from what is already known.
6. Each of my drawings is in the book once, and no puzzle comes before an easier one.
7. A run that fails never damages my drawings or my last book.
