# Reviews

Since these reviews, both bugs have been fixed, and so have gaps 4 and 6 of the first and gap 1 of the
second. The owner has settled gap 2 of the first: a needless asked starter stays out.

## 2027-01-09, after `--starter`

### What was tried
- 1,200 drawings, random or from examples/, with up to five sets of asked starters each. Every puzzle
  and hint was read back off its page and solved by test/reasoning.py. Rules 1 to 5, 8 and 11 held, and
  so did the table and the warnings of starters left out.
- Every ordered pair of open squares on the cat, the kite and the boat, as asked starters.
- A book of 200 drawings, with and without cleaning up, against the build from before `--starter`. It's
  the same byte for byte.
- Odd `--starter` values, file names with colons, commas or bad UTF-8, a byte order mark, CR LF, markup
  and control characters in titles, a PNG cut at every byte, and 3,000 PNGs with a changed chunk.
- Drawings from a pipe, `--out` as a link or a folder, a full output, and eight runs saving one book.
- Stripes, lattices, rings and noise from 20 to 70 a side, and stripes at 100, for time.

No panic, wrong puzzle or wrong hint turned up. The pages weren't seen in a browser.

### Bugs
Both are in which of the artist's starters are printed. Each starter that's lost does get a warning.
Squares are ROW,COLUMN, and the commands are run in examples/.

**1. Two asked starters are both left out, though either could be printed.**

    nonogram-book kucing.txt --out book.html --starter kucing.txt:9,15 --starter kucing.txt:10,15

- Right: 9,15 is printed. NOTES.md says that the program looks for squares that leave hers needed, "even
  if that takes more of them". README.md excuses only a square that has none, or a large or scattered
  drawing. With 9,15 alone, the program itself prints 9,15 with 7,12 7,13 8,14 9,12 10,12 13,14 13,15.
  That puzzle meets rule 4, and meets rule 11 given both of her squares.
- Seen: it warns of both, and prints 5,13 8,14 10,13, as if she had asked for nothing. The other order
  does the same, though 10,15 alone is printed too.

**2. Where either of two asked starters could go, the earlier one does.**

    nonogram-book kucing.txt --out book.html --starter kucing.txt:8,13 --starter kucing.txt:8,14

- Right: 8,13 is printed. README.md says "If either of two of yours could go, the later one does", and
  NOTES.md says the same. The puzzle with 5,13 8,13 14,12, which the program prints for 8,13 alone, meets
  rule 4, and meets rule 11 given both of her squares. It has no more starters.
- Seen: it leaves out 8,13, and prints 5,13 8,14 10,13. The same goes for at least 23 of the cat's 1,560
  pairs, and 15 of the kite's 992, such as 10,5 and then 12,5 in layang-layang.txt.

### Named gaps, for the owner to decide
1. **The search gives up on drawings that suit A4, and the warning doesn't say so.** On three rings at
   30 by 30, the program picks 36 starters. Ask for just one of those same squares, and in 8 cases it's
   left out. For 2,8 that takes 0.1 s, and the warning is the one for a square that could never be a
   starter. Should it try harder, or at least say that it gave up?

       python3 -c 'for y in range(30): print("".join(".#"[any(abs(((x-14.5)**2+(y-14.5)**2)**.5-r)<.5 for r in (5,10,14))] for x in range(30)))' > rings.txt
       nonogram-book rings.txt --out book.html --starter rings.txt:2,8

2. **A starter that she asks for is left out if it's needless,** as for `kucing.txt:1,2`. This is the open
   question in NOTES.md. Printing all that she asks for would also end both bugs and the gap above.
3. **A wrong guess by `auto` gives a different picture, and the run succeeds.** A black diagonal on white
   comes out inverted by `--background auto`. The only sign is the line `background #000000`.
4. **A nearly white ink on a clear background can't be seen in its solution.** Only pure white gets gray
   blanks, so #fefefe is printed on white, with no warning.
5. **A drawing of 100 by 100 can take minutes, in silence.** Diagonal stripes in two colors took 118 s.
6. **`--out` follows a link, and only this run's drawings are protected.** With book.html a link to
   kucing.txt, a book of hati.txt alone replaced the cat. NOTES.md says "No run changes my files".

## 2027-01-09, a second look

No new bug turned up. The two above are still there.

### What was tried
- Pages as pictures, drawn by librsvg in both languages: the cover, instructions, puzzles, all three kinds
  of hint, and solutions, with white and pale inks. There was no browser, so printing is still untried.
- 4,000 small PNGs under mixed `--background`, `--merge`, `--trim` and `--scale`, against a separate model.
  The solutions, refusals, lists of steps and warnings of enlargement all agreed.
- PNG reading against libpng: 144 files from other programs, and 1,500 made in every color type and depth,
  interlaced or not, and compressed and split in many ways.
- The contents, page numbers and page references of 40 books of up to 150 drawings of mixed sizes.
- 1,200 hints for drawings of up to 26 colors, some with asked starters, read back off their pages. All
  were right, and the smallest type was 2 mm.
- Every open square of six examples as a lone `--starter`. For 17 of those that were left out, a separate
  random search found no puzzle that needs them either. Also `--starter` after trimming and scaling.
- The examples mirrored, turned and on blank canvases, and every Unicode character in a title.
- Odd option values, closed outputs, a slow reader of 3,000 warnings, a save that fails partway, `--out`
  as a hard link, and the book as a drawing. One, two and four cores gave the same book.
- For time, the search for starters at 12 to 50 a side, which added at most 2 s, 96 striped patterns at 45,
  200 drawings with `--merge`, and 20 files of 4,095 pixels a side.

### Gaps, for the owner to decide
Each of these keeps to NOTES.md, or isn't covered by it. The commands are run in examples/.

1. **Blank margins can use up all three hints.** They count among the squares that make a hint due. With
   the heart on 32 by 32, the hints name rows 1, 12 and 28, and each says "Its clue is 0". With the cat on
   64 by 64, the third hint's board has nothing filled but the starters. There's no warning, and `--trim`
   avoids it. Should blank lines count toward the stages, or be named by a hint?

       python3 -c 'for r in [""]*13 + open("hati.txt").read().split()[2:] + [""]*14: print(r.center(32, "."))' > canvas.txt
       nonogram-book canvas.txt --out book.html

2. **Even one square of margin can raise the grade.** With a blank border, the kite goes from 76, easy, to
   108, medium, and Borobudur from 163 to 301. Again `--trim` avoids it, but README.md doesn't say that
   margins affect the grade.
3. **A large drawing's hints can have squares under 3 mm, with no warning.** The warning goes by the puzzle
   page alone. This puzzle has 3.03 mm squares, and its hints 2.2 mm.

       python3 -c 'for y in range(77): print("#"*57 if y else "#" + "."*56)' > tall.txt
       nonogram-book tall.txt --out book.html

4. **A long title shrinks without limit over its solution.** "Kucing putih di atas atap rumah nenek pada
   malam bulan purnama" is set at 1.6 mm, which is under 5 points, with no warning.
5. **A missing folder in `--out` is reported only after all the solving.** For stripes at 70 by 70, that
   lost 20 s of work.
