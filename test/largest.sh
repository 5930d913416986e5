#!/bin/sh
# Builds a book from the largest drawings: 100 squares a side, with one color and with 26.
set -eu

# Scatters so many colors over so many percent of the squares. Noise needs the most starters.
noise() {
  awk -v inks="$1" -v percent="$2" 'BEGIN {
    for (ink = 0; ink < inks; ink++) printf "%c = #%02x4080\n", 97 + ink, 9 * ink
    seed = 1
    for (square = 1; square <= 10000; square++) {
      seed = seed * 16807 % 2147483647
      if (seed % 100 < percent) printf "%c", 97 + int(seed / 100) % inks; else printf "."
      if (square % 100 == 0) printf "\n"
    }
  }'
}

noise 1 12 > sparse.txt
noise 26 100 > crowded.txt
noise 26 50 > colorful.txt
"$PROGRAM" sparse.txt crowded.txt colorful.txt --out book.html > out 2> err

[ "$(grep -c 100x100 out)" = 3 ]
[ "$(grep -c 'larger paper' err)" = 3 ]
grep -q '>Puzzle 3<' book.html
[ "$(tail -n 1 book.html)" = '</html>' ]
