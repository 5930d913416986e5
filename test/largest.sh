#!/bin/sh
# Builds a book from the largest drawings: 100 squares a side, with one color and with 26.
set -eu

. "$(dirname "$0")/noise.sh"

noise 1 12 > sparse.txt
noise 26 100 > crowded.txt
noise 26 50 > colorful.txt
"$PROGRAM" sparse.txt crowded.txt colorful.txt --out book.html > out 2> err

[ "$(grep -c 100x100 out)" = 3 ]
[ "$(grep -c 'larger paper' err)" = 3 ]
grep -q '>Puzzle 3<' book.html
[ "$(tail -n 1 book.html)" = '</html>' ]

# Every square of one of them is asked for as a starter. Each is either printed or warned of.
"$PROGRAM" colorful.txt $(every_starter colorful.txt) --out book.html > out 2> err
[ $(($(awk 'NR == 2 { print $5 }' out) + $(grep -c 'left out' err))) = 10000 ]
grep -q '>Look at ' book.html
