#!/bin/sh
# Tests the output and exit codes of the built program, $PROGRAM. It runs in an empty folder.
set -eu

# Runs a command, saves what it prints in the files out and err, and checks its exit code.
expect_exit() {
  expected_code=$1
  shift
  code=0
  "$@" > out 2> err || code=$?
  if [ "$code" != "$expected_code" ]; then
    echo "$*: expected exit code $expected_code, but got $code: $(cat err)"
    exit 1
  fi
}

expect_text() {
  grep -qF -- "$2" "$1" || { echo "expected '$2' in $1, but got: $(cat "$1")"; exit 1; }
}

printf '.#\n#.\n' > slash.txt
expect_exit 0 "$PROGRAM" slash.txt --out book.html
expect_text out 'slash'
expect_text book.html 'Puzzle 1'

expect_exit 1 "$PROGRAM" missing.txt --out book.html
expect_text err 'no such file or folder'

# A save follows a link, so this one would replace the drawing.
ln -s slash.txt link.html
expect_exit 2 "$PROGRAM" slash.txt --out link.html
expect_text err 'one of the drawings'
[ "$(cat slash.txt)" = "$(printf '.#\n#.')" ]

# Nor does it replace a file that this run doesn't read, or write to a device.
cp slash.txt other.txt
ln -s /dev/null device.html
for name in link.html device.html; do
  expect_exit 2 "$PROGRAM" other.txt --out "$name"
  expect_text err "--out is a link to a file that doesn't end in .html"
done

# A link to a book works. A hard link is a name of the file's own, and its other name is left alone.
ln -s book.html latest.html
ln slash.txt hard.html
for name in latest.html hard.html; do expect_exit 0 "$PROGRAM" other.txt --out "$name"; done
expect_text book.html 'other'
expect_text hard.html 'other'
cmp slash.txt other.txt

# A link is turned to a drawing while the program is busy. The pipe says when it has begun.
. "$(dirname "$0")/noise.sh"
mkfifo slow.txt
"$PROGRAM" slow.txt --out latest.html > out 2> err &
noise 1 12 | head -n 60 > slow.txt
sleep 0.2
ln -sf slash.txt latest.html
wait
cmp slash.txt other.txt

# If nobody reads the table, as after `| head`, the run still succeeds and gives its warnings.
printf '%059d\n' 0 | tr 0 '#' > wide.txt
mkfifo unread
exec 3<> unread 4> unread 3<&-
expect_exit 0 sh -c '"$PROGRAM" wide.txt --out unread.html >&4'
exec 4>&-
expect_text err 'larger paper'
expect_text unread.html 'Puzzle 1'

# On a terminal, which shows both streams, every warning comes before the table.
"$PROGRAM" wide.txt wide.txt --out book.html > both 2>&1
[ "$(awk '{ printf "%s ", $1 }' both)" = 'nonogram-book: nonogram-book: nonogram-book: No. 1 2 ' ]

# If the table is lost, the run says that the book was saved all the same.
expect_exit 4 sh -c '"$PROGRAM" wide.txt --out full.html > /dev/full'
expect_text err 'larger paper'
expect_text err 'the book was saved'
expect_text full.html 'Puzzle 1'

# Every drawing of a long book is listed, and has its puzzle and its solution.
for number in $(seq 200); do printf '#.\n##\n' > "art$number.txt"; done
expect_exit 0 "$PROGRAM" art*.txt --out long.html
[ "$(grep -c ' art[0-9]* ' out)" = 200 ]
[ "$(grep -o '>Puzzle [0-9]*<' long.html | sort -u | wc -l)" -eq 200 ]
[ "$(grep -o '\. art[0-9]*<' long.html | sort -u | wc -l)" -eq 200 ]
expect_text long.html '>200 picture puzzles<'

expect_exit 0 "$PROGRAM" --help
expect_text out usage
