#!/bin/sh
# Times the slowest drawings that we know of, which take a minute or so each: scattered squares and
# thin stripes, at 100 by 100. The gate doesn't run this. Run it as `slow/scattered.sh tmp/main`.
set -eu

program=$(realpath "$1")
. "$(dirname "$0")/../test/noise.sh"
folder=$(mktemp -d)
trap 'rm -r "$folder"' EXIT
cd "$folder"

# Diagonal stripes that are one square wide: one of each of two colors, and then three blank ones.
stripes() {
  printf 'a = #c8102e\nb = #1d4e9e\n'
  awk 'BEGIN {
    for (row = 0; row < 100; row++) {
      for (column = 0; column < 100; column++) printf "%s", substr("ab...", (row + column) % 5 + 1, 1)
      printf "\n"
    }
  }'
}

for kind in 'noise 1 30' 'noise 2 40' stripes; do
  $kind > scattered.txt
  started=$(date +%s)
  timeout 300 "$program" scattered.txt --out book.html > out
  grep -q 100x100 out
  [ "$(tail -n 1 book.html)" = '</html>' ]
  echo "$kind: $(($(date +%s) - started)) s"
done

noise 1 30 > scattered.txt
started=$(date +%s)
timeout 300 "$program" scattered.txt $(every_starter scattered.txt) --out book.html > out 2> err
grep -q 100x100 out
echo "noise 1 30, with every square asked for: $(($(date +%s) - started)) s"
