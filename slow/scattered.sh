#!/bin/sh
# Times the slowest drawings that we know of, which take about a minute each: one or two colors
# scattered over 100 by 100. The gate doesn't run this. Run it as `slow/scattered.sh tmp/main`.
set -eu

program=$(realpath "$1")
. "$(dirname "$0")/../test/noise.sh"
folder=$(mktemp -d)
trap 'rm -r "$folder"' EXIT
cd "$folder"

for kind in '1 30' '2 40'; do
  noise $kind > scattered.txt
  started=$(date +%s)
  timeout 300 "$program" scattered.txt --out book.html > out
  grep -q 100x100 out
  [ "$(tail -n 1 book.html)" = '</html>' ]
  echo "noise $kind: $(($(date +%s) - started)) s"
done
