# Scatters so many colors over so many percent of the squares. Noise needs the most starters.
noise() {
  awk -v inks="$1" -v percent="$2" 'BEGIN {
    for (ink = 0; ink < inks; ink++) printf "%c = #%02x4080\n", 97 + ink, 9 * ink
    seed = 1
    for (square = 1; square <= 10000; square++) {
      seed = seed * 16807 % 2147483647
      if (seed % 100 < percent) printf "%c", 97 + int(seed / 100) % inks; else printf "."
      if (square % 100 == 0) printf "\n"
    }
  }'
}

# Asks for each square of such a drawing as a starter, in a scattered order.
every_starter() {
  awk -v file="$1" 'BEGIN {
    for (turn = 0; turn < 10000; turn++) {
      square = turn * 7919 % 10000
      printf "--starter=%s:%d,%d\n", file, int(square / 100) + 1, square % 100 + 1
    }
  }'
}
