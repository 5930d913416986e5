title: Hati

.#.#.
#####
#####
.###.
..#..
