title: Kucing

.#.....#.......
.##...##.......
.#######.......
.#.###.#.......
.#######....##.
.###.###...#..#
..#####.......#
...####......#.
..######.....#.
..#######...#..
..########..#..
..##.#####..#..
..##.#####..#..
..##.#####.#...
.###.######....
