title: Stupa Borobudur

..........#..........
..........#..........
.........###.........
.........###.........
.........###.........
........#####........
........#...#........
......#########......
.....##.#####.##.....
....##...#.#...##....
....###.#####.###....
...#.#####.#####.#...
...##.#.#####.#.##...
...###...#.#...###...
...####.#####.####...
..#################..
..#...............#..
.###################.
.#.#.#.#.#.#.#.#.#.#.
#####################
