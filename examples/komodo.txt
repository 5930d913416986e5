title: Komodo

.......................###....
......................#...#...
......................#...#...
.......................###....
..............................
....####......................
..###.####....................
.##########...########........
#...################.###......
.#....######.###.########.....
#.#....####################...
........#######.###.########..
.........###############..###.
.........###..#####..###...##.
........###....##...###.....##
........##.....##...##......##
......####...###..####.....##.
.........................###..
..#..#.............#######....
##############################
