title: Kopi tubruk

..#..#....
.#..#.....
..#..#....
..........
########..
#.########
#.######.#
#.########
.######...
##########
