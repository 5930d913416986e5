title: Layang-layang
r = #d7263d
y = #f6c026
b = #1d4e9e

.......ry...
......rryy..
.....rrryyy.
....rrrryyyy
....yyyyrrrr
.....yyyrrr.
......yyrr..
.......yr...
.......b....
.b....b.....
b.b..b......
...bb.......
