title: Batik kawung
s = #a8642a
k = #22304a

k...........k...........k
.sss.....sss.sss.....sss.
.s..s...s..s.s..s...s..s.
.s.k.s.s.k.s.s.k.s.s.k.s.
..s..s.s..s...s..s.s..s..
...sss.sss.....sss.sss...
......k...........k......
...sss.sss.....sss.sss...
..s..s.s..s...s..s.s..s..
.s.k.s.s.k.s.s.k.s.s.k.s.
.s..s...s..s.s..s...s..s.
.sss.....sss.sss.....sss.
k...........k...........k
.sss.....sss.sss.....sss.
.s..s...s..s.s..s...s..s.
.s.k.s.s.k.s.s.k.s.s.k.s.
..s..s.s..s...s..s.s..s..
...sss.sss.....sss.sss...
......k...........k......
...sss.sss.....sss.sss...
..s..s.s..s...s..s.s..s..
.s.k.s.s.k.s.s.k.s.s.k.s.
.s..s...s..s.s..s...s..s.
.sss.....sss.sss.....sss.
k...........k...........k
