title: Pinisi
s = #e8a33d
k = #5b3420
b = #2a7fc1
r = #d7263d

.......krr..........
.......k......krr...
......sk......k.....
.....ssks....sks....
....sssksss..skss...
...ssssksss.ssksss..
..ssssskssssssksss..
.ssssssksssssskssss.
sssssssk.sssssk.ssss
.......k......k.....
kk.....k......k..kkk
.kkkkkkkkkkkkkkkkkk.
..kk.kk.kk.kk.kkkk..
...kkkkkkkkkkkkkk...
bb..bbbb..bbbb..bbbb
.bbbb..bbbb..bbbb..b
