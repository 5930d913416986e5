c = #f5ecd7
d = #f4ebd9
w = #ffffff
k = #010101
ccccccccccccccccccccccccccccccccccc
ccccccccccccccccccccdcccccccccccccc
ccccccccccccccccccccccccccccccccccc
cccwwccccccccccwwcccccccccccccccccc
cccwwccccccccccwwcccccccccccccccccc
cccwwwwccccccwwwwcccccccccccccccccc
cccwwwwccccccwwwwcccccccccccccccccc
cccwwwwwwwwwwwwwwcccccccccccccccccc
cccwwwwwwwwwwwwwwcccccccccccccccccc
cccwwk#wwwwww##wwcccccccccccccccccc
cccww##wwwwww##wwcccccccccccccccccc
cccwwwwwwwwwwwwwwcccccccc####cccccc
cccwwwwwwwwwwwwwwcccccccc####cccccc
cccwwwwww##wwwwwwcccccc##cccc##cccc
cccwwwwww##wwwwwwcccccc##cccc##cccc
cccccwwwwwwwwwwcccccccccccccc##cccc
cccccwwwwwwwwwwcccccccccccccc##cccc
cccccccwwwwwwwwcccccccccccc##cccccc
cccccccwwwwwwwwcccccccccccc##cccccc
cccccwwwwwwwwwwwwcccccccccc##cccccc
cccccwwwwwwwwwwwwcccccccccc##cccccc
cccccwwwwwwwwwwwwwwcccccc##cccccccc
cccccwwwwwwwwwwwwwwcccccc##cccccccc
cccccwwwwwwwwwwwwwwwwcccc##cccccccc
cccccwwwwwwwwwwwwwwwwcccc##cccccccc
cccccwwwwccwwwwwwwwwwcccc##cccccccc
cccccwwwwccwwwwwwwwwwcccc##cccccccc
cccccwwwwccwwwwwwwwwwcccc##cccccccc
cccccwwwwccwwwwwwwwwwcccc##cccccccc
cccccwwwwccwwwwwwwwwwcc##cccccccccc
cccccwwwwccwwwwwwwwwwcc##cccccccccc
cccwwwwwwccwwwwwwwwwwwwcccccccccccc
cccwwwwwwccwwwwwwwwwwwwcccccccccccc
ccccccccccccccccccccccccccccccccccc
ccccccccccccccccccccccccccccccccccc
