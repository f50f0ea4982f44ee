ncols 1
nrows 1
xllcenter 5
yllcenter 0
cellsize 10
9
