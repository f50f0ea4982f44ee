ncols 1
nrows 1
xllcenter 0
yllcenter 0
cellsize 20
9
