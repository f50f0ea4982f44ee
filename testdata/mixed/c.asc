ncols 1
nrows 1
xllcenter -10
yllcenter 0
cellsize 10
2
