ncols 5
nrows 5
xllcenter 0
yllcenter 0
cellsize 10
NODATA_value -9999
50 50.2 49.9 50.1 50
50 50.2 49.9 50.1 50
50 50.2 49.9 50.1 50
50 50.2 49.9 50.1 50
50 50.2 49.9 50.1 50
