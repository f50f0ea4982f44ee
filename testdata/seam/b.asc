ncols 3
nrows 3
xllcenter 20
yllcenter 0
cellsize 10
NODATA_value -9999
100 100 97
-9999 100 97
100 100 97
