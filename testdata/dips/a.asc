ncols 4
nrows 4
xllcenter 0
yllcenter 0
cellsize 10
NODATA_value -9999
100 102 101.501 104
100 102 101.501 104
100 102 101.501 104
100 102 101.5 104
