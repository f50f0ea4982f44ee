ncols 5
nrows 5
xllcenter 0
yllcenter 0
cellsize 10
NODATA_value -9999
100 102 103 104 104
100 102 101.5 101.5 101.5
100 102 101.5 -9999 101.5
100 102 101.5 101.5 101.5
100 102 101.2 104 101
