ncols 6
nrows 6
xllcenter 0
yllcenter 0
cellsize 10
NODATA_value -9999
100 100.3 100.6 100.9 101.2 101.3
100 100.3 100.6 100.9 101.2 101.3
100 100.3 100.6 100.9 101.2 101.3
100 100.3 100.6 100.9 101.2 101.3
100 100.3 100.6 100.9 101.2 101.3
100 105 104.2 104.6 103.8 110
