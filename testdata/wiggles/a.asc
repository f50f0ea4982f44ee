ncols 7
nrows 7
xllcenter 0
yllcenter 0
cellsize 10
NODATA_value -9999
100 100.6 100.3 103 102.2 102.5 101
100 100.6 100.3 103 102.2 102.5 101
100 100.6 100.3 103 102.2 102.5 101
100 100.6 100.3 103 102.2 102.5 101
100 100.6 100.3 103 102.2 102.5 101
100 100.6 100.3 103 102.2 102.5 101
100 100.6 100.3 103 102.2 102.5 101
