ncols 3
nrows 3
xllcenter 0.000
yllcenter 0.000
cellsize 10.000
NODATA_value -9999
100.000 104.000 110.000
100.000 104.000 -9999
100.000 104.000 108.000
