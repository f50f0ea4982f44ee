ncols 2
nrows 2
xllcenter 0.000
yllcenter 0.000
cellsize 10.000
NODATA_value -9999
10.000 10.000
10.000 10.000
