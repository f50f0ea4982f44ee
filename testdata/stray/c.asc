ncols 2
nrows 2
xllcenter 20.000
yllcenter 0.000
cellsize 10.000
NODATA_value -9999
12.000 12.000
12.000 12.000
