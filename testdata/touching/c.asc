ncols 2
nrows 2
xllcenter 0.000
yllcenter 20.000
cellsize 10.000
NODATA_value -9999
30.000 30.000
30.000 30.000
