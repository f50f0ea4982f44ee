ncols 4
nrows 4
xllcenter 0.000
yllcenter 0.000
cellsize 10.000
NODATA_value -9999
31.000 30.000 -9999 -9999
31.000 30.000 -9999 -9999
31.000 30.000 -9999 -9999
31.000 30.000 -9999 -9999
