ncols 2
nrows 2
xllcenter 20.000
yllcenter 20.000
cellsize 10.000
NODATA_value -9999
90.000 90.000
90.000 90.000
