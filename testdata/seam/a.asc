ncols 3
nrows 3
xllcenter 0
yllcenter 0
cellsize 10
NODATA_value -9999
104 100 100
104 100 -9999
104 100 100
