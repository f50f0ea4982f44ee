ncols 3
nrows 3
xllcenter 20.000
yllcenter 0.000
cellsize 10.000
NODATA_value -9999
111.000 112.000 114.000
107.000 112.000 114.000
-9999 112.000 114.000
