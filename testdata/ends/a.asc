ncols 5
nrows 5
xllcenter 0.000
yllcenter 0.000
cellsize 10.000
NODATA_value -9999
100.000 99.700 105.000 102.000 102.300
100.000 99.700 105.000 102.000 102.300
100.000 99.700 105.000 102.000 102.300
100.000 100.400 100.000 100.000 100.000
100.000 103.000 102.600 100.000 100.000
