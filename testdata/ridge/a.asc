ncols 5
nrows 5
xllcenter 0
yllcenter 0
cellsize 10
NODATA_value -9999
104 106 108 106 103
103 105 107 105 102
102 104 106 104 101
101 103 105 103 100
100 102 104 102 99
