ncols 5
nrows 5
xllcenter 40
yllcenter 0
cellsize 10
NODATA_value -9999
105 107 110 113 116
-9999 106 109 112 115
-9999 105 108 111 114
101 104 107 110 113
100 103 106 109 112
