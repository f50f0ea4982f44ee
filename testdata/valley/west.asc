ncols 5
nrows 5
xllcenter 0
yllcenter 0
cellsize 10
NODATA_value -9999
120 116 112 108 104
119 115 111 107 103
118 114 110 -9999 -9999
117 113 109 105 101
116 112 108 104 100
