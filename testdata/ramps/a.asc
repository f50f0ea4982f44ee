ncols 8
nrows 8
xllcenter 0
yllcenter 0
cellsize 10
NODATA_value -9999
100 101.004 102.009 103.509 102.504 102.5 101.496 99.992
100 101.004 102.009 103.509 102.504 102.5 101.496 99.992
100 101.004 102.009 103.509 102.504 102.5 101.496 99.992
100 101.004 102.009 103.509 102.504 102.5 101.496 99.992
100 101.004 102.009 103.509 102.504 102.5 101.496 99.992
100 101.004 102.009 103.509 102.504 102.5 101.496 99.992
100 101.004 102.009 103.509 102.504 102.5 101.496 99.992
100 101.004 102.009 103.509 102.504 102.5 101.496 99.992
