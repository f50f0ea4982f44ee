"""Reads a region's elevation tiles, holds them in memory and fills their voids.

parsing.py reads a tile, region.py stores its cells, and filling.py gives the voids their heights.
draining.py decides which water has to get through a fill, with the help of pools.py, and
channels.py digs the way.

Heights are in metres, and positions are in whole millimetres.
A cell is a (column, row) pair on the grid that all the tiles lie on, with rows counted northward.
A void is a group of nodata cells that touch, and its rim is the measured cells that touch it. Both
include diagonals, and ignore the tiles' edges.

Beware: a tile that has too few or too many heights aborts the whole process.
"""
from .filling import fill_voids
from .parsing import TileError, list_tiles, parse_tile, read_file
from .region import MEASURED, OUTSIDE, VOID, Region
