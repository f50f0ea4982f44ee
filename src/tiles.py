"""The Python side of tiles.stet, which passes each call on to the old module."""
import math
import os

import demtiles
from stet import Cell, Grid, Point, Unavailable


def list_names(folder):
    try:
        return [os.fsencode(name) for name in demtiles.list_tiles(folder)]
    except OSError as error:
        raise Unavailable(f"the folder can't be read: {error.strerror}") from None


def inspect(folder, name):
    tile = _read_tile(folder, name)
    return Grid(Point(tile.x, tile.y), tile.cell_size)


class TileSet:
    def __init__(self, region):
        self._region = region

    @staticmethod
    def open(folder, grid, names):
        region = demtiles.Region(grid.origin.x, grid.origin.y, grid.cell_size)
        for name in names:
            region.add(_read_tile(folder, name))
        region.fill_voids()
        return TileSet(region)

    def cells(self, indexes):
        return [_describe(self._region, (index.column, index.row)) for index in indexes]


def _read_tile(folder, name):
    try:
        return demtiles.parse_tile(demtiles.read_file(folder, os.fsdecode(name)))
    except demtiles.TileError as error:
        raise Unavailable(str(error)) from None


def _describe(region, cell):
    height, floor = region.height(cell), region.floor(cell)
    is_filled, mask = floor is not None, region.mask(cell)
    if math.isnan(height) and not is_filled and mask != demtiles.MEASURED:
        return None
    return Cell(height, is_filled, mask == demtiles.VOID, floor)
