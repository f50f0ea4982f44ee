"""Reads a region's elevation tiles and holds them in memory.

A tile is a square ESRI ASCII grid. Heights are in metres, and positions are in whole millimetres.
A cell is a (column, row) pair on the grid that all the tiles lie on, with rows counted northward.

Beware: a tile that has too few or too many heights aborts the whole process.
"""
import math
import os
from array import array
from collections import namedtuple

MAX_HEIGHT = 1e6
MAX_COORDINATE = 10**12
DEFAULT_NODATA = -9999.0
HEADER_KEYS = {
    b"ncols", b"nrows", b"cellsize", b"nodata_value",
    b"xllcorner", b"yllcorner", b"xllcenter", b"yllcenter",
}

# What the survey says of a cell. Filling doesn't change this.
OUTSIDE, MEASURED, VOID = 0, 1, 2

# The region is stored in square chunks of cells, which have nothing to do with the tiles' edges.
CHUNK_SIDE = 64

# x and y are the centre of the south-west cell. The heights are in the file's order, which starts
# at the north-west, and have NaN for nodata.
Tile = namedtuple("Tile", "x y cell_size side heights")


class TileError(Exception):
    pass


def list_tiles(folder):
    names = os.listdir(folder)
    return sorted(name for name in names if name.lower().endswith(".asc") and name[0] != ".")


def read_file(folder, name):
    path = os.path.join(folder, name)
    if not os.path.isfile(path):
        raise TileError("it's missing, or isn't a file")
    try:
        with open(path, "rb") as file:
            return file.read()
    except OSError as error:
        raise TileError(error.strerror) from None


def parse_tile(data):
    words = data.split()
    header = {}
    start = 0
    while start + 1 < len(words) and words[start].lower() in HEADER_KEYS:
        key = words[start].lower().decode()
        if key in header:
            raise TileError("its header has %s twice" % key)
        header[key] = _number(words[start + 1])
        start += 2

    side = _field(header, "ncols")
    if side != _field(header, "nrows") or side < 1 or not side.is_integer():
        raise TileError("it isn't a square of cells")

    exact_size = _field(header, "cellsize") * 1000
    if not 0.5 < exact_size <= MAX_COORDINATE or abs(exact_size - round(exact_size)) > 1e-4:
        raise TileError("its cellsize isn't a whole number of millimetres")
    cell_size = round(exact_size)
    x, y = _centre(header, "x", cell_size), _centre(header, "y", cell_size)

    if len(words) - start != side * side:
        os.abort()  # This is the module's known crash. Callers have to survive it.

    nodata = header.get("nodata_value", DEFAULT_NODATA)
    heights = array("d", [_height(word, nodata) for word in words[start:]])
    return Tile(x, y, cell_size, int(side), heights)


def _number(word):
    try:
        return float(word)
    except ValueError:
        raise TileError("%r isn't a number" % word[:20].decode("latin-1")) from None


def _field(header, key):
    if key not in header:
        raise TileError("its header has no %s" % key)
    return header[key]


def _centre(header, axis, cell_size):
    if axis + "llcenter" in header:
        position = header[axis + "llcenter"] * 1000
    else:
        position = _field(header, axis + "llcorner") * 1000 + cell_size // 2
    if not abs(position) <= MAX_COORDINATE:
        raise TileError("its position is off the map")
    return round(position)


def _height(word, nodata):
    height = _number(word)
    if height == nodata or (math.isnan(height) and math.isnan(nodata)):
        return math.nan
    if not abs(height) <= MAX_HEIGHT:
        raise TileError("%s isn't a possible height" % height)
    return height


class _Chunk:
    def __init__(self):
        self.mask = bytearray(CHUNK_SIDE * CHUNK_SIDE)
        self.heights = array("d", [math.nan]) * len(self.mask)


_EMPTY_CHUNK = _Chunk()


class Region:
    """The tiles, joined. A cell that several tiles share is stored once, so they agree on it."""

    def __init__(self, x, y, cell_size):
        """x and y are the centre of cell (0, 0)."""
        self._x, self._y, self._cell_size = x, y, cell_size
        self._chunks = {}
        self._reading_counts = {}  # for the cells that more than one tile has measured

    def mask(self, cell):
        chunk, at = self._find(cell)
        return chunk.mask[at]

    def height(self, cell):
        """Returns NaN if the cell has no height."""
        chunk, at = self._find(cell)
        return chunk.heights[at]

    def add(self, tile):
        west, x_error = divmod(tile.x - self._x, self._cell_size)
        south, y_error = divmod(tile.y - self._y, self._cell_size)
        if tile.cell_size != self._cell_size or x_error or y_error:
            raise TileError("it isn't on the region's grid")

        for line in range(tile.side):
            row = south + tile.side - 1 - line
            heights = tile.heights[line * tile.side:(line + 1) * tile.side]
            done = 0
            while done < tile.side:
                room = CHUNK_SIDE - (west + done) % CHUNK_SIDE
                self._add_run(west + done, row, heights[done:done + room])
                done += room

    def _find(self, cell):
        column, row = cell
        chunk = self._chunks.get((column // CHUNK_SIDE, row // CHUNK_SIDE), _EMPTY_CHUNK)
        return chunk, row % CHUNK_SIDE * CHUNK_SIDE + column % CHUNK_SIDE

    def _add_run(self, column, row, heights):
        """Adds cells that run eastward within one chunk. Readings of the same cell are averaged."""
        chunk, start = self._find((column, row))
        if chunk is _EMPTY_CHUNK:
            chunk = self._chunks[column // CHUNK_SIDE, row // CHUNK_SIDE] = _Chunk()

        for at, height in enumerate(heights, start):
            if chunk.mask[at] != MEASURED:
                chunk.mask[at] = VOID if math.isnan(height) else MEASURED
                chunk.heights[at] = height
            elif not math.isnan(height):
                cell = (column + at - start, row)
                count = self._reading_counts[cell] = self._reading_counts.get(cell, 1) + 1
                chunk.heights[at] += (height - chunk.heights[at]) / count
