"""Joins the tiles, and holds their cells in memory."""
import math
from array import array
from decimal import Decimal

from .cells import neighbors
from .parsing import TileError

# What the survey says of a cell. Filling doesn't change this.
OUTSIDE, MEASURED, VOID = 0, 1, 2

# The region is stored in square chunks of cells, which have nothing to do with the tiles' edges.
CHUNK_SIDE = 64


class _Chunk:
    def __init__(self):
        self.mask = bytearray(CHUNK_SIDE * CHUNK_SIDE)
        self.heights = array("d", [math.nan]) * len(self.mask)
        self.floors = None  # for each filled cell, the lowest height on its void's rim


_EMPTY_CHUNK = _Chunk()


class Region:
    """The tiles, joined. A cell that several tiles share is stored once, so they agree on it."""

    def __init__(self, x, y, cell_size):
        """x and y are the centre of cell (0, 0)."""
        self._x, self._y, self._cell_size = x, y, cell_size
        self.chunks = {}
        self._readings = {}  # for the cells that more than one tile has measured

    def mask(self, cell):
        chunk, at = self._locate(cell)
        return chunk.mask[at]

    def height(self, cell):
        """Returns NaN if the cell has no height."""
        chunk, at = self._locate(cell)
        return chunk.heights[at]

    def floor(self, cell):
        """Returns the lowest height on the rim of the cell's void, or None if it wasn't filled."""
        chunk, at = self._locate(cell)
        if chunk.floors is None or math.isnan(chunk.floors[at]):
            return None
        return chunk.floors[at]

    def add(self, tile):
        west, x_error = divmod(tile.x - self._x, self._cell_size)
        south, y_error = divmod(tile.y - self._y, self._cell_size)
        if tile.cell_size != self._cell_size or x_error or y_error:
            raise TileError("it isn't on the region's grid")

        for line in range(tile.side):
            row = south + tile.side - 1 - line
            heights = tile.heights[line * tile.side:(line + 1) * tile.side]
            done = 0
            while done < tile.side:
                room = CHUNK_SIDE - (west + done) % CHUNK_SIDE
                self._add_run(west + done, row, heights[done:done + room])
                done += room

    def nodata_cells(self):
        for (across, up), chunk in self.chunks.items():
            at = chunk.mask.find(VOID)
            while at >= 0:
                yield across * CHUNK_SIDE + at % CHUNK_SIDE, up * CHUNK_SIDE + at // CHUNK_SIDE
                at = chunk.mask.find(VOID, at + 1)

    def trace_void(self, first):
        """Returns the set of cells in the same void, the height of each cell on its rim, and the set
        of cells outside the region that it touches."""
        void, rim, beyond, pending = {first}, {}, set(), [first]
        while pending:
            for cell in neighbors(pending.pop()):
                if cell in void:
                    continue
                mask = self.mask(cell)
                if mask == VOID:
                    void.add(cell)
                    pending.append(cell)
                elif mask == MEASURED:
                    rim[cell] = self.height(cell)
                else:
                    beyond.add(cell)
        return void, rim, beyond

    def store_fill(self, fill, floor):
        for cell, height in fill.items():
            chunk, at = self._locate(cell)
            if chunk.floors is None:
                chunk.floors = _EMPTY_CHUNK.heights[:]
            chunk.heights[at] = height
            chunk.floors[at] = floor

    def _locate(self, cell):
        column, row = cell
        chunk = self.chunks.get((column // CHUNK_SIDE, row // CHUNK_SIDE), _EMPTY_CHUNK)
        return chunk, row % CHUNK_SIDE * CHUNK_SIDE + column % CHUNK_SIDE

    def _add_run(self, column, row, heights):
        """Adds cells that run eastward within one chunk. Readings of the same cell are averaged."""
        chunk, start = self._locate((column, row))
        if chunk is _EMPTY_CHUNK:
            chunk = self.chunks[column // CHUNK_SIDE, row // CHUNK_SIDE] = _Chunk()

        for at, height in enumerate(heights, start):
            if chunk.mask[at] != MEASURED:
                chunk.mask[at] = VOID if math.isnan(height) else MEASURED
                chunk.heights[at] = height
            elif not math.isnan(height):
                cell = (column + at - start, row)
                self._readings[cell] = self._readings.get(cell, (chunk.heights[at],)) + (height,)
                chunk.heights[at] = _mean(self._readings[cell])


def _mean(readings):
    """Works in decimal, as the tiles do. In binary, the mean of 0.1 and 0.2 is just above 0.15, so
    a level valley floor would seem to drain backward, and a fill could dam it."""
    if min(readings) == max(readings):
        return readings[0]
    return float(sum(Decimal(repr(reading)) for reading in sorted(readings)) / len(readings))
