"""The Python side of tiles.stet, which passes each call on to the old module."""
import hashlib
import math
import os
import threading

import demtiles
from stet import Cell, Grid, Overhang, Point, TileFile, Unavailable

# Nearly all of the Earth's land is within these heights, in metres.
LOWEST_LIKELY, HIGHEST_LIKELY = -500, 9000


def list_names(folder):
    try:
        return [os.fsencode(name) for name in demtiles.list_tiles(folder)]
    except OSError as error:
        raise Unavailable(f"the folder can't be read: {error.strerror}") from None


def inspect(folder, name):
    try:
        data = demtiles.read_file(folder, os.fsdecode(name))
        tile = demtiles.parse_tile(data)
    except demtiles.TileError as error:
        raise Unavailable(str(error)) from None
    grid = Grid(Point(tile.x, tile.y), tile.cell_size, Overhang(*tile.overhang))
    unlikely = (each for each in tile.heights if each < LOWEST_LIKELY or each > HIGHEST_LIKELY)
    return TileFile(name, _digest(data), grid, data[-1:].isspace(), next(unlikely, None))


class TileSet:
    def __init__(self, folder, grid, files):
        self._folder, self._grid, self._files = folder, grid, files
        self._region = None
        self._has_tried = False
        self._lock = threading.Lock()

    @staticmethod
    def open(folder, grid, files):
        return TileSet(folder, grid, files)

    def load(self):
        with self._lock:
            if self._region is not None:
                return
            # The sandbox is tied to the folder that was there when this process began, so only a new
            # process can read one that has replaced it. Our caller takes this exit as a crash.
            if self._has_tried and _is_denied(self._folder):
                os._exit(1)
            self._has_tried = True
            self._region = self._read_region()

    def cells(self, indexes):
        self.load()
        return [_describe(self._region, (index.column, index.row)) for index in indexes]

    def _read_region(self):
        # This first pass reports a changed file in seconds, and not after minutes of parsing.
        for file in self._files:
            self._read_unchanged(file)

        region = demtiles.Region(self._grid.origin.x, self._grid.origin.y, self._grid.cell_size)
        for file in self._files:
            region.add(demtiles.parse_tile(self._read_unchanged(file)))
        region.fill_voids()
        return region

    def _read_unchanged(self, file):
        try:
            data = demtiles.read_file(self._folder, os.fsdecode(file.name))
            if _digest(data) != file.digest:
                raise demtiles.TileError("it has changed since the start. Put it back, or restart")
        except demtiles.TileError as error:
            name = file.name.decode(errors="replace")
            raise Unavailable(f"can't load {name!r}: {error}") from None
        return data


def _is_denied(folder):
    try:
        os.listdir(folder)
    except OSError as error:
        return isinstance(error, PermissionError)
    return False


def _digest(data):
    return hashlib.sha256(data).hexdigest()


def _describe(region, cell):
    height, floor = region.height(cell), region.floor(cell)
    is_filled, mask = floor is not None, region.mask(cell)
    if math.isnan(height) and not is_filled and mask != demtiles.MEASURED:
        return None
    return Cell(height, is_filled, mask == demtiles.VOID, floor)
