"""The Python side of tiles.stet, which passes each call on to the old module."""
import hashlib
import math
import os
import threading

import demtiles
from stet import (
    Cell, Grid, Loss, LostTile, NotLoaded, Overhang, Point, Reread, TileFile, Unavailable,
)

# Nearly all of the Earth's land is within these heights, in metres.
LOWEST_LIKELY, HIGHEST_LIKELY = -500, 9000


def ping():
    pass


def list_names(folder):
    try:
        return [os.fsencode(name) for name in demtiles.list_tiles(folder)]
    except OSError as error:
        raise Unavailable(f"the folder can't be read: {error.strerror}") from None


def inspect(folder, name):
    try:
        data = demtiles.read_file(folder, os.fsdecode(name))
        tile = demtiles.parse_tile(data)
    except demtiles.TileError as error:
        raise Unavailable(str(error)) from None
    grid = Grid(Point(tile.x, tile.y), tile.cell_size, Overhang(*tile.overhang))
    unlikely = (each for each in tile.heights if each < LOWEST_LIKELY or each > HIGHEST_LIKELY)
    return TileFile(name, _digest(data), grid, data[-1:].isspace(), next(unlikely, None))


class TileSet:
    def __init__(self, folder, grid, files):
        self._folder, self._grid, self._files = folder, grid, files
        self._region = None
        self._lock = threading.Lock()

    @staticmethod
    def open(folder, grid, files):
        return TileSet(folder, grid, files)

    def load(self, reread):
        with self._lock:
            if self._region is None:
                self._region = self._read_region(reread)

    def cells(self, indexes):
        if self._region is None:
            raise NotLoaded()
        return [_describe(self._region, (index.column, index.row)) for index in indexes]

    def _read_region(self, reread):
        # This first pass reports a changed file in seconds, and not after minutes of parsing.
        for at in range(len(self._files)):
            self._read_unchanged(at, reread)

        region = demtiles.Region(self._grid.origin.x, self._grid.origin.y, self._grid.cell_size)
        for at in range(len(self._files)):
            region.add(demtiles.parse_tile(self._read_unchanged(at, reread)))
        demtiles.fill_voids(region)
        return region

    def _read_unchanged(self, at, reread):
        """Returns the bytes that a tile had at the start, or raises LostTile."""
        file = self._files[at]
        try:
            data = demtiles.read_file(self._folder, os.fsdecode(file.name))
        except demtiles.TileError as error:
            return self._accept_reread(file, reread(at), str(error))
        if _digest(data) != file.digest:
            raise _lost(file, Loss.changed)
        return data

    def _accept_reread(self, file, outcome, error):
        match outcome:
            case Reread.same(data):
                return data
            case Reread.changed:
                raise _lost(file, Loss.changed)
            case Reread.unreadable if _can_list(self._folder):
                raise _lost(file, Loss.file_unreadable(error))
            case Reread.unreadable:
                raise _lost(file, Loss.folder_unreadable(error))


def _lost(file, loss):
    return LostTile(repr(file.name.decode(errors="replace")), loss)


def _can_list(folder):
    try:
        os.listdir(folder)
    except OSError:
        return False
    return True


def _digest(data):
    return hashlib.sha256(data).hexdigest()


def _describe(region, cell):
    height, floor = region.height(cell), region.floor(cell)
    is_filled, mask = floor is not None, region.mask(cell)
    if math.isnan(height) and not is_filled and mask != demtiles.MEASURED:
        return None
    return Cell(height, is_filled, mask == demtiles.VOID, floor)
