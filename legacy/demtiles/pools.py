"""Floods a region, to find where its water can already go."""
from array import array
from bisect import bisect_left
from itertools import compress

from .cells import neighbors
from .region import CHUNK_SIDE

# The parent of a cell that has no water, and of one that's outside the region.
_DRY, _BEYOND = -1, 0


class Pools:
    """Finds which cells standing water would join, as it rises through the given levels.

    This visits most of the region, so it numbers the cells, a chunk at a time, and keeps them in
    flat arrays. The first chunk's numbers stand for everywhere outside the region.
    """

    def __init__(self, chunks, levels):
        self._chunk_keys = [None, *chunks]
        self._chunk_numbers = {key: number for number, key in enumerate(self._chunk_keys)}

        # A wet cell's parents lead to the lowest number in its pool.
        self._parents = array("i", [_BEYOND]) * CHUNK_SIDE**2
        self._levels = levels = sorted(set(levels))
        layers = [array("i") for _ in levels]
        for chunk in chunks.values():
            first = len(self._parents)
            self._parents += array("i", [_BEYOND]) * CHUNK_SIDE**2
            for at in compress(range(CHUNK_SIDE**2), chunk.mask):  # the cells that aren't OUTSIDE
                self._parents[first + at] = _DRY
                if chunk.heights[at] <= levels[-1]:
                    layers[bisect_left(levels, chunk.heights[at])].append(first + at)
        self._dry_layers = dict(zip(levels, layers))

    def rise_to(self, level):
        """Call this for each of the levels, from the bottom up."""
        parents = self._parents
        for number in self._dry_layers.pop(level, ()):
            if parents[number] != _DRY:  # It was lowered, so the water has been here already.
                continue
            parents[number] = pool = number
            for other in self._parents_around(number):
                if other != _DRY:
                    pool = self._merge(pool, self._pool_of(other))

    def lower(self, heights):
        """Takes cells' new heights, which aren't below the water. The next `rise_to` sees them."""
        for cell, height in heights.items():
            if height <= self._levels[-1]:
                level = self._levels[bisect_left(self._levels, height)]
                self._dry_layers.setdefault(level, []).append(self._number(cell))

    def at(self, cell):
        """Returns the number of a wet cell's pool. None is the outside."""
        return self._pool_of(self._number(cell))

    def _merge(self, one, other):
        if other < one:
            one, other = other, one
        self._parents[other] = one
        return one

    def _pool_of(self, number):
        parents = self._parents
        while (parent := parents[number]) != number:
            parents[number] = parents[parent]
            number = parents[parent]
        return number

    def _parents_around(self, number):
        parents = self._parents
        row, column = number // CHUNK_SIDE % CHUNK_SIDE, number % CHUNK_SIDE
        if 0 < row < CHUNK_SIDE - 1 and 0 < column < CHUNK_SIDE - 1:
            south, north = number - CHUNK_SIDE, number + CHUNK_SIDE
            return {
                parents[north - 1], parents[north], parents[north + 1],
                parents[number - 1], parents[number + 1],
                parents[south - 1], parents[south], parents[south + 1],
            }
        across, up = self._chunk_keys[number // CHUNK_SIDE**2]
        cell = (across * CHUNK_SIDE + column, up * CHUNK_SIDE + row)
        return {parents[self._number(other)] for other in neighbors(cell)}

    def _number(self, cell):
        if cell is None:
            return _BEYOND
        column, row = cell
        chunk = self._chunk_numbers.get((column // CHUNK_SIDE, row // CHUNK_SIDE), 0)
        return (chunk * CHUNK_SIDE + row % CHUNK_SIDE) * CHUNK_SIDE + column % CHUNK_SIDE
