"""Joins the tiles, holds their cells in memory and fills their voids."""
import math
from array import array
from bisect import bisect_left
from collections import defaultdict, namedtuple
from decimal import Decimal
from itertools import compress, groupby

from .cells import STEPS, neighbors, northward
from .channels import Dam, level_hollows
from .parsing import TileError

# What the survey says of a cell. Filling doesn't change this.
OUTSIDE, MEASURED, VOID = 0, 1, 2

# The region is stored in square chunks of cells, which have nothing to do with the tiles' edges.
CHUNK_SIDE = 64

# Water at `level` that may have to go through void_cell's void, from a rim cell to the target. That
# is another rim cell, or None for anywhere outside the region.
_Crossing = namedtuple("_Crossing", "level source target void_cell")

# In _Pools, the parent of a cell that has no water, and of one that's outside the region.
_DRY, _BEYOND = -1, 0


class _Chunk:
    def __init__(self):
        self.mask = bytearray(CHUNK_SIDE * CHUNK_SIDE)
        self.heights = array("d", [math.nan]) * len(self.mask)
        self.floors = None  # for each filled cell, the lowest height on its void's rim


_EMPTY_CHUNK = _Chunk()


class Region:
    """The tiles, joined. A cell that several tiles share is stored once, so they agree on it."""

    def __init__(self, x, y, cell_size):
        """x and y are the centre of cell (0, 0)."""
        self._x, self._y, self._cell_size = x, y, cell_size
        self._chunks = {}
        self._readings = {}  # for the cells that more than one tile has measured

    def mask(self, cell):
        chunk, at = self._find(cell)
        return chunk.mask[at]

    def height(self, cell):
        """Returns NaN if the cell has no height."""
        chunk, at = self._find(cell)
        return chunk.heights[at]

    def floor(self, cell):
        """Returns the lowest height on the rim of the cell's void, or None if it wasn't filled."""
        chunk, at = self._find(cell)
        if chunk.floors is None or math.isnan(chunk.floors[at]):
            return None
        return chunk.floors[at]

    def add(self, tile):
        west, x_error = divmod(tile.x - self._x, self._cell_size)
        south, y_error = divmod(tile.y - self._y, self._cell_size)
        if tile.cell_size != self._cell_size or x_error or y_error:
            raise TileError("it isn't on the region's grid")

        for line in range(tile.side):
            row = south + tile.side - 1 - line
            heights = tile.heights[line * tile.side:(line + 1) * tile.side]
            done = 0
            while done < tile.side:
                room = CHUNK_SIDE - (west + done) % CHUNK_SIDE
                self._add_run(west + done, row, heights[done:done + room])
                done += room

    def fill_voids(self):
        """Call this once, after the last `add`. A void that has no rim is left empty."""
        rimless, crossings = set(), []
        for first in self._nodata_cells():
            if self.floor(first) is not None or first in rimless:
                continue
            void, rim, beyond = self._trace_void(first)
            if not rim:
                rimless |= void
                continue
            fill = _interpolate(void, rim)
            trapped = {cell for cell in rim if not self._runs_downhill(cell)}
            upward = sorted(rim, key=lambda cell: (rim[cell], cell in trapped, cell))
            dam = Dam(fill, rim, upward, outlets=())
            for cell in upward[1:]:
                if cell in trapped:
                    dam.breach(cell)
            level_hollows(fill, rim)
            self._store_fill(fill, min(rim.values()))
            # `first` depends on the order of the tiles, so it mustn't be what settles a tie.
            crossings += _crossings(min(void, key=northward), rim, beyond)
        self._release_ponds(crossings)

    def _release_ponds(self, crossings):
        """Water that runs downhill from a rim may still end in a dip, and back up against the fill.
        So this cuts a channel for each crossing that water has no other way to make. The lowest go
        first, since one channel can spare a higher one. Those at the same level are weighed
        together, since any of them may spare another."""
        if not crossings:
            return
        crossings.sort(key=lambda each: (each.level, each.source, northward(each.void_cell)))
        last_crossings = {crossing.void_cell: crossing for crossing in crossings}
        pools = _Pools(self._chunks, [crossing.level for crossing in crossings])
        dams = {}  # for the voids that have been breached, until their last crossing

        for level, tied in groupby(crossings, key=lambda each: each.level):
            tied = list(tied)
            pools.rise_to(level)
            links = defaultdict(set)
            for _, source, target, void_cell in tied:
                links[void_cell] |= {pools.at(source), pools.at(target)}
            needed = _needed_voids(links)

            for crossing in tied:
                _, source, target, void_cell = crossing
                if void_cell in needed and pools.at(source) != pools.at(target):
                    if void_cell not in dams:
                        dams[void_cell] = self._dam_at(void_cell)
                    lowered = dams[void_cell].breach(source)
                    self._store_fill(lowered, self.floor(void_cell))
                    pools.lower(lowered)
                    pools.rise_to(level)
                if crossing is last_crossings[void_cell]:
                    dams.pop(void_cell, None)

    def _dam_at(self, void_cell):
        void, rim, beyond = self._trace_void(void_cell)
        upward = sorted(rim, key=lambda cell: (rim[cell], cell))
        return Dam({cell: self.height(cell) for cell in void}, rim, upward, outlets=beyond)

    def _runs_downhill(self, cell):
        height = self.height(cell)
        return any(
            self.mask(other) == MEASURED and self.height(other) < height for other in neighbors(cell)
        )

    def _nodata_cells(self):
        for (across, up), chunk in self._chunks.items():
            at = chunk.mask.find(VOID)
            while at >= 0:
                yield across * CHUNK_SIDE + at % CHUNK_SIDE, up * CHUNK_SIDE + at // CHUNK_SIDE
                at = chunk.mask.find(VOID, at + 1)

    def _trace_void(self, first):
        """Returns the set of cells in the same void, the height of each cell on its rim, and the set
        of cells outside the region that it touches."""
        void, rim, beyond, pending = {first}, {}, set(), [first]
        while pending:
            for cell in neighbors(pending.pop()):
                if cell in void:
                    continue
                mask = self.mask(cell)
                if mask == VOID:
                    void.add(cell)
                    pending.append(cell)
                elif mask == MEASURED:
                    rim[cell] = self.height(cell)
                else:
                    beyond.add(cell)
        return void, rim, beyond

    def _store_fill(self, fill, floor):
        for cell, height in fill.items():
            chunk, at = self._find(cell)
            if chunk.floors is None:
                chunk.floors = _EMPTY_CHUNK.heights[:]
            chunk.heights[at] = height
            chunk.floors[at] = floor

    def _find(self, cell):
        column, row = cell
        chunk = self._chunks.get((column // CHUNK_SIDE, row // CHUNK_SIDE), _EMPTY_CHUNK)
        return chunk, row % CHUNK_SIDE * CHUNK_SIDE + column % CHUNK_SIDE

    def _add_run(self, column, row, heights):
        """Adds cells that run eastward within one chunk. Readings of the same cell are averaged."""
        chunk, start = self._find((column, row))
        if chunk is _EMPTY_CHUNK:
            chunk = self._chunks[column // CHUNK_SIDE, row // CHUNK_SIDE] = _Chunk()

        for at, height in enumerate(heights, start):
            if chunk.mask[at] != MEASURED:
                chunk.mask[at] = VOID if math.isnan(height) else MEASURED
                chunk.heights[at] = height
            elif not math.isnan(height):
                cell = (column + at - start, row)
                self._readings[cell] = self._readings.get(cell, (chunk.heights[at],)) + (height,)
                chunk.heights[at] = _mean(self._readings[cell])


class _Pools:
    """Finds which cells standing water would join, as it rises through the given levels.

    This visits most of the region, so it numbers the cells, a chunk at a time, and keeps them in
    flat arrays. The first chunk's numbers stand for everywhere outside the region.
    """

    def __init__(self, chunks, levels):
        self._chunk_keys = [None, *chunks]
        self._chunk_numbers = {key: number for number, key in enumerate(self._chunk_keys)}

        # A wet cell's parents lead to the lowest number in its pool.
        self._parents = array("i", [_BEYOND]) * CHUNK_SIDE**2
        self._levels = levels = sorted(set(levels))
        layers = [array("i") for _ in levels]
        for chunk in chunks.values():
            first = len(self._parents)
            self._parents += array("i", [_BEYOND]) * CHUNK_SIDE**2
            for at in compress(range(CHUNK_SIDE**2), chunk.mask):  # the cells that aren't OUTSIDE
                self._parents[first + at] = _DRY
                if chunk.heights[at] <= levels[-1]:
                    layers[bisect_left(levels, chunk.heights[at])].append(first + at)
        self._dry_layers = dict(zip(levels, layers))

    def rise_to(self, level):
        """Call this for each of the levels, from the bottom up."""
        parents = self._parents
        for number in self._dry_layers.pop(level, ()):
            if parents[number] != _DRY:  # It was lowered, so the water has been here already.
                continue
            parents[number] = pool = number
            for other in self._parents_around(number):
                if other != _DRY:
                    pool = self._merge(pool, self._pool_of(other))

    def lower(self, heights):
        """Takes cells' new heights, which aren't below the water. The next `rise_to` sees them."""
        for cell, height in heights.items():
            if height <= self._levels[-1]:
                level = self._levels[bisect_left(self._levels, height)]
                self._dry_layers.setdefault(level, []).append(self._number(cell))

    def at(self, cell):
        """Returns the number of a wet cell's pool. None is the outside."""
        return self._pool_of(self._number(cell))

    def _merge(self, one, other):
        if other < one:
            one, other = other, one
        self._parents[other] = one
        return one

    def _pool_of(self, number):
        parents = self._parents
        while (parent := parents[number]) != number:
            parents[number] = parents[parent]
            number = parents[parent]
        return number

    def _parents_around(self, number):
        parents = self._parents
        row, column = number // CHUNK_SIDE % CHUNK_SIDE, number % CHUNK_SIDE
        if 0 < row < CHUNK_SIDE - 1 and 0 < column < CHUNK_SIDE - 1:
            south, north = number - CHUNK_SIDE, number + CHUNK_SIDE
            return {
                parents[north - 1], parents[north], parents[north + 1],
                parents[number - 1], parents[number + 1],
                parents[south - 1], parents[south], parents[south + 1],
            }
        across, up = self._chunk_keys[number // CHUNK_SIDE**2]
        cell = (across * CHUNK_SIDE + column, up * CHUNK_SIDE + row)
        return {parents[self._number(other)] for other in neighbors(cell)}

    def _number(self, cell):
        if cell is None:
            return _BEYOND
        column, row = cell
        chunk = self._chunk_numbers.get((column // CHUNK_SIDE, row // CHUNK_SIDE), 0)
        return (chunk * CHUNK_SIDE + row % CHUNK_SIDE) * CHUNK_SIDE + column % CHUNK_SIDE


def _mean(readings):
    """Works in decimal, as the tiles do. In binary, the mean of 0.1 and 0.2 is just above 0.15, so
    a level valley floor would seem to drain backward, and a fill could dam it."""
    if min(readings) == max(readings):
        return readings[0]
    return float(sum(Decimal(repr(reading)) for reading in sorted(readings)) / len(readings))


def _interpolate(void, rim):
    """Gives each cell the mean of the rim cells that it sees in eight directions, weighted by
    nearness. That continues an even slope exactly. A cell that sees none gets the lowest height."""
    floor, ceiling = min(rim.values()), max(rim.values())
    rises, weights = dict.fromkeys(void, 0.0), dict.fromkeys(void, 0.0)
    for (column, row), height in sorted(rim.items()):
        for east, north in STEPS:
            step = distance = math.hypot(east, north)
            cell = (column + east, row + north)
            while cell in void:
                # Working above the floor keeps rounding from taking a cell below it.
                rises[cell] += (height - floor) / distance
                weights[cell] += 1 / distance
                cell = (cell[0] + east, cell[1] + north)
                distance += step
    return {
        cell: min(floor + rises[cell] / weights[cell], ceiling) if weights[cell] else floor
        for cell in void
    }


def _crossings(void_cell, rim, beyond):
    """Returns the ways that water may need through a void: from each low point of the rim to the
    lowest, or out of the region if the void reaches its edge."""
    low_points = sorted(
        (height, cell) for cell, height in rim.items()
        if not any(other in rim and (rim[other], other) < (height, cell) for other in neighbors(cell))
    )
    target = None if beyond else low_points.pop(0)[1]
    return [_Crossing(height, cell, target, void_cell) for height, cell in low_points]


def _needed_voids(links):
    """`links` has the pools that each void would join if it were breached. Returns a set of voids
    that joins all that they do, and has none to spare. It does without the last ones if it can."""
    voids = [void for void, pools in links.items() if len(pools) > 1]
    if len(voids) <= 1:
        return set(voids)
    first, last = voids[:len(voids) // 2], voids[len(voids) // 2:]
    needed = _needed_voids(_links_after(first, last, links))
    return needed | _needed_voids(_links_after(needed, first, links))


def _links_after(breached, voids, links):
    """Returns the links of `voids`, once the pools that the `breached` voids join count as one."""
    parents = {}

    def joined(pool):
        while (parent := parents.get(pool, pool)) != pool:
            parents[pool] = parents.get(parent, parent)
            pool = parents[pool]
        return pool

    for void in breached:
        pools = {joined(pool) for pool in links[void]}
        parents.update(dict.fromkeys(pools, min(pools)))
    return {void: {joined(pool) for pool in links[void]} for void in voids}
