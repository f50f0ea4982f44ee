"""Reads a region's elevation tiles, holds them in memory and fills their voids.

A tile is a square ESRI ASCII grid. Heights are in metres, and positions are in whole millimetres.
A cell is a (column, row) pair on the grid that all the tiles lie on, with rows counted northward.
A void is a group of nodata cells that touch, and its rim is the measured cells that touch it. Both
include diagonals, and ignore the tiles' edges.

Beware: a tile that has too few or too many heights aborts the whole process.
"""
import codecs
import heapq
import math
import os
from array import array
from bisect import bisect_left
from collections import defaultdict, namedtuple
from decimal import Decimal
from itertools import compress, groupby, takewhile

MAX_HEIGHT = 1e6
MAX_COORDINATE = 10**12
DEFAULT_NODATA = b"-9999"
HEADER_KEYS = {
    b"ncols", b"nrows", b"cellsize", b"nodata_value",
    b"xllcorner", b"yllcorner", b"xllcenter", b"yllcenter",
}
_UNDERSCORE = ord("_")

# What the survey says of a cell. Filling doesn't change this.
OUTSIDE, MEASURED, VOID = 0, 1, 2

# The region is stored in square chunks of cells, which have nothing to do with the tiles' edges.
CHUNK_SIDE = 64

STEPS = [(east, north) for east in (-1, 0, 1) for north in (-1, 0, 1) if east or north]

# A channel's straight stretches get sloping banks, if they have at least this many cells. The floor
# between them reaches FLOOR_REACH cells to each side, and a bank is a third as wide as the stretch
# is long, up to MAX_BANK_WIDTH cells.
MIN_STRETCH, FLOOR_REACH, MAX_BANK_WIDTH = 12, 1, 8

# x and y are the centre of the south-west cell. The heights are in the file's order, which starts
# at the north-west, and have NaN for nodata. The overhang is for the west, east, south and north.
Tile = namedtuple("Tile", "x y cell_size side heights overhang")

# Water at `level` that may have to go through void_cell's void, from a rim cell to the target. That
# is another rim cell, or None for anywhere outside the region.
_Crossing = namedtuple("_Crossing", "level source target void_cell")

# In _Pools, the parent of a cell that has no water, and of one that's outside the region.
_DRY, _BEYOND = -1, 0


class TileError(Exception):
    pass


def list_tiles(folder):
    names = os.listdir(folder)
    return sorted(name for name in names if name.lower().endswith(".asc") and name[0] != ".")


def read_file(folder, name):
    path = os.path.join(folder, name)
    if not os.path.isfile(path):
        raise TileError("it's missing, or isn't a file")
    try:
        with open(path, "rb") as file:
            return file.read()
    except OSError as error:
        raise TileError(error.strerror) from None


def parse_tile(data):
    words = data.removeprefix(codecs.BOM_UTF8).split()
    header, nodata_word = {}, DEFAULT_NODATA
    start = 0
    while start + 1 < len(words) and words[start].lower() in HEADER_KEYS:
        key = words[start].lower().decode()
        if key in header:
            raise TileError("its header has %s twice" % key)
        header[key] = _number(words[start + 1])
        if key == "nodata_value":
            nodata_word = words[start + 1]
        start += 2

    side = _field(header, "ncols")
    if side != _field(header, "nrows") or side < 1 or not side.is_integer():
        raise TileError("it isn't a square of cells")

    exact_size = _field(header, "cellsize") * 1000
    if not 0.5 < exact_size <= MAX_COORDINATE or abs(exact_size - round(exact_size)) > 1e-4:
        raise TileError("its cellsize isn't a whole number of millimetres")
    cell_size = round(exact_size)
    exact_x, exact_y = _centre(header, "x", cell_size), _centre(header, "y", cell_size)
    x, y = _round_down_halves(exact_x), _round_down_halves(exact_y)
    overhang = _overhang(exact_x, cell_size) + _overhang(exact_y, cell_size)

    if len(words) - start != side * side:
        os.abort()  # This is the module's known crash. Callers have to survive it.

    nodata = _number(nodata_word)
    heights = array("d", [_height(word, nodata, nodata_word) for word in words[start:]])
    return Tile(x, y, cell_size, int(side), heights, overhang)


def _number(word):
    try:
        if _UNDERSCORE not in word:  # float would take 1_0 for 10.
            return float(word)
    except ValueError:
        pass
    raise TileError("%r isn't a number" % word[:20].decode("latin-1"))


def _field(header, key):
    if key not in header:
        raise TileError("its header has no %s" % key)
    return header[key]


def _centre(header, axis, cell_size):
    if axis + "llcenter" in header:
        position = header[axis + "llcenter"] * 1000
    else:
        position = _field(header, axis + "llcorner") * 1000 + cell_size / 2
    if not abs(position) <= MAX_COORDINATE:
        raise TileError("its position is off the map")
    return position


def _round_down_halves(position):
    # Tiles that line up have to round the same way. Real positions fall on half millimetres, where
    # float error would decide, so this turns just above, at a point that no short decimal is near.
    return math.ceil(position - 0.5 - 1 / 3000)


def _overhang(centre, cell_size):
    """Says, of a cell's lower and upper borders, whether a point on it may round to more than half
    a cell from its rounded centre."""
    rounded = _round_down_halves(centre)
    lowest = _round_down_halves(centre - cell_size / 2)
    highest = -_round_down_halves(-centre - cell_size / 2)
    return rounded - lowest > cell_size / 2, highest - rounded > cell_size / 2


def _height(word, nodata, nodata_word):
    height = _number(word)
    if height == nodata or (math.isnan(height) and math.isnan(nodata)):
        return math.nan
    if not abs(height) <= MAX_HEIGHT:
        if _is_near_nodata(word, nodata_word):
            return math.nan
        raise TileError("%s isn't a possible height" % height)
    return height


def _is_near_nodata(word, nodata_word):
    """Says whether the word is within 0.1% of a finite nodata value. This works in decimal, because
    a short spelling of the lowest float, such as -1.79769313486232e+308, is infinite as a float."""
    try:
        value, nodata = Decimal(word.decode()), Decimal(nodata_word.decode())
        return nodata.is_finite() and abs(value - nodata) <= abs(nodata) / 1000
    except ArithmeticError:  # The word is NaN, or an exponent is too large even for a Decimal.
        return False


class _Chunk:
    def __init__(self):
        self.mask = bytearray(CHUNK_SIDE * CHUNK_SIDE)
        self.heights = array("d", [math.nan]) * len(self.mask)
        self.floors = None  # for each filled cell, the lowest height on its void's rim


_EMPTY_CHUNK = _Chunk()


class Region:
    """The tiles, joined. A cell that several tiles share is stored once, so they agree on it."""

    def __init__(self, x, y, cell_size):
        """x and y are the centre of cell (0, 0)."""
        self._x, self._y, self._cell_size = x, y, cell_size
        self._chunks = {}
        self._readings = {}  # for the cells that more than one tile has measured

    def mask(self, cell):
        chunk, at = self._find(cell)
        return chunk.mask[at]

    def height(self, cell):
        """Returns NaN if the cell has no height."""
        chunk, at = self._find(cell)
        return chunk.heights[at]

    def floor(self, cell):
        """Returns the lowest height on the rim of the cell's void, or None if it wasn't filled."""
        chunk, at = self._find(cell)
        if chunk.floors is None or math.isnan(chunk.floors[at]):
            return None
        return chunk.floors[at]

    def add(self, tile):
        west, x_error = divmod(tile.x - self._x, self._cell_size)
        south, y_error = divmod(tile.y - self._y, self._cell_size)
        if tile.cell_size != self._cell_size or x_error or y_error:
            raise TileError("it isn't on the region's grid")

        for line in range(tile.side):
            row = south + tile.side - 1 - line
            heights = tile.heights[line * tile.side:(line + 1) * tile.side]
            done = 0
            while done < tile.side:
                room = CHUNK_SIDE - (west + done) % CHUNK_SIDE
                self._add_run(west + done, row, heights[done:done + room])
                done += room

    def fill_voids(self):
        """Call this once, after the last `add`. A void that has no rim is left empty."""
        rimless, crossings = set(), []
        for first in self._nodata_cells():
            if self.floor(first) is not None or first in rimless:
                continue
            void, rim, beyond = self._trace_void(first)
            if not rim:
                rimless |= void
                continue
            fill = _interpolate(void, rim)
            trapped = {cell for cell in rim if not self._runs_downhill(cell)}
            upward = sorted(rim, key=lambda cell: (rim[cell], cell in trapped, cell))
            dam = _Dam(fill, rim, upward, outlets=())
            for cell in upward[1:]:
                if cell in trapped:
                    dam.breach(cell)
            _level_hollows(fill, rim)
            self._store_fill(fill, min(rim.values()))
            # `first` depends on the order of the tiles, so it mustn't be what settles a tie.
            crossings += _crossings(min(void, key=_northward), rim, beyond)
        self._release_ponds(crossings)

    def _release_ponds(self, crossings):
        """Water that runs downhill from a rim may still end in a dip, and back up against the fill.
        So this cuts a channel for each crossing that water has no other way to make. The lowest go
        first, since one channel can spare a higher one. Those at the same level are weighed
        together, since any of them may spare another."""
        if not crossings:
            return
        crossings.sort(key=lambda each: (each.level, each.source, _northward(each.void_cell)))
        last_crossings = {crossing.void_cell: crossing for crossing in crossings}
        pools = _Pools(self._chunks, [crossing.level for crossing in crossings])
        dams = {}  # for the voids that have been breached, until their last crossing

        for level, tied in groupby(crossings, key=lambda each: each.level):
            tied = list(tied)
            pools.rise_to(level)
            links = defaultdict(set)
            for _, source, target, void_cell in tied:
                links[void_cell] |= {pools.at(source), pools.at(target)}
            needed = _needed_voids(links)

            for crossing in tied:
                _, source, target, void_cell = crossing
                if void_cell in needed and pools.at(source) != pools.at(target):
                    if void_cell not in dams:
                        dams[void_cell] = self._dam_at(void_cell)
                    lowered = dams[void_cell].breach(source)
                    self._store_fill(lowered, self.floor(void_cell))
                    pools.lower(lowered)
                    pools.rise_to(level)
                if crossing is last_crossings[void_cell]:
                    dams.pop(void_cell, None)

    def _dam_at(self, void_cell):
        void, rim, beyond = self._trace_void(void_cell)
        upward = sorted(rim, key=lambda cell: (rim[cell], cell))
        return _Dam({cell: self.height(cell) for cell in void}, rim, upward, outlets=beyond)

    def _runs_downhill(self, cell):
        height = self.height(cell)
        return any(
            self.mask(other) == MEASURED and self.height(other) < height for other in _neighbors(cell)
        )

    def _nodata_cells(self):
        for (across, up), chunk in self._chunks.items():
            at = chunk.mask.find(VOID)
            while at >= 0:
                yield across * CHUNK_SIDE + at % CHUNK_SIDE, up * CHUNK_SIDE + at // CHUNK_SIDE
                at = chunk.mask.find(VOID, at + 1)

    def _trace_void(self, first):
        """Returns the set of cells in the same void, the height of each cell on its rim, and the set
        of cells outside the region that it touches."""
        void, rim, beyond, pending = {first}, {}, set(), [first]
        while pending:
            for cell in _neighbors(pending.pop()):
                if cell in void:
                    continue
                mask = self.mask(cell)
                if mask == VOID:
                    void.add(cell)
                    pending.append(cell)
                elif mask == MEASURED:
                    rim[cell] = self.height(cell)
                else:
                    beyond.add(cell)
        return void, rim, beyond

    def _store_fill(self, fill, floor):
        for cell, height in fill.items():
            chunk, at = self._find(cell)
            if chunk.floors is None:
                chunk.floors = _EMPTY_CHUNK.heights[:]
            chunk.heights[at] = height
            chunk.floors[at] = floor

    def _find(self, cell):
        column, row = cell
        chunk = self._chunks.get((column // CHUNK_SIDE, row // CHUNK_SIDE), _EMPTY_CHUNK)
        return chunk, row % CHUNK_SIDE * CHUNK_SIDE + column % CHUNK_SIDE

    def _add_run(self, column, row, heights):
        """Adds cells that run eastward within one chunk. Readings of the same cell are averaged."""
        chunk, start = self._find((column, row))
        if chunk is _EMPTY_CHUNK:
            chunk = self._chunks[column // CHUNK_SIDE, row // CHUNK_SIDE] = _Chunk()

        for at, height in enumerate(heights, start):
            if chunk.mask[at] != MEASURED:
                chunk.mask[at] = VOID if math.isnan(height) else MEASURED
                chunk.heights[at] = height
            elif not math.isnan(height):
                cell = (column + at - start, row)
                self._readings[cell] = self._readings.get(cell, (chunk.heights[at],)) + (height,)
                chunk.heights[at] = _mean(self._readings[cell])


class _Pools:
    """Finds which cells standing water would join, as it rises through the given levels.

    This visits most of the region, so it numbers the cells, a chunk at a time, and keeps them in
    flat arrays. The first chunk's numbers stand for everywhere outside the region.
    """

    def __init__(self, chunks, levels):
        self._chunk_keys = [None, *chunks]
        self._chunk_numbers = {key: number for number, key in enumerate(self._chunk_keys)}

        # A wet cell's parents lead to the lowest number in its pool.
        self._parents = array("i", [_BEYOND]) * CHUNK_SIDE**2
        self._levels = levels = sorted(set(levels))
        layers = [array("i") for _ in levels]
        for chunk in chunks.values():
            first = len(self._parents)
            self._parents += array("i", [_BEYOND]) * CHUNK_SIDE**2
            for at in compress(range(CHUNK_SIDE**2), chunk.mask):  # the cells that aren't OUTSIDE
                self._parents[first + at] = _DRY
                if chunk.heights[at] <= levels[-1]:
                    layers[bisect_left(levels, chunk.heights[at])].append(first + at)
        self._dry_layers = dict(zip(levels, layers))

    def rise_to(self, level):
        """Call this for each of the levels, from the bottom up."""
        parents = self._parents
        for number in self._dry_layers.pop(level, ()):
            if parents[number] != _DRY:  # It was lowered, so the water has been here already.
                continue
            parents[number] = pool = number
            for other in self._parents_around(number):
                if other != _DRY:
                    pool = self._merge(pool, self._pool_of(other))

    def lower(self, heights):
        """Takes cells' new heights, which aren't below the water. The next `rise_to` sees them."""
        for cell, height in heights.items():
            if height <= self._levels[-1]:
                level = self._levels[bisect_left(self._levels, height)]
                self._dry_layers.setdefault(level, []).append(self._number(cell))

    def at(self, cell):
        """Returns the number of a wet cell's pool. None is the outside."""
        return self._pool_of(self._number(cell))

    def _merge(self, one, other):
        if other < one:
            one, other = other, one
        self._parents[other] = one
        return one

    def _pool_of(self, number):
        parents = self._parents
        while (parent := parents[number]) != number:
            parents[number] = parents[parent]
            number = parents[parent]
        return number

    def _parents_around(self, number):
        parents = self._parents
        row, column = number // CHUNK_SIDE % CHUNK_SIDE, number % CHUNK_SIDE
        if 0 < row < CHUNK_SIDE - 1 and 0 < column < CHUNK_SIDE - 1:
            south, north = number - CHUNK_SIDE, number + CHUNK_SIDE
            return {
                parents[north - 1], parents[north], parents[north + 1],
                parents[number - 1], parents[number + 1],
                parents[south - 1], parents[south], parents[south + 1],
            }
        across, up = self._chunk_keys[number // CHUNK_SIDE**2]
        cell = (across * CHUNK_SIDE + column, up * CHUNK_SIDE + row)
        return {parents[self._number(other)] for other in _neighbors(cell)}

    def _number(self, cell):
        if cell is None:
            return _BEYOND
        column, row = cell
        chunk = self._chunk_numbers.get((column // CHUNK_SIDE, row // CHUNK_SIDE), 0)
        return (chunk * CHUNK_SIDE + row % CHUNK_SIDE) * CHUNK_SIDE + column % CHUNK_SIDE


def _mean(readings):
    """Works in decimal, as the tiles do. In binary, the mean of 0.1 and 0.2 is just above 0.15, so
    a level valley floor would seem to drain backward, and a fill could dam it."""
    if min(readings) == max(readings):
        return readings[0]
    return float(sum(Decimal(repr(reading)) for reading in sorted(readings)) / len(readings))


def _neighbors(cell):
    column, row = cell
    return [(column + east, row + north) for east, north in STEPS]


def _northward(cell):
    column, row = cell
    return row, column


def _interpolate(void, rim):
    """Gives each cell the mean of the rim cells that it sees in eight directions, weighted by
    nearness. That continues an even slope exactly. A cell that sees none gets the lowest height."""
    floor, ceiling = min(rim.values()), max(rim.values())
    rises, weights = dict.fromkeys(void, 0.0), dict.fromkeys(void, 0.0)
    for (column, row), height in sorted(rim.items()):
        for east, north in STEPS:
            step = distance = math.hypot(east, north)
            cell = (column + east, row + north)
            while cell in void:
                # Working above the floor keeps rounding from taking a cell below it.
                rises[cell] += (height - floor) / distance
                weights[cell] += 1 / distance
                cell = (cell[0] + east, cell[1] + north)
                distance += step
    return {
        cell: min(floor + rises[cell] / weights[cell], ceiling) if weights[cell] else floor
        for cell in void
    }


def _crossings(void_cell, rim, beyond):
    """Returns the ways that water may need through a void: from each low point of the rim to the
    lowest, or out of the region if the void reaches its edge."""
    low_points = sorted(
        (height, cell) for cell, height in rim.items()
        if not any(other in rim and (rim[other], other) < (height, cell) for other in _neighbors(cell))
    )
    target = None if beyond else low_points.pop(0)[1]
    return [_Crossing(height, cell, target, void_cell) for height, cell in low_points]


def _needed_voids(links):
    """`links` has the pools that each void would join if it were breached. Returns a set of voids
    that joins all that they do, and has none to spare. It does without the last ones if it can."""
    voids = [void for void, pools in links.items() if len(pools) > 1]
    if len(voids) <= 1:
        return set(voids)
    first, last = voids[:len(voids) // 2], voids[len(voids) // 2:]
    needed = _needed_voids(_links_after(first, last, links))
    return needed | _needed_voids(_links_after(needed, first, links))


def _links_after(breached, voids, links):
    """Returns the links of `voids`, once the pools that the `breached` voids join count as one."""
    parents = {}

    def joined(pool):
        while (parent := parents.get(pool, pool)) != pool:
            parents[pool] = parents.get(parent, parent)
            pool = parents[pool]
        return pool

    for void in breached:
        pools = {joined(pool) for pool in links[void]}
        parents.update(dict.fromkeys(pools, min(pools)))
    return {void: {joined(pool) for pool in links[void]} for void in voids}


class _Dam:
    """A fill that water has to get through. Otherwise a void across a valley would leave a pit on
    its upstream side. `upward` lists the rim's cells from the bottom up."""

    def __init__(self, fill, rim, upward, outlets):
        self._fill, self._rim = fill, rim
        self._upward, self._draining = iter(upward), set(outlets)

    def breach(self, source):
        """Lowers the fill so that a rim cell can drain through it, to an outlet or to a rim cell
        that comes earlier. Call this in upward order. Returns the heights that have changed.

        A line down a stream would climb in and out of a slot one cell wide. So a long channel gets
        a trough first, and only what still blocks the water after that is cut as a slot."""
        fill, level = self._fill, self._rim[source]
        self._draining.update(takewhile(lambda cell: cell != source, self._upward))
        channel = _cheapest_channel(source, level, fill, self._draining)

        troughs = {}
        for start, end in self._straight_stretches([*channel, source], level):
            trough = _trough(fill, start, end, level)
            fill.update(trough)
            troughs |= trough
        if troughs:
            channel = _cheapest_channel(source, level, fill, self._draining)

        lowered = troughs | {cell: level for cell in channel if fill[cell] > level}
        if troughs:  # Their banks may have hollows.
            _level_hollows(lowered, self._heights_around(lowered))
        fill.update(lowered)
        self._draining.update(channel, [source])
        return lowered

    def _straight_stretches(self, way, level):
        """Returns the ends of each long part of the way that has to be dug, and could run straight
        for at most twice the digging. So a channel still goes round a spur."""
        if len(way) < MIN_STRETCH or not (digging := self._digging(way, level)):
            return []
        if self._digging(_cells_between(way[0], way[-1]), level) <= 2 * digging:
            return [(way[0], way[-1])]
        middle = len(way) // 2
        halves = [way[:middle + 1], way[middle:]]
        return [ends for half in halves for ends in self._straight_stretches(half, level)]

    def _digging(self, cells, level):
        return sum(max(self._height(cell) - level, 0.0) for cell in cells)

    def _heights_around(self, cells):
        around = {other for cell in cells for other in _neighbors(cell) if other not in cells}
        return {cell: self._height(cell) for cell in around}

    def _height(self, cell):
        """Anywhere past the rim, or outside the region, is as good as a wall."""
        return self._fill.get(cell, self._rim.get(cell, math.inf))


def _cells_between(start, end):
    """Returns the cells on a straight line, including its ends."""
    east, north = end[0] - start[0], end[1] - start[1]
    steps = max(abs(east), abs(north))
    return [
        (start[0] + round(east * step / steps), start[1] + round(north * step / steps))
        for step in range(steps + 1)
    ]


def _distance_from_line(cell, start, end):
    x, y = cell[0] - start[0], cell[1] - start[1]
    east, north = end[0] - start[0], end[1] - start[1]
    along = min(max((x * east + y * north) / (east * east + north * north), 0), 1)
    return math.hypot(x - along * east, y - along * north)


def _trough(fill, start, end, level):
    """Returns the heights that bring the fill down to `level` along a line, with banks that ease
    back up to it. No cell comes down by more than the highest on the line has to."""
    pending = [cell for cell in _cells_between(start, end) if cell in fill]
    greatest_depth = max(fill[cell] for cell in pending) - level
    bank_width = min(math.dist(start, end) / 3, MAX_BANK_WIDTH)

    heights, seen = {}, set(pending)
    while pending:
        cell = pending.pop()
        up_bank = max(_distance_from_line(cell, start, end) - FLOOR_REACH, 0) / bank_width
        if up_bank >= 1:
            continue
        excess = fill[cell] - level
        cut = min(excess, greatest_depth) * (1 + math.cos(math.pi * up_bank)) / 2
        if cut > 0:
            heights[cell] = level + (excess - cut)
        unseen = [other for other in _neighbors(cell) if other in fill and other not in seen]
        seen.update(unseen)
        pending += unseen
    return heights


def _cheapest_channel(source, level, fill, draining):
    """Returns the filled cells on the way from the source to a draining cell. Of the ways that need
    the least digging to get down to `level`, it takes the shortest."""
    came_from = {source: None}
    queue = [(0.0, 0, source)]
    while True:  # A void is connected and touches all of its rim, so there is a way.
        dug, length, cell = heapq.heappop(queue)
        neighbors = _neighbors(cell)
        if not draining.isdisjoint(neighbors):
            break
        for other in neighbors:
            if other in fill and other not in came_from:
                came_from[other] = cell
                heapq.heappush(queue, (dug + max(fill[other] - level, 0.0), length + 1, other))

    channel = []
    while cell != source:
        channel.append(cell)
        cell = came_from[cell]
    return channel


def _level_hollows(fill, rim):
    """Raises each hollow in the fill to the height at which it spills onto the rim."""
    unreached = set(fill)
    queue = sorted((height, cell) for cell, height in rim.items())
    while queue:
        level, cell = heapq.heappop(queue)
        for other in _neighbors(cell):
            if other in unreached:
                unreached.remove(other)
                fill[other] = max(fill[other], level)
                heapq.heappush(queue, (fill[other], other))
