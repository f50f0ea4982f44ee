"""Shapes one fill so that water gets through it.

A channel is the way that's opened from a rim cell through a fill, down to that cell's height. Where
it's long and fairly straight, it's dug as a trough, which has a level floor and sloping banks. The
rest is dug as a slot, one cell wide. A notch is what a profile shows where it crosses either.
"""
import heapq
import math
from itertools import takewhile

from .cells import neighbors

# A trough takes at least MIN_TROUGH_LENGTH cells of a channel. Its floor reaches FLOOR_REACH cells
# to each side, and a bank is a third as wide as the trough is long, up to MAX_BANK_WIDTH cells.
MIN_TROUGH_LENGTH, FLOOR_REACH, MAX_BANK_WIDTH = 12, 1, 8


class Dam:
    """A fill that water has to get through. Otherwise a void across a valley would leave a pit on
    its upstream side. `upward` lists the rim's cells from the bottom up, and `outlets` has any
    other cells at which a channel may end."""

    def __init__(self, fill, rim, upward, outlets):
        self._fill, self._rim = fill, rim
        self._upward, self._draining = iter(upward), set(outlets)

    def breach(self, source):
        """Lowers the fill so that a rim cell can drain through it, to an outlet or to a rim cell
        that comes earlier. Call this in upward order. Returns the heights that have changed.

        A line down a stream would climb in and out of a slot one cell wide. So a long channel gets
        a trough first, and only what still blocks the water after that is cut as a slot."""
        fill, level = self._fill, self._rim[source]
        self._draining.update(takewhile(lambda cell: cell != source, self._upward))
        channel = _cheapest_channel(source, level, fill, self._draining)

        troughs = {}
        for start, end in self._trough_ends([*channel, source], level):
            trough = _trough(fill, start, end, level)
            fill.update(trough)
            troughs |= trough
        if troughs:
            channel = _cheapest_channel(source, level, fill, self._draining)

        lowered = troughs | {cell: level for cell in channel if fill[cell] > level}
        if troughs:  # Their banks may have hollows.
            level_hollows(lowered, self._heights_around(lowered))
        fill.update(lowered)
        self._draining.update(channel, [source])
        return lowered

    def _trough_ends(self, way, level):
        """Returns the ends of each long part of the way that has to be dug, and could run straight
        for at most twice the digging. So a channel still goes round a spur."""
        if len(way) < MIN_TROUGH_LENGTH or not (digging := self._digging(way, level)):
            return []
        if self._digging(_cells_between(way[0], way[-1]), level) <= 2 * digging:
            return [(way[0], way[-1])]
        middle = len(way) // 2
        halves = [way[:middle + 1], way[middle:]]
        return [ends for half in halves for ends in self._trough_ends(half, level)]

    def _digging(self, cells, level):
        return sum(max(self._height(cell) - level, 0.0) for cell in cells)

    def _heights_around(self, cells):
        around = {other for cell in cells for other in neighbors(cell) if other not in cells}
        return {cell: self._height(cell) for cell in around}

    def _height(self, cell):
        """Anywhere past the rim, or outside the region, is as good as a wall."""
        return self._fill.get(cell, self._rim.get(cell, math.inf))


def _cells_between(start, end):
    """Returns the cells on a straight line, including its ends."""
    east, north = end[0] - start[0], end[1] - start[1]
    steps = max(abs(east), abs(north))
    return [
        (start[0] + round(east * step / steps), start[1] + round(north * step / steps))
        for step in range(steps + 1)
    ]


def _distance_from_line(cell, start, end):
    x, y = cell[0] - start[0], cell[1] - start[1]
    east, north = end[0] - start[0], end[1] - start[1]
    along = min(max((x * east + y * north) / (east * east + north * north), 0), 1)
    return math.hypot(x - along * east, y - along * north)


def _trough(fill, start, end, level):
    """Returns the heights that bring the fill down to `level` along a line, with banks that ease
    back up to it. No cell comes down by more than the highest on the line has to."""
    pending = [cell for cell in _cells_between(start, end) if cell in fill]
    greatest_depth = max(fill[cell] for cell in pending) - level
    bank_width = min(math.dist(start, end) / 3, MAX_BANK_WIDTH)

    heights, seen = {}, set(pending)
    while pending:
        cell = pending.pop()
        up_bank = max(_distance_from_line(cell, start, end) - FLOOR_REACH, 0) / bank_width
        if up_bank >= 1:
            continue
        excess = fill[cell] - level
        cut = min(excess, greatest_depth) * (1 + math.cos(math.pi * up_bank)) / 2
        if cut > 0:
            heights[cell] = level + (excess - cut)
        unseen = [other for other in neighbors(cell) if other in fill and other not in seen]
        seen.update(unseen)
        pending += unseen
    return heights


def _cheapest_channel(source, level, fill, draining):
    """Returns the filled cells on the way from the source to a draining cell. Of the ways that need
    the least digging to get down to `level`, it takes the shortest."""
    came_from = {source: None}
    queue = [(0.0, 0, source)]
    while True:  # A void is connected and touches all of its rim, so there is a way.
        dug, length, cell = heapq.heappop(queue)
        around = neighbors(cell)
        if not draining.isdisjoint(around):
            break
        for other in around:
            if other in fill and other not in came_from:
                came_from[other] = cell
                heapq.heappush(queue, (dug + max(fill[other] - level, 0.0), length + 1, other))

    channel = []
    while cell != source:
        channel.append(cell)
        cell = came_from[cell]
    return channel


def level_hollows(fill, rim):
    """Raises each hollow in the fill to the height at which it spills onto the rim."""
    unreached = set(fill)
    queue = sorted((height, cell) for cell, height in rim.items())
    while queue:
        level, cell = heapq.heappop(queue)
        for other in neighbors(cell):
            if other in unreached:
                unreached.remove(other)
                fill[other] = max(fill[other], level)
                heapq.heappush(queue, (fill[other], other))
