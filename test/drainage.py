"""Finds voids, rims and catchments slowly and plainly. It shares no code with the module.

A cell is a (column, row) pair, and `ground` maps each cell to its height or NODATA.
"""
import math

from surveys import NODATA


def around(cells, ground):
    near = {(c + east, r + north) for c, r in cells for east in (-1, 0, 1) for north in (-1, 0, 1)}
    return near & ground.keys()


def voids(ground):
    """Yields each void and its rim."""
    nodata = {cell for cell, height in ground.items() if height == NODATA}
    while nodata:
        void = {min(nodata)}
        while (grown := around(void, ground) & nodata) != void:
            void = grown
        nodata -= void
        yield void, around(void, ground) - void


def catchment(ends, cells, ground, height_of):
    """Returns those of `cells` from which water can reach one of `ends` without ever rising."""
    reached, pending = set(ends), list(ends)
    while pending:
        below = pending.pop()
        for cell in (around([below], ground) & cells) - reached:
            if height_of(cell) >= height_of(below):
                reached.add(cell)
                pending.append(cell)
    return reached


def rim_drains(void, rim, ground, height_of):
    """Says that all the water in a void or on its rim runs away, or gathers at one lowest cell."""
    exits = {
        cell for cell in rim
        if any(NODATA != ground[other] < ground[cell] for other in around([cell], ground) - rim)
    }
    floor = min(ground[cell] for cell in rim)
    return any(
        catchment(exits | {lowest}, void | rim, ground, height_of) == void | rim
        for lowest in rim if ground[lowest] == floor
    )


def broken_rules(void, rim, ground, height_of):
    """Returns the rules on rims and pits that a void's fill breaks. With no rim, it has no fill."""
    if not rim:
        return []
    floor, ceiling = min(map(height_of, rim)), max(map(height_of, rim))
    rules = {
        "it's within its rim's heights": all(floor <= height_of(cell) <= ceiling for cell in void),
        "it has no hollow": catchment(rim, void, ground, height_of) == void | rim,
        "it leaves no pit on its rim": rim_drains(void, rim, ground, height_of),
    }
    return [rule for rule, holds in rules.items() if not holds]


def even_fill(cell, ground):
    """Returns a void cell's height before any channel is cut: the mean of the measured cells that
    it sees in eight directions, weighted by nearness. That's minus infinity if it sees none."""
    weights = {}
    for seen in around([cell], ground) - {cell}:
        east, north = seen[0] - cell[0], seen[1] - cell[1]
        while ground.get(seen) == NODATA:
            seen = (seen[0] + east, seen[1] + north)
        if seen in ground:
            weights[seen] = 1 / math.dist(cell, seen)
    total = sum(ground[seen] * weight for seen, weight in weights.items())
    return total / sum(weights.values()) if weights else -math.inf


def runs_downhill(cell, ground):
    return any(NODATA != ground[other] < ground[cell] for other in around([cell], ground))


def at_edge(cells, ground):
    return {cell for cell in cells if len(around([cell], ground)) < 9}


def spread(start, wet, ground):
    """Returns those of the `wet` cells that water gets to from the start."""
    reached = added = set(start)
    while added := (around(added, ground) & wet) - reached:
        reached = reached | added
    return reached


def water_levels(ground, drains):
    """Returns how high water must rise at each cell to get to a drain or off the edge."""
    near = {cell: around([cell], ground) for cell in ground}
    levels = {
        cell: height if cell in drains or len(near[cell]) < 9 else math.inf
        for cell, height in ground.items()
    }
    while True:
        lowered = {
            cell: max(height, min(levels[other] for other in near[cell]))
            for cell, height in ground.items()
        }
        if lowered == levels:
            return levels
        levels = lowered
