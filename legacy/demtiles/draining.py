"""Decides which water gets a channel through a fill. There are two kinds.

A rim cell is trapped if it has no lower measured neighbor. That shows from its void alone, so it's
released as the void is filled. A pond is water that runs downhill from a rim, ends in a dip and
backs up against the fill. Its way out may be anywhere, so it waits until every void is filled.
"""
from collections import defaultdict, namedtuple
from itertools import groupby

from .cells import neighbors, northward
from .channels import Dam
from .pools import Pools
from .region import MEASURED

# Water at `level` that may have to go through void_cell's void, from a rim cell to the target. That
# is another rim cell, or None for anywhere outside the region.
_Crossing = namedtuple("_Crossing", "level source target void_cell")


def release_trapped_cells(region, fill, rim):
    """Lowers the fill so that each trapped cell, but for the rim's lowest, drains to the rim."""
    trapped = {cell for cell in rim if not _runs_downhill(region, cell)}

    # Of cells at one height, the trapped come last, so that they can drain to one that leads away.
    upward = sorted(rim, key=lambda cell: (rim[cell], cell in trapped, cell))

    # The region's edge is no outlet here. A channel that stopped there could cut this water off
    # from the lower part of the rim, where it may really go.
    dam = Dam(fill, rim, upward, outlets=())
    for cell in upward[1:]:
        if cell in trapped:
            dam.breach(cell)


def _runs_downhill(region, cell):
    height = region.height(cell)
    return any(
        region.mask(other) == MEASURED and region.height(other) < height for other in neighbors(cell)
    )


def crossings_of(void, rim, beyond):
    """Returns the ways that a pond may need through a void: from each low point of the rim to the
    lowest, or out of the region if the void reaches its edge."""
    # This cell settles ties, so it mustn't depend on the order of the tiles.
    void_cell = min(void, key=northward)
    low_points = sorted(
        (height, cell) for cell, height in rim.items()
        if not any(other in rim and (rim[other], other) < (height, cell) for other in neighbors(cell))
    )
    target = None if beyond else low_points.pop(0)[1]
    return [_Crossing(height, cell, target, void_cell) for height, cell in low_points]


def release_ponds(region, crossings):
    """Cuts a channel for each crossing that water has no other way to make. The lowest go first,
    since one channel can spare a higher one. Those at the same level are weighed together, since
    any of them may spare another."""
    if not crossings:
        return
    crossings.sort(key=lambda each: (each.level, each.source, northward(each.void_cell)))
    last_crossings = {crossing.void_cell: crossing for crossing in crossings}
    pools = Pools(region.chunks, [crossing.level for crossing in crossings])
    dams = {}  # for the voids that have been breached, until their last crossing

    for level, tied in groupby(crossings, key=lambda each: each.level):
        tied = list(tied)
        pools.rise_to(level)
        links = defaultdict(set)
        for _, source, target, void_cell in tied:
            links[void_cell] |= {pools.at(source), pools.at(target)}
        needed = _needed_voids(links)

        for crossing in tied:
            _, source, target, void_cell = crossing
            if void_cell in needed and pools.at(source) != pools.at(target):
                if void_cell not in dams:
                    dams[void_cell] = _pond_dam(region, void_cell)
                lowered = dams[void_cell].breach(source)
                region.store_fill(lowered, region.floor(void_cell))
                pools.lower(lowered)
                pools.rise_to(level)
            if crossing is last_crossings[void_cell]:
                dams.pop(void_cell, None)


def _pond_dam(region, void_cell):
    void, rim, beyond = region.trace_void(void_cell)

    # This has to be the order of the crossings. Then every rim cell before a source already reaches
    # the target, so a channel to any of them will do.
    upward = sorted(rim, key=lambda cell: (rim[cell], cell))

    # Where the void reaches the region's edge, the outside is the target, so it's an outlet too.
    return Dam({cell: region.height(cell) for cell in void}, rim, upward, outlets=beyond)


def _needed_voids(links):
    """`links` has the pools that each void would join if it were breached. Returns a set of voids
    that joins all that they do, and has none to spare. It does without the last ones if it can."""
    voids = [void for void, pools in links.items() if len(pools) > 1]
    if len(voids) <= 1:
        return set(voids)
    first, last = voids[:len(voids) // 2], voids[len(voids) // 2:]
    needed = _needed_voids(_links_after(first, last, links))
    return needed | _needed_voids(_links_after(needed, first, links))


def _links_after(breached, voids, links):
    """Returns the links of `voids`, once the pools that the `breached` voids join count as one."""
    parents = {}

    def joined(pool):
        while (parent := parents.get(pool, pool)) != pool:
            parents[pool] = parents.get(parent, parent)
            pool = parents[pool]
        return pool

    for void in breached:
        pools = {joined(pool) for pool in links[void]}
        parents.update(dict.fromkeys(pools, min(pools)))
    return {void: {joined(pool) for pool in links[void]} for void in voids}
