"""Gives each void its heights."""
import math

from .cells import STEPS
from .channels import level_hollows
from .draining import crossings_of, release_ponds, release_trapped_cells


def fill_voids(region):
    """Call this once, after the last tile is added. A void that has no rim is left empty."""
    rimless, crossings = set(), []
    for first in region.nodata_cells():
        if region.floor(first) is not None or first in rimless:
            continue
        void, rim, beyond = region.trace_void(first)
        if not rim:
            rimless |= void
            continue
        fill = _interpolate(void, rim)
        release_trapped_cells(region, fill, rim)
        level_hollows(fill, rim)
        region.store_fill(fill, min(rim.values()))
        crossings += crossings_of(void, rim, beyond)
    release_ponds(region, crossings)


def _interpolate(void, rim):
    """Gives each cell the mean of the rim cells that it sees in eight directions, weighted by
    nearness. That continues an even slope exactly. A cell that sees none gets the lowest height."""
    floor, ceiling = min(rim.values()), max(rim.values())
    rises, weights = dict.fromkeys(void, 0.0), dict.fromkeys(void, 0.0)
    for (column, row), height in sorted(rim.items()):
        for east, north in STEPS:
            step = distance = math.hypot(east, north)
            cell = (column + east, row + north)
            while cell in void:
                # Working above the floor keeps rounding from taking a cell below it.
                rises[cell] += (height - floor) / distance
                weights[cell] += 1 / distance
                cell = (cell[0] + east, cell[1] + north)
                distance += step
    return {
        cell: min(floor + rises[cell] / weights[cell], ceiling) if weights[cell] else floor
        for cell in void
    }
