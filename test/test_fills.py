#!/usr/bin/env python3
"""Holds the heights that the built program prints to the rules on filling.

The voids and rims come from what the test wrote in the tiles, and never from the module. Many small
regions, called islands, go in one folder, so that one run of the program covers them all.
"""
import random
import sys
import unittest
from collections import defaultdict
from decimal import Decimal
from fractions import Fraction

sys.dont_write_bytecode = True
from drainage import around, broken_rules, catchment, voids, water_levels
from harness import ServiceTest
from surveys import NODATA, cut_tile, tile_text

ISLANDS = 500
PITCH = 21  # This leaves a gap between islands, and puts some across the module's chunks.


def lay_out_tiles(rng, island):
    """Returns the cells of three or four tiles, which touch, share an edge or overlap further."""
    side = rng.randint(3, 7)
    offsets = [0, side - rng.choice([0, 1, 1, 1, 2])]
    west = (island - ISLANDS // 2) * PITCH
    corners = [(west + x, y - 3) for x in offsets for y in offsets][:rng.randint(3, 4)]
    return [[(x + c, y + r) for c in range(side) for r in range(side)] for x, y in corners]


def joined(tiles):
    """Returns the exact mean of each cell's readings, or NODATA if no tile measured it."""
    readings = defaultdict(list)
    for tile in tiles:
        for cell, height in tile.items():
            readings[cell] += [Fraction(height)] * (height != NODATA)
    return {cell: sum(each) / len(each) if each else NODATA for cell, each in readings.items()}


def printed_form(height):
    return Decimal(round(height * 1000)) / 1000


def rough_island(island):
    """Each tile makes up its own readings, so most shared cells are disputed."""
    rng = random.Random(island)
    void_share, places = rng.choice([0.1, 0.3, 0.5, 0.9]), rng.choice([1, 3, 5])
    levels = [
        Decimal(rng.randint(-9000, 9000)).scaleb(-places) for _ in range(rng.choice([1, 2, 4, 200]))
    ]
    return [
        {cell: NODATA if rng.random() < void_share else rng.choice(levels) for cell in cells}
        for cells in lay_out_tiles(rng, island)
    ]


def draining_island(island):
    """Returns an outlet, and a patchy survey of ground that all drains to it, with level reaches.
    Tiles disagree on a shared cell, but the mean of their readings is its true height."""
    rng = random.Random(island)
    layout = lay_out_tiles(rng, island)
    tiles = [dict.fromkeys(cells, NODATA) for cells in layout]
    cells = dict.fromkeys(cell for cells in layout for cell in cells)

    # The ground grows outward from the outlet, lowest first, and never falls on the way.
    outlet = rng.choice(list(cells))
    truth, pending = {outlet: Decimal(rng.randint(-500, 500)) / 10}, [outlet]
    while pending:
        below = min(pending, key=truth.get)
        pending.remove(below)
        for cell in sorted(around([below], cells) - truth.keys()):
            truth[cell] = truth[below] + Decimal(rng.choice([0, 0, 1, 50, 300])) / 10
            pending.append(cell)

    void_share = rng.choice([0.1, 0.3, 0.6])
    for cell, height in truth.items():
        if cell == outlet or rng.random() >= void_share:
            owners = [tile for tile in tiles if cell in tile]
            first, *others = rng.sample(owners, rng.randint(1, len(owners)))
            first[cell] = height
            for tile in others:
                error = Decimal(rng.randint(-30, 30)) / 10
                tile[cell], first[cell] = height + error, first[cell] - error
    return outlet, tiles


def surveyed_island(island):
    """Returns any ground at all, with its dips and ponds, and a survey that missed patches of it."""
    rng = random.Random(island)
    layout = lay_out_tiles(rng, island)
    top = rng.choice([1, 3, 1000])
    truth = {cell: rng.randint(0, top) for cells in layout for cell in cells}
    missed = set()
    for centre in rng.sample(list(truth), rng.randint(1, len(truth) // 6)):
        missed |= rng.choice([{centre}, {centre}, around([centre], truth)])
    return truth, [
        {cell: NODATA if cell in missed else truth[cell] for cell in cells} for cells in layout
    ]


class Fills(ServiceTest):
    def start_on(self, islands):
        for island, tiles in enumerate(islands):
            for number, tile in enumerate(tiles):
                (west, south), (east, _) = min(tile), max(tile)
                self.write(f"{island}_{number}.asc", cut_tile(tile, west, south, east - west + 1))
        return self.start("--json")

    def read_cells(self, service, ground):
        """Returns the height printed at each cell that has one, and checks its mark."""
        heights = {}
        for x, y in ground:
            answer = service.ask_json(f"{x} {y} {x} {y} 1")
            if "error" in answer:
                self.assertEqual(answer["error"], f"there's no elevation data at {x}.000 {y}.000")
                continue
            [sample] = answer["samples"]
            self.assertEqual(sample["filled"], ground[x, y] == NODATA, (x, y))
            heights[x, y] = sample["height"]
        return heights

    def test_rough_ground_is_filled_from_its_rim_and_has_no_new_pit(self):
        # In island 3890, rounding once printed a fill a millimetre above its whole rim.
        islands = [rough_island(island) for island in [*range(ISLANDS), 3890]]
        service = self.start_on(islands)
        for island, tiles in enumerate(islands):
            ground = joined(tiles)
            heights = self.read_cells(service, ground)
            for cell, height in ground.items():
                if height != NODATA:
                    self.assertEqual(heights[cell], printed_form(height), (island, cell))

            for void, rim in voids(ground):
                self.assertEqual(void & heights.keys(), void if rim else set(), island)
                self.assertEqual(broken_rules(void, rim, ground, heights.get), [], island)

    def test_ground_that_drained_before_it_had_voids_still_drains(self):
        islands = [draining_island(island) for island in range(ISLANDS)]
        service = self.start_on(tiles for _, tiles in islands)
        dammed = []
        for island, (outlet, tiles) in enumerate(islands):
            ground = joined(tiles)
            heights = self.read_cells(service, ground)
            if catchment([outlet], ground.keys(), ground, heights.get) != ground.keys():
                dammed.append(island)
        self.assertEqual(dammed, [])

    def test_water_never_stands_deeper_than_on_the_true_ground(self):
        islands = [surveyed_island(island) for island in range(ISLANDS)]
        service = self.start_on(tiles for _, tiles in islands)
        flooded = []
        for island, (truth, tiles) in enumerate(islands):
            ground = joined(tiles)
            heights = self.read_cells(service, ground)
            measured = [cell for cell in ground if ground[cell] != NODATA]

            # Water may also leave by a sinkhole, as in a basin that has no outlet.
            for drains in [[], measured[len(measured) // 2:][:1]]:
                before, after = water_levels(truth, drains), water_levels(heights, drains)
                if any(after[cell] > before[cell] for cell in measured):
                    flooded.append(island)
                    break
        self.assertEqual(flooded, [])

    def test_a_disputed_cell_doesnt_dam_a_level_valley(self):
        """In floating point, the mean of 0.1 and 0.2 is a little more than 0.15. That made the rim
        cell on the seam seem to drain upstream, so it got no channel through the fill."""
        def valley(on_seam):
            def height_at(x, y):
                if 7 <= x <= 10 and 1 <= y <= 5:
                    return NODATA
                floor = on_seam if x == 6 else "0" if x > 10 else "0.15"
                return Decimal(floor) + 10 * abs(y - 3)
            return height_at

        self.write("a.asc", tile_text(0, 0, 7, valley("0.1")))
        self.write("b.asc", tile_text(6, 0, 7, valley("0.2")))
        self.assertEqual(self.start("--json").ask_json("0 3 12 3 1")["climb"], 0)

    def climb_down_valley(self, floor):
        """Returns the climb along a valley that runs east. A void covers the floor where it's None."""
        def height_at(x, y):
            if floor[x] is None:
                return NODATA if abs(y - 5) <= 2 else 10 * abs(y - 5)
            return floor[x] + 10 * abs(y - 5)

        self.write("a.asc", tile_text(0, 0, 11, height_at))
        return self.start("--json").ask_json("0 5 10 5 1")["climb"]

    def test_a_void_at_the_edge_doesnt_dam_a_stream_that_leaves_the_region(self):
        self.assertEqual(self.climb_down_valley([7, 6, 5, 4, 3, 2, 1, None, None, None, None]), 0)

    def test_a_dip_upstream_of_a_void_doesnt_become_a_lake(self):
        climb = self.climb_down_valley([9, 5, 1.99, 2, None, None, None, None, 1, 0.5, 0])
        self.assertEqual(climb, Decimal("0.01"))

    def test_a_rim_that_is_lowest_on_its_upstream_side_doesnt_hold_a_lake(self):
        climb = self.climb_down_valley([9, 5, 3, 1.99, None, None, None, None, 2, 1, 0])
        self.assertEqual(climb, Decimal("0.01"))


if __name__ == "__main__":
    unittest.main()
