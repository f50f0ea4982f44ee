#!/usr/bin/env python3
"""Checks that a fill gets no channel that the water doesn't need."""
import math
import random
import sys
import unittest
from itertools import permutations

sys.dont_write_bytecode = True
from drainage import at_edge, broken_rules, even_fill, runs_downhill, spread, voids, water_levels
from harness import ServiceTest
from regions import filled
from surveys import NODATA, cut_tile, tile_of_rows, tile_text

REGIONS = 4000

# The pond reaches both voids at 20 m, and can leave by the north one, which fills to 17 m.
TIE = [
    [50, 50,  0,      0,  0,  0],
    [50, 50, 50, NODATA,  1,  0],
    [50, 15, 20,     50,  1,  0],
    [50, 50, 50, NODATA, 50, 50],
    [50, 50, 50,     50, 50, 50],
    [40, 40, 40,     40, 40, 40],
]


def rough_region(seed):
    """Returns ground with a few voids, and the region that's filled from its 3 or 4 tiles. That's
    inside one of the module's chunks, or touches or crosses their borders."""
    rng = random.Random(seed)
    side, top = rng.randint(3, 6), rng.choice([8, 30, 10**6])
    west, south = [rng.choice([10, 64 - rng.randint(0, 2 * side), -side]) for _ in range(2)]
    corners = [(west + x, south + y) for x in (0, side) for y in (0, side)]
    corners = rng.sample(corners, rng.randint(3, 4))
    ground = {
        (x + c, y + r): rng.randint(0, top)
        for x, y in corners for c in range(side) for r in range(side)
    }
    ground |= dict.fromkeys(rng.sample(list(ground), rng.randint(1, len(ground) // 8)), NODATA)
    return ground, filled(*[cut_tile(ground, x, y, side) for x, y in corners])


def tied_region(seed):
    """Returns ground whose ponds all spill at one height, into many voids, and its filled region."""
    rng = random.Random(seed)
    side, shares = rng.randint(6, 12), rng.choice([(1, 2, 5), (1, 1, 4), (1, 1, 1)])
    west, south = [64 - rng.randint(0, side) for _ in range(2)]
    ground = {
        (west + c, south + r): rng.choices([rng.randint(0, 9), 10, 50], shares)[0]
        for c in range(side) for r in range(side)
    }
    if rng.random() < 0.5:
        ground |= dict.fromkeys(at_edge(ground, ground), 50)
    ground |= dict.fromkeys(rng.sample(list(ground), rng.randint(2, len(ground) // 5)), NODATA)
    return ground, filled(cut_tile(ground, west, south, side))


def winding_valley(seed):
    """Returns a bumpy valley, and a survey that missed large patches of it but for a few cells."""
    rng = random.Random(seed)
    bend, bumps = rng.uniform(0, 8), rng.choice([0, 3, 30, 100])
    stream = {x: 14 + bend * math.sin(x / 4 + seed) for x in range(28)}
    truth = {
        (x, y): round(30 * abs(y - stream[x])) - 4 * x + rng.randint(0, bumps)
        for x in range(28) for y in range(28)
    }
    patches = [(x, stream[x], rng.uniform(2, 7)) for x in rng.sample(range(4, 24), rng.randint(1, 8))]
    return truth, truth | {
        cell: NODATA for cell in truth
        if any(math.dist(cell, (x, y)) < radius for x, y, radius in patches) and rng.random() < 0.97
    }


def cut_anew(ground, rng):
    """Returns tiles of any sizes that cover just this ground, in any order. They may overlap."""
    tiles, uncovered = [], set(ground)
    for x, y in rng.sample(list(ground), len(ground)):
        side = rng.randint(1, 5)
        square = {(x + c, y + r) for c in range(side) for r in range(side)}
        if not square <= ground.keys():
            side, square = 1, {(x, y)}
        if square & uncovered:
            tiles.append(cut_tile(ground, x, y, side))
            uncovered -= square
    return tiles


def has_another_way(source, void, rim, ground, height_of):
    """Says that water on a rim cell can do without the void. Rising no higher than that cell, it
    gets to everywhere that a channel could take it. All the region's edges count as one place."""
    level = ground[source]
    wet = {cell for cell in ground.keys() - void if height_of(cell) <= level}
    reached = spread([source], wet, ground)
    if at_edge(reached, ground):
        reached = spread(at_edge(wet, ground), wet, ground)
    elif at_edge(void, ground):
        return False
    return rim & wet <= reached


def needs_notch(source, void, rim, ground, height_of):
    return not (runs_downhill(source, ground) and has_another_way(source, void, rim, ground, height_of))


class RoughGround(unittest.TestCase):
    def check_notches(self, draw_region):
        notch_count, needless = 0, []
        for seed in range(REGIONS):
            ground, region = draw_region(seed)
            for void, rim in voids(ground):
                notches = {
                    region.height(cell) for cell in void
                    if region.height(cell) < even_fill(cell, ground) - 1e-6
                }
                notch_count += len(notches)
                needed = {
                    ground[cell] for cell in rim
                    if ground[cell] in notches and needs_notch(cell, void, rim, ground, region.height)
                }
                if notches != needed:
                    needless.append(seed)
        self.assertEqual(needless, [])
        self.assertGreater(notch_count, REGIONS)

    def test_every_notch_is_for_water_that_cant_run_downhill_or_has_no_other_way(self):
        self.check_notches(rough_region)

    def test_where_voids_tie_none_has_a_notch_that_the_others_could_spare_it(self):
        self.check_notches(tied_region)

    def test_the_same_ground_has_the_same_fill_however_its_tiles_are_cut_and_ordered(self):
        changed = []
        for seed in range(500):
            for ground, region in [rough_region(seed), tied_region(seed)]:
                other = filled(*cut_anew(ground, random.Random(seed)))
                if any(other.height(cell) != region.height(cell) for cell in ground):
                    changed.append(seed)
        self.assertEqual(changed, [])


class Troughs(unittest.TestCase):
    def test_a_wide_channel_keeps_the_rules_on_rims_pits_ponds_and_notches(self):
        trough_count = 0
        for seed in range(200):
            truth, ground = winding_valley(seed)
            region = filled(cut_tile(ground, 0, 0, 28))
            heights = {cell: region.height(cell) for cell in ground}
            other = filled(*cut_anew(ground, random.Random(seed)))
            self.assertTrue(all(other.height(cell) == heights[cell] for cell in ground), seed)

            before, after = water_levels(truth, []), water_levels(heights, [])
            measured = [cell for cell in ground if ground[cell] != NODATA]
            self.assertTrue(all(heights[cell] == ground[cell] for cell in measured), seed)
            self.assertTrue(all(after[cell] <= before[cell] for cell in measured), seed)

            for void, rim in voids(ground):
                self.assertEqual(broken_rules(void, rim, ground, heights.get), [], seed)

                # A bank may be at any height, but nothing is cut below the water that needs it.
                cut = {heights[cell] for cell in void if heights[cell] < even_fill(cell, ground) - 1e-6}
                trough_count += not cut <= {ground[cell] for cell in rim}
                self.assertTrue(not cut or any(
                    needs_notch(cell, void, rim, ground, heights.get)
                    for cell in rim if ground[cell] == min(cut)
                ), seed)
        self.assertGreater(trough_count, 100)


class Ridges(ServiceTest):
    def heights_along(self, request, rows):
        """The rows start at the north, and the south-west cell is at 10, 10."""
        self.write("a.asc", tile_of_rows(10, 10, rows))
        samples = self.start("--json").ask_json(request)["samples"]
        return [float(sample["height"]) for sample in samples]

    def test_water_that_leaves_by_a_diagonal_step_needs_no_notch(self):
        heights = self.heights_along("12 11 12 13 1", [
            [50, 50,     50, 50, 50],
            [19, 50,     50, 50, 50],
            [50, 20, NODATA, 10,  9],
            [50, 50,     50, 50, 50],
            [50, 50,     50, 50, 50],
        ])
        self.assertEqual(heights, [50, 39.749, 50])

    def test_a_ridge_beside_level_ground_has_a_notch(self):
        bank = [[50] * 5] * 2
        heights = self.heights_along("12 11 12 13 1", [*bank, [20, 20, NODATA, 10, 9], *bank])
        self.assertEqual(heights, [50, 20, 50])

    def bank_of_pond(self, north_rim):
        return self.heights_along("13 11 13 15 1", [
            [50, 50,        50,     50, 50, 50, 50],
            [50, 50,        50,     50, 50, 50, 50],
            [50, 50, north_rim, NODATA, 10,  9,  8],
            [50, 15,        50,     50, 50, 50, 50],
            [50, 50,        20, NODATA, 10,  9,  8],
            [50, 50,        50,     50, 50, 50, 50],
            [50, 50,        50,     50, 50, 50, 50],
        ])

    def test_a_pond_behind_two_voids_gets_one_notch(self):
        self.assertEqual(self.bank_of_pond(north_rim=21), [50, 20, 50, 39.895, 50])

    def test_a_pond_that_reaches_two_voids_at_the_same_height_gets_one_notch(self):
        self.assertEqual(self.bank_of_pond(north_rim=20), [50, 20, 50, 39.749, 50])

    def test_a_pond_that_drains_through_one_fill_needs_no_notch_in_the_other(self):
        self.assertEqual(self.heights_along("13 11 13 14 1", TIE), [50, 41.819, 50, 16.966])
        self.assertEqual(self.heights_along("13 14 13 11 1", TIE[::-1]), [50, 41.819, 50, 16.966])

    def test_a_rim_cell_with_no_lower_neighbor_gets_a_way_through_each_void(self):
        no_pond = [[50 if height == 15 else height for height in row] for row in TIE]
        self.assertEqual(self.heights_along("13 11 13 14 1", no_pond), [50, 20, 50, 16.966])

    def test_the_tiles_names_dont_decide_a_tie(self):
        corners = [(10, 61), (13, 61), (10, 64), (13, 64)]
        for names in permutations("abcd"):
            for name, corner in zip(names, corners):
                self.write(f"{name}.asc", tile_text(*corner, 3, lambda x, y: TIE[66 - y][x - 10]))
            samples = self.start("--json").ask_json("13 62 13 65 1")["samples"]
            heights = [float(sample["height"]) for sample in samples]
            self.assertEqual(heights, [50, 41.819, 50, 16.966], names)


if __name__ == "__main__":
    unittest.main()
