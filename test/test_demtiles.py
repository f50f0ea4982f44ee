#!/usr/bin/env python3
"""Tests the old Python module by itself."""
import math
import random
import re
import sys
import unittest
from decimal import Decimal
from fractions import Fraction
from itertools import product

sys.dont_write_bytecode = True
from regions import filled, region_of  # This comes first, since it puts demtiles on the path.
from demtiles import MEASURED, OUTSIDE, VOID, TileError, parse_tile
from drainage import broken_rules, catchment, voids
from surveys import NODATA, cut_tile, tile_of_rows, tile_text

GOOD = "ncols 2\nnrows 2\nxllcorner 10\nyllcorner -20\ncellsize 2\n1 2\n3 -9999\n"


def reading_of(word, nodata):
    """Returns the height that a word in a tile is taken for, or else "hole" or "impossible"."""
    text = f"ncols 1 nrows 1 xllcenter 0 yllcenter 0 cellsize 1 NODATA_value {nodata} {word}"
    try:
        [height] = parse_tile(text.encode()).heights
    except TileError as error:
        return "impossible" if "possible height" in str(error) else error
    return "hole" if math.isnan(height) else height


def random_regions():
    """Yields rough ground with many voids, and the region that's filled from its 3 or 4 tiles."""
    for seed in range(1500):
        rng = random.Random(seed)
        side, void_share = rng.randint(2, 7), rng.choice([0.1, 0.3, 0.5, 0.9])
        levels = [rng.randint(-9000, 9000) / 10 for _ in range(rng.choice([1, 2, 4, 200]))]
        offsets = [-3, -3 + side - rng.randint(0, 1)]  # The tiles share an edge, or just touch.
        corners = [(x, y) for x in offsets for y in offsets][:rng.randint(3, 4)]
        ground = {
            (x + c, y + r): NODATA if rng.random() < void_share else rng.choice(levels)
            for x, y in corners for c in range(side) for r in range(side)
        }
        yield seed, ground, filled(*[cut_tile(ground, x, y, side) for x, y in corners])


class Reading(unittest.TestCase):
    def test_a_corner_is_half_a_cell_from_the_centre(self):
        self.assertEqual(parse_tile(GOOD.encode())[:4], (11000, -19000, 2000, 2))

    def test_tiles_that_are_whole_cells_apart_stay_so_when_rounded(self):
        def read_x(key, millimetres, cell_size, noise):
            x = f"{millimetres / 1000 + noise:f}"
            text = f"ncols 1 nrows 1 {key} {x} yllcenter 0 cellsize {cell_size / 1000} 7"
            return parse_tile(text.encode()).x

        rng, misplaced = random.Random(1), []
        for case in range(5000):
            cell_size = Decimal(rng.choice([1, 125, 500, 625, 1000, 30000]))
            centre = rng.randint(-10**10, 10**10) + Decimal(rng.randrange(100)) / 100
            cells = rng.randint(-5000, 5000)
            key, offset = rng.choice([("xllcenter", 0), ("xllcorner", cell_size / 2)])
            noise = Decimal(rng.randint(-2, 2)) / 10**9  # from a program that prints floats in full

            first = read_x("xllcenter", centre, cell_size, 0)
            second = read_x(key, centre + cells * cell_size - offset, cell_size, noise)
            if second - first != cells * cell_size or abs(first - centre) > Decimal("0.5"):
                misplaced.append(case)
        self.assertEqual(misplaced, [])

    def test_the_header_may_name_the_nodata_value(self):
        for nodata in ["-32768", "nan", "-3.4e38"]:
            text = f"NODATA_value {nodata}\r\n" + GOOD.replace("\n1 ", f"\n{nodata} ")
            heights = parse_tile(text.encode()).heights
            self.assertTrue(math.isnan(heights[0]))
            self.assertEqual(list(heights[1:]), [2, 3, -9999])

    def test_a_hole_is_nodata_itself_or_an_impossible_height_within_a_thousandth_of_it(self):
        # Some of these straddle the limit on heights, and some the limit on floats.
        usual = ["0", "9999", "999500", "1e6", "1000500", "3.4028235e38", "1.79769313486232e308"]
        errors = ["0", "1e-9", "1e-4", "0.000999999999", "0.001", "0.001000000001", "0.0011", "2"]
        rng, misread = random.Random(1), []
        for _ in range(5000):
            drawn = f"{rng.uniform(1, 10):.{rng.randint(0, 12)}f}e{rng.randint(0, 307)}"
            nodata = rng.choice([-1, 1]) * Decimal(rng.choice([drawn, rng.choice(usual)]))
            value = nodata * (1 + rng.choice([-1, 1]) * Decimal(rng.choice(errors)))

            if float(value) == float(nodata):
                expected = "hole"
            elif abs(value) <= 10**6:
                expected = float(value)
            elif abs(Fraction(value) / Fraction(nodata) - 1) <= Fraction(1, 1000):
                expected = "hole"
            else:
                expected = "impossible"
            if reading_of(value, nodata) != expected:
                misread.append((value, nodata))
        self.assertEqual(misread, [])

    def test_nothing_is_near_a_number_that_isnt_finite(self):
        for odd in ["inf", "-inf", "nan", "-1e9999999", "-1e" + "9" * 30]:
            for finite in ["-3.4e38", "-1.7976931348623157e308"]:
                self.assertEqual(reading_of(odd, nodata=finite), "impossible", odd)
                self.assertEqual(reading_of(finite, nodata=odd), "impossible", odd)
            self.assertEqual(reading_of(odd, nodata=odd), "hole", odd)
            self.assertEqual(reading_of(7, nodata=odd), 7, odd)

    def test_a_damaged_number_is_only_read_if_it_is_still_a_plain_decimal(self):
        plain = re.compile(rb"[-+]?([0-9]+[.]?[0-9]*|[.][0-9]+)([eE][-+]?[0-9]+)?")
        words = b"ncols 01 nrows 1.00 xllcenter -12.5 yllcorner +30 cellsize 10e-01".split()
        words += b"NODATA_value -9999 102.25".split()
        misread = []
        for place in [*range(1, len(words), 2), len(words) - 1]:
            whole = words[place]
            for at, byte, lost in product(range(len(whole) + 1), range(256), [0, 1]):
                word = whole[:at] + bytes([byte]) + whole[at + lost:]
                if word.split() != [word]:
                    continue
                try:
                    parse_tile(b" ".join([*words[:place], word, *words[place + 1:]]))
                    is_number = True
                except TileError as error:
                    is_number = "isn't a number" not in str(error)
                if is_number != bool(plain.fullmatch(word)):
                    misread.append(word)
        self.assertEqual(misread, [])

    def test_a_malformed_tile_is_explained(self):
        for before, after, message in [
            (GOOD, "", "no ncols"),
            ("nrows 2", "nrows 3", "square"),
            ("ncols 2\nnrows 2", "ncols inf\nnrows inf", "square"),
            ("nrows 2", "nrows 2 nrows 2", "twice"),
            ("cellsize 2", "cellsize 0", "cellsize"),
            ("cellsize 2", "cellsize nan", "cellsize"),
            ("cellsize 2", "cellsize 0.00083333", "cellsize"),
            ("xllcorner 10", "xllcorner 1e308", "off the map"),
            ("yllcorner -20\n", "", "no yllcorner"),
            ("\n3", "\nx", "isn't a number"),
            ("\n3", "\nnan", "possible height"),
            ("\n3", "\n-1e30", "possible height"),
        ]:
            with self.subTest(after), self.assertRaisesRegex(TileError, message):
                parse_tile(GOOD.replace(before, after).encode())


class Joining(unittest.TestCase):
    def test_each_cell_lands_in_its_place_across_chunks(self):
        columns, rows = range(-70, 80), range(-3, 147)
        region = region_of(tile_text(-70, -3, 150, lambda c, r: 1000 * r + c))
        self.assertTrue(all(region.height((c, r)) == 1000 * r + c for c in columns for r in rows))
        for cell in [(-71, 0), (80, 0), (0, -4), (0, 147), (10**9, 0)]:
            self.assertEqual(region.mask(cell), OUTSIDE)

    def test_a_shared_edge_has_one_height_in_either_order(self):
        west = tile_of_rows(0, 0, [[0, 0, 0, edge] for edge in [10, NODATA, 7, NODATA]])
        east = tile_of_rows(3, 0, [[edge, 0, 0, 0] for edge in [20, 5, NODATA, NODATA]])
        for region in [region_of(west, east), region_of(east, west)]:
            self.assertEqual([region.height((3, row)) for row in [3, 2, 1]], [15, 5, 7])
            self.assertEqual([region.mask((3, row)) for row in range(4)], [VOID] + [MEASURED] * 3)

    def test_a_corner_of_four_tiles_is_their_mean(self):
        corners = [(0, 0, 1), (1, 0, 2), (0, 1, 3), (1, 1, 10)]
        region = region_of(*[tile_of_rows(x, y, [[height] * 2] * 2) for x, y, height in corners])
        self.assertEqual(region.height((1, 1)), 4)

    def test_a_tile_off_the_grid_is_refused(self):
        with self.assertRaisesRegex(TileError, "grid"):
            region_of(tile_of_rows(0.5, 0, [[1]]))


class Filling(unittest.TestCase):
    def test_a_fill_is_within_its_rims_heights_and_makes_no_pit(self):
        for seed, ground, region in random_regions():
            for void, rim in voids(ground):
                self.assertEqual(broken_rules(void, rim, ground, region.height), [], seed)

    def test_a_void_keeps_its_mask_and_reports_the_lowest_of_its_rim(self):
        for seed, ground, region in random_regions():
            for void, rim in voids(ground):
                floor = min((ground[cell] for cell in rim), default=None)
                for cell in void:
                    self.assertEqual((region.mask(cell), region.floor(cell)), (VOID, floor), seed)

    def test_measured_ground_is_left_alone(self):
        for seed, ground, region in random_regions():
            for cell, height in ground.items():
                if height != NODATA:
                    self.assertEqual((region.height(cell), region.floor(cell)), (height, None), seed)

    def test_a_slope_continues_through_a_void_across_a_seam(self):
        for east, north in [(3, 0), (0, -2), (1, 1), (-5, 2)]:
            slope = {(c, r): east * c + north * r for c in range(17) for r in range(9)}
            ground = slope | {(c, r): NODATA for c in range(4, 13) for r in range(2, 7)}
            region = filled(cut_tile(ground, 0, 0, 9), cut_tile(ground, 8, 0, 9))
            for cell, height in slope.items():
                self.assertAlmostEqual(region.height(cell), height)

    def test_an_empty_tile_is_filled_only_if_it_touches_measured_ground(self):
        touching, apart = [tile_text(*corner, 2, lambda x, y: NODATA) for corner in [(2, 0), (9, 9)]]
        region = filled(tile_text(0, 0, 2, lambda x, y: 4), touching, apart)
        self.assertEqual(region.height((3, 1)), 4)
        self.assertTrue(math.isnan(region.height((9, 9))))


class Draining(unittest.TestCase):
    def test_a_void_across_a_valley_doesnt_dam_it(self):
        for fall in [0, 0.1]:
            ground = {(c, r): 10 * abs(r - 4) - fall * c for c in range(9) for r in range(9)}
            ground |= {(c, r): NODATA for c in range(2, 7) for r in range(2, 7)}
            region = filled(cut_tile(ground, 0, 0, 9))
            self.assertIn((0, 4), catchment([(8, 4)], ground.keys(), ground, region.height))

    def test_a_ridge_gets_no_channel_if_the_water_has_another_way(self):
        # Each side has a dip, and then runs off the edge or into a moat that joins it to the other.
        for border in [0, 50]:
            ground = {(c, r): 30 - 3 * abs(r - 8) for c in range(17) for r in range(17)}
            ground |= {(c, r): 1 for c, r in ground if max(abs(c - 8), abs(r - 8)) == 7}
            ground |= {(c, r): border for c, r in ground if max(abs(c - 8), abs(r - 8)) == 8}
            ground |= {(8, 4): 14, (8, 12): 14}
            ground |= {(c, r): NODATA for c in range(6, 11) for r in range(6, 11)}
            region = filled(cut_tile(ground, 0, 0, 17))
            self.assertGreater(min(region.height((c, 8)) for c in range(6, 11)), 23)


if __name__ == "__main__":
    unittest.main()
