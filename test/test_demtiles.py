#!/usr/bin/env python3
"""Tests the old Python module by itself."""
import math
import os
import sys
import unittest

sys.dont_write_bytecode = True
sys.path.insert(0, os.path.join(os.path.dirname(os.path.abspath(__file__)), "..", "legacy"))

from demtiles import MEASURED, OUTSIDE, VOID, Region, TileError, parse_tile

N = -9999
GOOD = "ncols 2\nnrows 2\nxllcorner 10\nyllcorner -20\ncellsize 2\n1 2\n3 -9999\n"


def tile(west, south, rows):
    """Makes a tile of 1 m cells. The rows start at the north."""
    header = f"ncols {len(rows)} nrows {len(rows)} xllcenter {west} yllcenter {south} cellsize 1 "
    return parse_tile((header + " ".join(str(height) for row in rows for height in row)).encode())


def region_of(*tiles):
    region = Region(0, 0, 1000)
    for each in tiles:
        region.add(each)
    return region


class Reading(unittest.TestCase):
    def test_a_corner_is_half_a_cell_from_the_centre(self):
        self.assertEqual(parse_tile(GOOD.encode())[:4], (11000, -19000, 2000, 2))

    def test_the_header_may_name_the_nodata_value(self):
        for nodata in ["-32768", "nan", "-3.4e38"]:
            text = f"NODATA_value {nodata}\r\n" + GOOD.replace("\n1 ", f"\n{nodata} ")
            heights = parse_tile(text.encode()).heights
            self.assertTrue(math.isnan(heights[0]))
            self.assertEqual(list(heights[1:]), [2, 3, -9999])

    def test_a_malformed_tile_is_explained(self):
        for before, after, message in [
            (GOOD, "", "no ncols"),
            ("nrows 2", "nrows 3", "square"),
            ("ncols 2\nnrows 2", "ncols inf\nnrows inf", "square"),
            ("nrows 2", "nrows 2 nrows 2", "twice"),
            ("cellsize 2", "cellsize 0", "cellsize"),
            ("cellsize 2", "cellsize nan", "cellsize"),
            ("cellsize 2", "cellsize 0.00083333", "cellsize"),
            ("xllcorner 10", "xllcorner 1e308", "off the map"),
            ("yllcorner -20\n", "", "no yllcorner"),
            ("\n3", "\nx", "isn't a number"),
            ("\n3", "\nnan", "possible height"),
            ("\n3", "\n-1e30", "possible height"),
        ]:
            with self.subTest(after), self.assertRaisesRegex(TileError, message):
                parse_tile(GOOD.replace(before, after).encode())


class Joining(unittest.TestCase):
    def test_each_cell_lands_in_its_place_across_chunks(self):
        columns, rows = range(-70, 80), range(-3, 147)
        region = region_of(tile(-70, -3, [[1000 * r + c for c in columns] for r in rows[::-1]]))
        self.assertTrue(all(region.height((c, r)) == 1000 * r + c for c in columns for r in rows))
        for cell in [(-71, 0), (80, 0), (0, -4), (0, 147), (10**9, 0)]:
            self.assertEqual(region.mask(cell), OUTSIDE)

    def test_a_shared_edge_has_one_height_in_either_order(self):
        west = tile(0, 0, [[0, 0, 0, 10], [0, 0, 0, N], [0, 0, 0, 7], [0, 0, 0, N]])
        east = tile(3, 0, [[20, 0, 0, 0], [5, 0, 0, 0], [N, 0, 0, 0], [N, 0, 0, 0]])
        for region in [region_of(west, east), region_of(east, west)]:
            self.assertEqual([region.height((3, row)) for row in [3, 2, 1]], [15, 5, 7])
            self.assertEqual([region.mask((3, row)) for row in range(4)], [VOID] + [MEASURED] * 3)

    def test_a_corner_of_four_tiles_is_their_mean(self):
        corners = [(0, 0, 1), (1, 0, 2), (0, 1, 3), (1, 1, 10)]
        region = region_of(*[tile(x, y, [[height] * 2] * 2) for x, y, height in corners])
        self.assertEqual(region.height((1, 1)), 4)

    def test_a_tile_off_the_grid_is_refused(self):
        with self.assertRaisesRegex(TileError, "grid"):
            region_of(tile(0.5, 0, [[1]]))


if __name__ == "__main__":
    unittest.main()
