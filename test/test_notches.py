#!/usr/bin/env python3
"""Checks that a fill gets no channel that the water doesn't need."""
import sys
import unittest

sys.dont_write_bytecode = True
from harness import NODATA as N, ServiceTest, tile_text


class Ridges(ServiceTest):
    def heights_along(self, request, rows):
        """The rows start at the north, and the south-west cell is at 10, 10."""
        side = len(rows)
        self.write("a.asc", tile_text(10, 10, side, lambda x, y: rows[9 + side - y][x - 10]))
        samples = self.start("--json").ask_json(request)["samples"]
        return [float(sample["height"]) for sample in samples]

    def test_water_that_leaves_by_a_diagonal_step_needs_no_notch(self):
        heights = self.heights_along("12 11 12 13 1", [
            [50, 50, 50, 50, 50],
            [19, 50, 50, 50, 50],
            [50, 20,  N, 10,  9],
            [50, 50, 50, 50, 50],
            [50, 50, 50, 50, 50],
        ])
        self.assertEqual(heights, [50, 39.749, 50])

    def bank_of_pond(self, north_rim):
        return self.heights_along("13 11 13 15 1", [
            [50, 50, 50, 50, 50, 50, 50],
            [50, 50, 50, 50, 50, 50, 50],
            [50, 50, north_rim, N, 10, 9, 8],
            [50, 15, 50, 50, 50, 50, 50],
            [50, 50, 20,  N, 10,  9,  8],
            [50, 50, 50, 50, 50, 50, 50],
            [50, 50, 50, 50, 50, 50, 50],
        ])

    def test_a_pond_behind_two_voids_gets_one_notch(self):
        self.assertEqual(self.bank_of_pond(north_rim=21), [50, 20, 50, 39.895, 50])

    def test_a_pond_that_reaches_two_voids_at_the_same_height_gets_one_notch(self):
        self.assertEqual(self.bank_of_pond(north_rim=20), [50, 20, 50, 39.749, 50])


if __name__ == "__main__":
    unittest.main()
