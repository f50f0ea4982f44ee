#!/usr/bin/env python3
"""Asks the built program for points on the region's outer borders, and just outside them."""
import random
import sys
import unittest
from decimal import Decimal
from itertools import product

sys.dont_write_bytecode = True
from harness import HEADING, MILLIMETRE, ServiceTest


class Borders(ServiceTest):
    def test_a_cellsize_of_an_odd_number_of_millimetres_reaches_all_four_corners(self):
        self.write("a.asc", "ncols 2\nnrows 2\nxllcorner 0\nyllcorner 0\ncellsize 0.125\n7 8\n5 6\n")
        service = self.start()
        self.assertEqual(service.ask("0 0 0.25 0.25 1"), HEADING + (
            "        0.000        0.000        0.000        5.000\n"
            "        0.354        0.250        0.250        8.000\n"
            "climb 3.000 descent 0.000\n"
        ))
        self.assertEqual(service.ask("0 0.25 0.25 0 1"), HEADING + (
            "        0.000        0.000        0.250        7.000\n"
            "        0.354        0.250        0.000        6.000\n"
            "climb 0.000 descent 1.000\n"
        ))
        for request, point in [
            ("0 0 0.251 0 1", "0.251 0.000"),
            ("0 0 0 0.251 1", "0.000 0.251"),
            ("-0.001 0 0.2 0 1", "-0.001 0.000"),
            ("0 -0.001 0 0.2 1", "0.000 -0.001"),
        ]:
            self.assertEqual(service.ask(request), f"error: there's no elevation data at {point}\n")
        self.assertEqual(service.finish(), 1)

    def check_any_grid(self, rng):
        """Three tiles of one cell each make an L. Every number here is exact."""
        size = rng.choice([1, 2, 3, 25, 125, 126, 625, 1000, 3125]) * MILLIMETRE
        west, south = [
            (rng.randint(-10**9, 10**9) + Decimal(rng.choice([0, 0, 5, 5, rng.randrange(10)])) / 10)
            * MILLIMETRE for _ in range(2)
        ]
        corners = [(west, south), (west + size, south), (west, south + size)]
        for number, (x, y) in enumerate(corners):
            key, shift = rng.choice([("llcorner", 0), ("llcenter", size / 2)])
            place = f"x{key} {x + shift} y{key} {y + shift}"
            self.write(f"{number}.asc", f"ncols 1 nrows 1 {place} cellsize {size} 7\n")

        def distance_outside(x, y):
            return min(max(0, w - x, x - w - size, s - y, y - s - size) for w, s in corners)

        service = self.start("--json")
        offsets = [size * cells + MILLIMETRE * step / 2 for cells in range(3) for step in range(-3, 4)]
        for x, y in product([west + each for each in offsets], [south + each for each in offsets]):
            answer = service.ask_json(f"{x} {y} {x} {y} 1")
            if distance_outside(x, y) == 0:
                self.assertEqual(answer.get("samples", [{}])[0].get("height"), 7, (size, x, y))
            elif distance_outside(x.quantize(MILLIMETRE), y.quantize(MILLIMETRE)) >= MILLIMETRE:
                self.assertIn("error", answer, (size, x, y))
        self.assertEqual(service.finish(), 1)

    def test_on_any_grid_a_border_has_ground_and_a_millimetre_outside_has_none(self):
        for seed in range(100):
            with self.subTest(seed):
                self.check_any_grid(random.Random(seed))


if __name__ == "__main__":
    unittest.main()
