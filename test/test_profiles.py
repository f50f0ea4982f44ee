#!/usr/bin/env python3
"""Compares the built program's answers with a plain model, and runs the largest request."""
import math
import os
import random
import sys
import unittest
from decimal import Decimal

sys.dont_write_bytecode = True
from harness import ServiceTest
from surveys import NODATA, cut_tile, tile_text


class Profiles(ServiceTest):
    def check_totals(self, answer):
        heights = [sample["height"] for sample in answer["samples"]]
        steps = [after - before for before, after in zip(heights, heights[1:])]
        self.assertEqual(answer["climb"], sum(step for step in steps if step > 0))
        self.assertEqual(answer["climb"] - answer["descent"], heights[-1] - heights[0])

    def test_random_lines_match_a_model(self):
        rng = random.Random(1)
        ground = {
            (x, y): NODATA if rng.random() < 0.1 else rng.randint(-5000, 5000) / 100
            for x in range(-10, 11) for y in range(-10, 11)
        }
        for west, south in [(-10, -10), (-10, 0), (0, -10), (0, 0)]:
            self.write(f"{west}_{south}.asc", cut_tile(ground, west, south, 11))
        service = self.start("--json")

        for _ in range(300):
            # Many lines end on a seam or run along one.
            ends = [Decimal(rng.choice([0, rng.randint(-10000, 10000)])) / 1000 for _ in range(4)]
            spacing = Decimal(rng.randint(50, 4000)) / 1000
            answer = service.ask_json(" ".join(map(str, ends + [spacing])))
            self.check_totals(answer)

            x1, y1, x2, y2 = ends
            length = round(((x2 - x1) ** 2 + (y2 - y1) ** 2).sqrt(), 3)
            distances = [k * spacing for k in range(1000) if k * spacing < length] + [length]
            self.assertEqual([sample["distance"] for sample in answer["samples"]], distances)
            for sample in answer["samples"]:
                x, y = sample["x"], sample["y"]
                part = sample["distance"] / length if length else 0
                exact = (x1 + (x2 - x1) * part, y1 + (y2 - y1) * part)
                self.assertLess(math.dist((x, y), exact), 0.00071)

                weights = {
                    (c, r): (1 - abs(x - c)) * (1 - abs(y - r))
                    for c in {math.floor(x), math.ceil(x)} for r in {math.floor(y), math.ceil(y)}
                }
                self.assertEqual(sample["filled"], any(ground[cell] == NODATA for cell in weights))
                if not sample["filled"]:
                    height = sum(weights[cell] * Decimal(str(ground[cell])) for cell in weights)
                    self.assertLessEqual(abs(sample["height"] - height), Decimal("0.0005"))
        self.assertEqual(service.finish(), 0)

    def test_a_seam_has_one_height_from_either_side(self):
        self.write("west.asc", tile_text(0, 0, 5, lambda x, y: NODATA if y < 2 else 10 + y))
        self.write("east.asc", tile_text(4, 0, 5, lambda x, y: NODATA if y in (0, 4) else 30 - x))
        service = self.start("--json")
        for tenths in range(41):
            y = tenths / 10
            from_west = service.ask_json(f"0 2 4 {y} 1")["samples"][-1]
            from_east = service.ask_json(f"8 2 4 {y} 1")["samples"][-1]
            self.assertEqual(from_west["height"], from_east["height"])

    def test_the_table_says_what_the_json_does(self):
        # The widest numbers overflow their columns, and still mustn't run together.
        west = -999_999_990
        heights = [-1e6, NODATA, -0.001, 0, 0.001, 1e6, 12.345]
        self.write("a.asc", tile_text(west, west, 9, lambda x, y: heights[(x + 3 * y) % 7]))
        request = f"{west} {west} {west + 8} {west + 7} 0.05"
        answer = self.start("--json").ask_json(request)
        heading, *rows, totals = [line.split() for line in self.start().ask(request).splitlines()]

        self.assertEqual(rows, [
            [str(sample[column]) for column in heading] + ["filled"] * sample["filled"]
            for sample in answer["samples"]
        ])
        self.assertEqual(totals, ["climb", str(answer["climb"]), "descent", str(answer["descent"])])
        self.assertEqual({len(row) for row in rows}, {4, 5})

    def test_tiles_that_only_touch_have_no_gap(self):
        self.write("west.asc", tile_text(0, 0, 2, lambda x, y: 10))
        self.write(os.fsdecode(b"\xe9ast.ASC"), tile_text(2, 0, 2, lambda x, y: 20))
        answer = self.start("--json").ask_json("-0.5 0 3.5 0 1")
        self.assertEqual([sample["height"] for sample in answer["samples"]], [10, 10, 15, 20, 20])

    def test_tiles_that_line_up_on_half_millimetres_are_all_used(self):
        for name, x in [("a.asc", "0.0625"), ("b.asc", "0.1875")]:
            self.write(name, f"ncols 1 nrows 1 xllcenter {x} yllcenter 0 cellsize 0.125 7\n")
        service = self.start()
        self.assertNotIn("error", service.ask("0.01 0 0.24 0 1"))
        self.assertEqual(service.log(), "profile: ready, with 2 of the folder's tiles\n")

    def test_the_largest_request(self):
        self.write("a.asc", tile_text(0, 0, 1001, lambda x, y: NODATA if x % 50 == 9 else x % 90))
        answer = self.start("--json").ask_json("0 0.5 999.999 0.5 0.001")
        self.assertEqual(len(answer["samples"]), 1_000_000)
        self.check_totals(answer)


if __name__ == "__main__":
    unittest.main()
