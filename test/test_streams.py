#!/usr/bin/env python3
"""Cuts profiles down streams that cross a void, where the true ground has no climb."""
import math
import sys
import unittest

sys.dont_write_bytecode = True
from harness import NODATA, ServiceTest, tile_text


def valley(down, across):
    """Returns the height at a distance down a valley's stream, and a distance to one side of it."""
    return round(100 + 0.3 * abs(across) - 0.02 * down, 2)


class Streams(ServiceTest):
    def test_a_stream_through_a_round_hole_is_no_sawtooth(self):
        def height_at(x, y):
            return NODATA if math.hypot(x - 25, y - 25) <= 20 else valley(x - 25, y - 25)

        self.write("a.asc", tile_text(0, 0, 51, height_at))
        service = self.start("--json")
        self.assertLessEqual(service.ask_json("0 25 50 25 1")["climb"], 4)

        for request, expected in [
            ("4 25 46 25 42", [100.42, 99.58]), ("25 4 25 46 42", [106.3, 106.3]),
        ]:
            samples = service.ask_json(request)["samples"]
            self.assertEqual([float(sample["height"]) for sample in samples], expected)
            self.assertEqual([sample["filled"] for sample in samples], [False, False])


if __name__ == "__main__":
    unittest.main()
