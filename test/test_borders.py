#!/usr/bin/env python3
"""Asks the built program for points on the region's outer borders, and just outside them."""
import sys
import unittest

sys.dont_write_bytecode = True
from harness import ServiceTest

HEADING = "     distance            x            y       height\n"


class Borders(ServiceTest):
    def test_a_cellsize_of_an_odd_number_of_millimetres_reaches_all_four_corners(self):
        self.write("a.asc", "ncols 2\nnrows 2\nxllcorner 0\nyllcorner 0\ncellsize 0.125\n7 8\n5 6\n")
        service = self.start()
        self.assertEqual(service.ask("0 0 0.25 0.25 1"), HEADING + (
            "        0.000        0.000        0.000        5.000\n"
            "        0.354        0.250        0.250        8.000\n"
            "climb 3.000 descent 0.000\n"
        ))
        self.assertEqual(service.ask("0 0.25 0.25 0 1"), HEADING + (
            "        0.000        0.000        0.250        7.000\n"
            "        0.354        0.250        0.000        6.000\n"
            "climb 0.000 descent 1.000\n"
        ))
        for request, point in [
            ("0 0 0.251 0 1", "0.251 0.000"),
            ("0 0 0 0.251 1", "0.000 0.251"),
            ("-0.001 0 0.2 0 1", "-0.001 0.000"),
            ("0 -0.001 0 0.2 1", "0.000 -0.001"),
        ]:
            self.assertEqual(service.ask(request), f"error: there's no elevation data at {point}\n")
        self.assertEqual(service.finish(), 1)


if __name__ == "__main__":
    unittest.main()
