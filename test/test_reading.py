#!/usr/bin/env python3
"""Gives the built program tiles that are cut off, or written in unusual ways."""
import sys
import unittest

sys.dont_write_bytecode = True
from harness import ServiceTest

HEADING = "     distance            x            y       height\n"


def header(side, nodata):
    return f"ncols {side}\nnrows {side}\nxllcenter 0\nyllcenter 0\ncellsize 10\nNODATA_value {nodata}\n"


def ready(count):
    return f"profile: ready, with {count} of the folder's tiles\n"


def may_be_cut(name):
    return f"profile: {name} doesn't end with a line break, so its last height may be cut off\n"


class CutOff(ServiceTest):
    def test_a_tile_cut_inside_its_last_number_is_used_and_named(self):
        self.write("a.asc", header(3, -9999) + "100 102 104\n100 102 104\n100 102 -999")
        service = self.start()
        self.assertEqual(service.ask("0 0 20 0 10"), HEADING + (
            "        0.000        0.000        0.000      100.000\n"
            "       10.000       10.000        0.000      102.000\n"
            "       20.000       20.000        0.000     -999.000\n"
            "climb 2.000 descent 1101.000\n"
        ))
        self.assertEqual(service.finish(), 0)
        self.assertEqual(service.log(), may_be_cut("a.asc") + ready(1))


if __name__ == "__main__":
    unittest.main()
