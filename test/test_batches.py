#!/usr/bin/env python3
"""Crashes the real Python module part-way through a request that takes several batches."""
import os
import sys
import unittest

sys.dont_write_bytecode = True
from harness import ServiceTest
from surveys import rough, tile_text

# This has 22,362 samples, which take six batches. Each of these cells is in a different one.
REQUEST = "0 0 40 20 0.002"
BATCH_CELLS = [(4, 2), (10, 5), (18, 9), (26, 13), (32, 16), (40, 20)]

# When the loaded module is asked for a cell that has a gate, it waits there. A gate is a named pipe,
# so the test knows just when the module has reached it, and nothing depends on timing.
WAIT_AT_GATES = """
import os

def fill_voids(region, fill=fill_voids):
    def height(cell):
        gate = os.path.join(FOLDER, ".gate_%d_%d" % cell)
        if os.path.exists(gate):
            with open(gate) as pipe:
                pipe.read()
        return Region.height(region, cell)

    fill(region)
    region.height = height
"""


class CrashesBetweenBatches(ServiceTest):
    def setUp(self):
        super().setUp()
        self.write("west.asc", tile_text(0, 0, 21, rough))
        self.write("east.asc", tile_text(20, 0, 21, lambda x, y: rough(x + 1, y)))
        self.expected = self.start().ask(REQUEST)
        self.assertEqual(self.expected.count("\n"), 22_362 + 2)

        self.rig_module(f"\nFOLDER = {os.path.abspath(self.folder)!r}\n{WAIT_AT_GATES}")
        self.service = self.start()

    def gate(self, cell):
        return f"{self.folder}/.gate_{cell[0]}_{cell[1]}"

    def ask_with_crashes(self, cells, before_crash=lambda: None):
        """Kills the module as it reaches each of these cells in turn."""
        os.mkfifo(self.gate(cells[0]))
        self.service.send(REQUEST)
        for cell, following in zip(cells, cells[1:] + [None]):
            with open(self.gate(cell), "w"):
                os.remove(self.gate(cell))
                if following:
                    os.mkfifo(self.gate(following))
                before_crash()
                self.service.kill_module()
        return self.service.receive()

    def check(self, answer):
        self.assertTrue(answer == self.expected, answer[-200:])  # A diff would take minutes.

    def test_a_crash_in_any_one_batch_changes_nothing(self):
        for cell in BATCH_CELLS:
            self.check(self.ask_with_crashes([cell]))
        self.assertEqual(self.service.finish(), 0)

    def test_two_crashes_in_every_batch_change_nothing(self):
        # Three in one call would be final, so this also shows that the batches are separate calls.
        self.check(self.ask_with_crashes(sorted(BATCH_CELLS * 2)))

    def test_a_third_crash_refuses_the_whole_request_and_not_the_next(self):
        answer = self.ask_with_crashes([BATCH_CELLS[3]] * 3)
        self.assertEqual(answer, "error: the Python module crashed 3 times in a row\n")
        self.check(self.service.ask(REQUEST))
        self.assertEqual(self.service.finish(), 1)

    def test_one_answer_never_mixes_old_ground_with_new(self):
        def change_a_tile():
            self.write("west.asc", tile_text(0, 0, 21, lambda x, y: 1))

        answer = self.ask_with_crashes([BATCH_CELLS[1]], change_a_tile)
        self.assertRegex(answer, r"\Aerror: can't load 'west.asc': it has changed.*\n\Z")
        self.write("west.asc", tile_text(0, 0, 21, rough))
        self.check(self.service.ask(REQUEST))


if __name__ == "__main__":
    unittest.main()
