#!/usr/bin/env python3
"""Cuts profiles down streams that cross a void, where the true ground has no climb."""
import math
import random
import sys
import unittest

sys.dont_write_bytecode = True
from harness import ServiceTest
from surveys import NODATA, tile_text


def valley(down, across):
    """Returns the height at a distance down a valley's stream, and a distance to one side of it."""
    return round(100 + 0.3 * abs(across) - 0.02 * down, 2)


class Valley:
    """A valley at any angle, whose stream crosses a round hole. It has a tile to itself."""

    def __init__(self, number, margins):
        rng = random.Random(number)
        self.width = rng.choice([20, 100, rng.uniform(20, 40), rng.uniform(20, 100)])
        turn = rng.choice([0, rng.uniform(-3, 3)]) if rng.random() < 0.4 else rng.uniform(0, 45)
        angle = math.radians(45 * rng.randrange(8) + turn)
        self.east, self.north = math.cos(angle), math.sin(angle)
        self.hole_across = rng.choice([0, 0, rng.uniform(-0.5, 0.5) * self.width])
        self.reach = self.width / 2 + rng.choice(margins)

        half = math.ceil(self.reach + abs(self.hole_across))
        self.x = 300 * number + rng.choice([0, 0.5, rng.random()])
        self.y = rng.choice([0, 0.5, rng.random()])
        self.tile = tile_text(300 * number - half, -half, 2 * half + 2, self.height_at)

    def height_at(self, x, y):
        down = (x - self.x) * self.east + (y - self.y) * self.north
        across = (y - self.y) * self.east - (x - self.x) * self.north
        is_hole = math.hypot(down, across - self.hole_across) <= self.width / 2
        return NODATA if is_hole else valley(down, across)

    def line(self, across):
        """Returns the request for a line that runs downhill, this far to one side of the stream."""
        x, y = self.x - across * self.north, self.y + across * self.east
        far = math.sqrt(self.reach**2 - across**2)
        ends = [f"{x + down * self.east} {y + down * self.north}" for down in (-far, far)]
        return f"{ends[0]} {ends[1]} 1"


class Streams(ServiceTest):
    def check_climbs(self, margins, shares):
        """`shares` has the most that each line may climb, as a share of the hole's width. A line is
        named by its distance from the stream."""
        valleys = [Valley(number, margins) for number in range(80)]
        for number, each in enumerate(valleys):
            self.write(f"{number}.asc", each.tile)
        service = self.start("--json")
        too_much = [
            (number, across) for number, each in enumerate(valleys) for across in shares
            if service.ask_json(each.line(across))["climb"] > shares[across] * each.width
        ]
        self.assertEqual(too_much, [])

    def test_a_line_down_any_stream_climbs_at_most_a_tenth_of_the_holes_width(self):
        # Close to the region's edge, some water leaves upstream, and the fill gets no channel.
        self.check_climbs(margins=[1, 2, 3, 5], shares={0: 0.1})

    def test_a_channel_halves_that_and_makes_no_sawtooth_beside_the_stream(self):
        beside = dict.fromkeys([-6, -4, -2.5, -1.5, 1, 2, 3, 5], 0.1)
        self.check_climbs(margins=[12], shares={0: 0.05} | beside)

    def test_a_stream_through_a_round_hole_is_no_sawtooth(self):
        def height_at(x, y):
            return NODATA if math.hypot(x - 25, y - 25) <= 20 else valley(x - 25, y - 25)

        self.write("a.asc", tile_text(0, 0, 51, height_at))
        service = self.start("--json")
        self.assertLessEqual(service.ask_json("0 25 50 25 1")["climb"], 4)

        for request, expected in [
            ("4 25 46 25 42", [100.42, 99.58]), ("25 4 25 46 42", [106.3, 106.3]),
        ]:
            samples = service.ask_json(request)["samples"]
            self.assertEqual([float(sample["height"]) for sample in samples], expected)
            self.assertEqual([sample["filled"] for sample in samples], [False, False])

    def test_a_trough_has_a_level_floor(self):
        def height_at(x, y):
            return NODATA if math.hypot(x, y) <= 10 else valley(x, y)

        self.write("a.asc", tile_text(-15, -15, 31, height_at))
        answer = self.start("--json").ask_json("-12 0 12 0 6")
        self.assertEqual(
            [(float(sample["height"]), sample["filled"]) for sample in answer["samples"]],
            [(100.24, False), (100.22, True), (100.22, True), (100.22, True), (99.76, False)],
        )
        self.assertEqual((float(answer["climb"]), float(answer["descent"])), (0, 0.48))


if __name__ == "__main__":
    unittest.main()
