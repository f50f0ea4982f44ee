#!/usr/bin/env python3
"""Compares the built program's --noise with a plain model, and runs the largest requests."""
import itertools
import random
import sys
import unittest
from decimal import Decimal

sys.dont_write_bytecode = True
from harness import ServiceTest
from surveys import NODATA, rough, tile_text


def counted(heights, noise):
    """Returns the sums of the rises and of the falls that count.

    Unlike the program, which walks from the start, this keeps erasing the smallest wiggle.
    """
    changes = [b - a for a, b in itertools.pairwise(heights) if a != b]
    runs = [sum(run) for _, run in itertools.groupby(changes, lambda change: change > 0)]
    while runs and abs(smallest := min(runs, key=abs)) < noise:
        at = runs.index(smallest)
        if at in (0, len(runs) - 1):
            del runs[at]
        else:
            runs[at - 1:at + 2] = [sum(runs[at - 1:at + 2])]
    return sum(run for run in runs if run > 0), -sum(run for run in runs if run < 0)


def pop_totals(answer):
    return answer.pop("climb"), answer.pop("descent")


def random_request(rng):
    """Some have too few numbers, and some leave the tile."""
    spacing = rng.choice([0.25, 1, 3])
    points = [f"{rng.randint(0, 21)} {rng.randint(0, 20)}" for _ in range(rng.randint(1, 5))]
    if len(points) == 2:
        return f"{' '.join(points)} {spacing}"
    return f"trail {spacing} 10 {' '.join(points)}"


class Noise(ServiceTest):
    def test_only_the_totals_change_and_they_match_a_model(self):
        rng = random.Random(1)
        heights = [NODATA] + [tenths / 10 for tenths in range(8)]
        self.write("a.asc", tile_text(0, 0, 21, lambda x, y: rng.choice(heights)))
        without = self.start("--json")
        for noise in ["0", "0.001", "0.1", "0.3", "0.5", "1000"]:
            service = self.start("--json", "--noise", noise)
            for _ in range(500):
                request = random_request(rng)
                answer, plain = service.ask_json(request), without.ask_json(request)
                if "error" not in plain:
                    self.check_totals(answer, plain, Decimal(noise), f"{request} with {noise}")
                self.assertEqual(answer, plain)

    def check_totals(self, answer, plain, noise, label):
        """Takes the totals out of both answers."""
        (climb, descent), (all_rises, all_falls) = pop_totals(answer), pop_totals(plain)
        heights = [sample["height"] for sample in answer["samples"]]
        self.assertEqual((all_rises, all_falls), counted(heights, 0), label)
        self.assertTrue(climb <= all_rises and descent <= all_falls, label)
        self.assertEqual(climb - descent, heights[-1] - heights[0], label)

        # One total is just what counts, and the other has whatever more the rule above needs.
        rises, falls = counted(heights, noise)
        less, more = sorted([climb - rises, descent - falls])
        self.assertEqual(less, 0, label)
        self.assertLessEqual(more, 2 * noise, label)

    def test_a_crash_changes_no_total(self):
        self.write("a.asc", tile_text(0, 0, 21, rough))
        service, trail = self.start("--noise", "3"), "trail 0.005 10 0 0 20 3 7 19 0 0"
        expected = service.ask(trail)
        self.assertTrue(expected != self.start().ask(trail))
        service.kill_module()
        self.assertTrue(service.ask(trail) == expected)

    def test_the_most_samples_with_a_turn_at_each(self):
        self.write("a.asc", tile_text(0, 0, 2, lambda x, y: x / 2))
        trail = "trail 1 100" + " 0 0 1 0" * 500_000
        for noise, totals in [
            ("0.5", "climb 250000.000 descent 249999.500"),
            ("0.501", "climb 0.500 descent 0.000"),
        ]:
            lines = self.start("--noise", noise).ask(trail).splitlines()
            self.assertEqual(lines[1_000_000].split()[-2:], ["waypoint", "1000000"])
            self.assertEqual(lines[-1], totals)


if __name__ == "__main__":
    unittest.main()
