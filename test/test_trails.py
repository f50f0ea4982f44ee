#!/usr/bin/env python3
"""Compares the built program's trails with a plain model, and runs the largest ones."""
import itertools
import math
import random
import sys
import unittest
from decimal import ROUND_HALF_UP, Decimal

sys.dont_write_bytecode = True
from harness import MILLIMETRE, ServiceTest
from surveys import NODATA, rough, tile_text


def request(spacing, limit, waypoints):
    return f"trail {spacing} {limit} " + " ".join(f"{x} {y}" for x, y in waypoints)


def places(spacing, waypoints):
    """Returns each sample's distance, position and waypoint number."""
    found, start = {0: (*waypoints[0], 1)}, 0
    for number, ((x1, y1), (x2, y2)) in enumerate(itertools.pairwise(waypoints), 2):
        length = round(((x2 - x1) ** 2 + (y2 - y1) ** 2).sqrt(), 3)
        found.setdefault(start + length, (x2, y2, number))
        for multiple in range(math.ceil(start / spacing), math.ceil((start + length) / spacing)):
            along = multiple * spacing - start
            if along > 0:
                exact = (x1 + (x2 - x1) * along / length, y1 + (y2 - y1) * along / length)
                x, y = [math.floor(1000 * it + Decimal("0.5")) * MILLIMETRE for it in exact]
                found[multiple * spacing] = (x, y, None)
        start += length
    return [(distance, *found[distance]) for distance in sorted(found)]


def graded(samples, spacing, limit):
    """Returns the whole answer for samples at these distances and heights."""
    index = {sample["distance"]: at for at, sample in enumerate(samples)}
    length = samples[-1]["distance"]

    def span(start, end):
        inside = samples[index[start]:index[end] + 1]
        grade = 100 * (inside[-1]["height"] - inside[0]["height"]) / (end - start)
        grade = grade.quantize(Decimal("0.1"), ROUND_HALF_UP) + 0  # The sum is never -0.0.
        return {"grade": grade, "from": start, "to": end, "filled": any(s["filled"] for s in inside)}

    def extreme(choose):
        sample = choose(samples, key=lambda sample: sample["height"])
        return {"height": sample["height"], "at": sample["distance"], "filled": sample["filled"]}

    cuts = [multiple * spacing for multiple in range(math.ceil(length / spacing))] + [length]
    if len(cuts) > 2 and cuts[-1] - cuts[-2] < spacing / 2:
        del cuts[-2]
    steps = [span(start, end) for start, end in itertools.pairwise(cuts)]
    runs = itertools.groupby(steps, lambda step: (step["grade"] > limit) - (step["grade"] < -limit))
    steep_runs = [list(run) for direction, run in runs if direction]
    grades = {step["to"]: step["grade"] for step in steps}
    rises = [b["height"] - a["height"] for a, b in itertools.pairwise(samples)]
    return {
        "samples": [sample | {"grade": grades.get(sample["distance"])} for sample in samples],
        "lowest": extreme(min),
        "highest": extreme(max),
        "steepest": max(steps, key=lambda step: abs(step["grade"]), default=None),
        "steep": [span(run[0]["from"], run[-1]["to"]) for run in steep_runs],
        "climb": sum(rise for rise in rises if rise > 0),
        "descent": -sum(rise for rise in rises if rise < 0),
    }


def table(answer):
    """Returns the words of each line of the table that has these facts."""
    def mark(fact):
        return " filled" if fact["filled"] else ""

    lines = ["distance x y height grade"]
    for row in answer["samples"]:
        grade = "-" if row["grade"] is None else row["grade"]
        waypoint = f" waypoint {row['waypoint']}" if row["waypoint"] else ""
        lines.append("{distance} {x} {y} {height} ".format(**row) + f"{grade}{mark(row)}{waypoint}")
    for name in ["lowest", "highest"]:
        lines.append(name + " {height} at {at}".format(**answer[name]) + mark(answer[name]))
    spans = [("steepest", answer["steepest"])] + [("steep", it) for it in answer["steep"]]
    for name, span in spans:
        if span:
            lines.append(name + " {grade} from {from} to {to}".format(**span) + mark(span))
    lines.append("climb {climb:.3f} descent {descent:.3f}".format(**answer))
    return [line.split() for line in lines]


def random_trail(rng):
    """On a coarse grid, waypoints repeat and fall on multiples, and heights and grades tie."""
    unit = rng.choice([1, 250, 2000])
    waypoints = []
    for _ in range(rng.randint(2, 7)):
        point = [rng.randint(-8000 // unit, 8000 // unit) * unit * MILLIMETRE for _ in "xy"]
        if waypoints:
            point = [rng.choice(pair) for pair in zip(point, waypoints[-1])]
        waypoints.append(point)
    spacing = rng.choice([500, 1000, 4000, rng.randint(200, 30_000)]) * MILLIMETRE
    return spacing, Decimal(rng.choice([0, 1, 50, 100, rng.randint(0, 200)])) / 10, waypoints


class Trails(ServiceTest):
    def write_hills(self, rng):
        heights = [NODATA] + 3 * [0, 0.001, 0.1, 0.2]
        self.write("a.asc", tile_text(-8, -8, 17, lambda x, y: rng.choice(heights)))

    def check(self, answer, spacing, limit, waypoints):
        """A diff of a long trail would take minutes, so this names just the part that differs."""
        found = [(s["distance"], s["x"], s["y"], s["waypoint"]) for s in answer["samples"]]
        asked = request(spacing, limit, waypoints[:10])
        self.assertTrue(found == places(spacing, waypoints), asked)
        expected = graded(answer["samples"], spacing, limit)
        self.assertEqual(list(answer), list(expected))
        for part in expected:
            self.assertTrue(answer[part] == expected[part], f"{part} of {asked}")
        return expected

    def test_random_trails_match_a_model(self):
        rng = random.Random(1)
        self.write_hills(rng)
        as_json, as_table = self.start("--json"), self.start()
        for _ in range(1000):
            trail = random_trail(rng)
            answer = as_json.ask_json(request(*trail))
            expected = self.check(answer, *trail)
            lines = as_table.ask(request(*trail)).splitlines()
            self.assertEqual([line.split() for line in lines], table(expected))

            sample = rng.choice(answer["samples"])
            [alone] = as_json.ask_json("{x} {y} {x} {y} 1".format(**sample))["samples"]
            self.assertEqual((sample["height"], sample["filled"]), (alone["height"], alone["filled"]))
        self.assertEqual(as_json.finish(), 0)

    def test_two_waypoints_give_what_the_plain_request_does(self):
        rng = random.Random(2)
        self.write_hills(rng)
        service = self.start("--json")
        for _ in range(300):
            spacing, limit, [(x1, y1), *_, (x2, y2)] = random_trail(rng)
            trail = service.ask_json(request(spacing, limit, [(x1, y1), (x2, y2)]))
            for sample in trail["samples"]:
                del sample["grade"], sample["waypoint"]
            plain = service.ask_json(f"{x1} {y1} {x2} {y2} {spacing}")
            self.assertEqual({part: trail[part] for part in ["samples", "climb", "descent"]}, plain)

    def test_a_crash_changes_no_trail(self):
        self.write("a.asc", tile_text(0, 0, 21, rough))
        service, trail = self.start(), "trail 0.005 10 0 0 20 3 7 19 7 19 0 0"
        expected = service.ask(trail)
        self.assertIn("waypoint 5", expected)
        service.kill_module()
        self.assertTrue(service.ask(trail) == expected)

    def test_100_000_waypoints_with_the_most_samples(self):
        # Each leg is 10 spacings long, apart from the last, which is 19.
        self.write("a.asc", tile_text(0, 0, 101, rough))
        rng = random.Random(3)
        waypoints = [(Decimal(50), Decimal(50))]
        while len(waypoints) < 99_999:
            x, y = waypoints[-1]
            east, north = rng.choice([(3, 4), (4, -3), (-3, -4), (-4, 3)])
            if 0 <= x + east <= 100 and 10 <= y + north <= 90:
                waypoints.append((x + east, y + north))
        x, y = waypoints[-1]
        trail = Decimal("0.5"), 300, waypoints + [(x, y + Decimal("9.5"))]
        service = self.start("--json")
        answer = service.ask_json(request(*trail))
        self.assertEqual(len(answer["samples"]), 1_000_000)
        self.check(answer, *trail)

        self.assertEqual(
            service.ask_json(request(Decimal("0.5"), 300, waypoints + [(x, y + Decimal("9.501"))])),
            {"error": "that would take 1000001 samples, and the most is 1000000"},
        )


if __name__ == "__main__":
    unittest.main()
