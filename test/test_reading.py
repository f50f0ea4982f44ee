#!/usr/bin/env python3
"""Gives the built program tiles that are cut off, or written in unusual ways."""
import random
import re
import sys
import unittest
from decimal import Decimal

sys.dont_write_bytecode = True
from harness import HEADING, ServiceTest
from surveys import NODATA, rough, tile_of_rows, tile_text

BYTE_ORDER_MARK = "\ufeff"
LOWEST_FLOAT32 = "-3.4028234663852886e+38"
LOWEST_FLOAT64 = "-1.7976931348623157e+308"


def ready(count):
    return f"profile: ready, with {count} of the folder's tiles\n"


def may_be_cut(name):
    return f"profile: {name} doesn't end with a line break, so its last height may be cut off\n"


def may_be_hole(name, height):
    return f"profile: {name} has a height of {height}, which may be an undeclared hole\n"


def is_number(text):
    try:
        float(text)
    except ValueError:
        return False
    return True


def respelled(text, rng):
    """Returns a tile from `tile_text` as another program might have written it."""
    nodata = Decimal(rng.choice([LOWEST_FLOAT32, LOWEST_FLOAT64, "3.4028235e38", "-2147483648"]))
    text = re.sub(str(NODATA), lambda _: f"{nodata:.{rng.randint(3, 16)}e}", text)
    lines = [f"NODATA_value {nodata:.{rng.choice([14, 16])}e}", *text.splitlines()]
    fields = [rng.choice([str.lower, str.upper])(line) for line in rng.sample(lines[:6], 6)]
    start = rng.choice(["", BYTE_ORDER_MARK]) + rng.choice(["", "", " ", "\n"])
    gap, line_break = rng.choice([" ", "\t", "   "]), rng.choice(["\n", "\r\n"])
    return start + "".join(line.replace(" ", gap) + line_break for line in fields + lines[6:])


class CutOff(ServiceTest):
    def test_a_tile_cut_inside_its_last_number_is_used_and_named(self):
        rows = [[100, 102, 104], [100, 102, 104], [100, 102, NODATA]]
        whole = tile_of_rows(0, 0, rows, cell_size=10, nodata=NODATA)
        self.write("a.asc", whole.removesuffix("9\n"))
        service = self.start()
        self.assertEqual(service.ask("0 0 20 0 10"), HEADING + (
            "        0.000        0.000        0.000      100.000\n"
            "       10.000       10.000        0.000      102.000\n"
            "       20.000       20.000        0.000     -999.000\n"
            "climb 2.000 descent 1101.000\n"
        ))
        self.assertEqual(service.finish(), 0)
        warnings = may_be_cut("a.asc") + may_be_hole("a.asc", "-999.000")
        self.assertEqual(service.log(), warnings + ready(1))

    def test_a_tile_that_lacks_a_row_is_left_out_as_having_crashed_the_module(self):
        self.write("a.asc", tile_of_rows(0, 0, [[10, 10]] * 2, cell_size=10, nodata=NODATA))
        whole = tile_of_rows(20, 0, [[12, 12]] * 2, cell_size=10, nodata=NODATA)
        self.write("b.asc", whole.removesuffix("12 12\n"))
        service = self.start()
        self.assertEqual(service.ask("0 0 30 0 10"), "error: there's no elevation data at 20.000 0.000\n")
        self.assertEqual(service.ask("0 0 10 0 10"), HEADING + (
            "        0.000        0.000        0.000       10.000\n"
            "       10.000       10.000        0.000       10.000\n"
            "climb 0.000 descent 0.000\n"
        ))
        self.assertEqual(service.finish(), 1)
        self.assertIn("left out b.asc: the Python module crashed 3 times in a row", service.log())

    def test_wherever_a_tile_is_cut_it_is_whole_or_named_once(self):
        rng, expected = random.Random(1), []
        for number in range(20):
            last = rng.choice(["7", "-9999", "102.25", "-.5", "1.5e+02"])
            ending = rng.choice(["\n", "\r\n", "\r", " \n", "\t\n\n", "\f", "\v"])
            is_stray = number % 5 == 0
            y = 0.5 if is_stray else 0
            start = f"ncols 2\nnrows 2\nxllcenter {3 * number}\nyllcenter {y}\ncellsize 1\n1 2\n3 "

            for size in range(len(last + ending) + 1):
                name, kept = f"{number}_{size}.asc", (last + ending)[:size]
                self.write(name, start + kept)
                if is_stray or not is_number(kept):
                    expected.append(f"profile: left out {name}: ...\n")
                elif size <= len(last):
                    expected.append(may_be_cut(name))
                if kept == "-999" and not is_stray:
                    expected.append(may_be_hole(name, "-999.000"))

        service = self.start()
        first = service.ask("3 0 4 1 1")
        service.kill_module()
        self.assertEqual(service.ask("3 0 4 1 1"), first)
        self.assertEqual(service.finish(), 0)

        log = re.sub(r"(left out \S+ ).*", r"\1...", service.log())
        self.assertCountEqual(re.findall(r".*\.asc.*\n", log), expected)


class Spelling(ServiceTest):
    def test_a_byte_order_mark_is_ignored(self):
        rows = [[100, 102, 104], [100, NODATA, 104], [100, 102, 104]]
        self.write("a.asc", BYTE_ORDER_MARK + tile_of_rows(0, 0, rows, cell_size=10, nodata=NODATA))
        service = self.start()
        self.assertEqual(service.ask("0 10 20 10 10"), HEADING + (
            "        0.000        0.000       10.000      100.000\n"
            "       10.000       10.000       10.000      102.000 filled\n"
            "       20.000       20.000       10.000      104.000\n"
            "climb 4.000 descent 0.000\n"
        ))
        self.assertEqual((service.finish(), service.log()), (0, ready(1)))

    def test_nodata_may_have_fewer_digits_than_in_the_header(self):
        row = [100, 102, 104, 106, 108]
        rows = [row, row, [100, "-3.4028235e+38", "-3.40282e+38", "-3.4e+38", 108], row, row]
        self.write("a.asc", tile_of_rows(0, 0, rows, cell_size=10, nodata=LOWEST_FLOAT32))
        service = self.start()
        self.assertEqual(service.ask("0 20 40 20 10"), HEADING + (
            "        0.000        0.000       20.000      100.000\n"
            "       10.000       10.000       20.000      102.000 filled\n"
            "       20.000       20.000       20.000      104.000 filled\n"
            "       30.000       30.000       20.000      106.000 filled\n"
            "       40.000       40.000       20.000      108.000\n"
            "climb 8.000 descent 0.000\n"
        ))
        self.assertEqual((service.finish(), service.log()), (0, ready(1)))

    def test_any_other_impossible_height_leaves_the_tile_out(self):
        rows = [[100, 102, 104], [100, "-3.39e+38", 104], [100, 102, 104]]
        self.write("a.asc", tile_of_rows(0, 0, rows, cell_size=10, nodata=LOWEST_FLOAT32))
        service = self.start()
        self.assertEqual((service.finish(), service.process.stdout.read()), (2, ""))
        self.assertIn("left out a.asc: -3.39e+38 isn't a possible height", service.log())

    def test_a_height_with_an_underscore_leaves_the_tile_out(self):
        self.write("a.asc", tile_text(0, 0, 2, lambda x, y: 10 + x))
        self.write("b.asc", tile_text(2, 0, 2, lambda x, y: "1_0" if (x, y) == (3, 1) else 10 + x))
        service = self.start()
        self.assertEqual(service.ask("0 1 1 1 1"), HEADING + (
            "        0.000        0.000        1.000       10.000\n"
            "        1.000        1.000        1.000       11.000\n"
            "climb 1.000 descent 0.000\n"
        ))
        self.assertEqual(service.ask("0 1 3 1 1"), "error: there's no elevation data at 2.000 1.000\n")
        self.assertEqual(service.finish(), 1)
        self.assertEqual(service.log(), "profile: left out b.asc: '1_0' isn't a number\n" + ready(1))

    def test_a_possible_height_near_nodata_is_measured(self):
        rows = [[-9990, -9990, -9990], [-9990, -9998.5, -9990], [-9990, -9990, -9990]]
        self.write("a.asc", tile_of_rows(0, 0, rows, cell_size=10, nodata=NODATA))
        service = self.start()
        self.assertEqual(service.ask("0 10 20 10 10"), HEADING + (
            "        0.000        0.000       10.000    -9990.000\n"
            "       10.000       10.000       10.000    -9998.500\n"
            "       20.000       20.000       10.000    -9990.000\n"
            "climb 8.500 descent 8.500\n"
        ))
        self.assertEqual(service.finish(), 0)
        self.assertEqual(service.log(), may_be_hole("a.asc", "-9990.000") + ready(1))

    def test_how_tiles_are_written_changes_no_answer_before_or_after_a_crash(self):
        tiles = {f"{x}.asc": tile_text(x, 0, 5, rough) for x in range(0, 400, 4)}
        requests = [f"0 {y} 400 {y} 1" for y in range(5)]
        for name, text in tiles.items():
            self.write(name, text)
        plain = self.start()
        expected = [plain.ask(request) for request in requests]
        self.assertTrue(all(" filled" in answer for answer in expected))

        rng = random.Random(1)
        for name, text in tiles.items():
            self.write(name, respelled(text, rng))
        service = self.start()
        before = [service.ask(request) for request in requests]
        self.assertEqual(service.log(), ready(len(tiles)))
        service.kill_module()
        after = [service.ask(request) for request in requests]
        self.assertTrue(expected == before == after)  # A diff would take minutes.


class UnlikelyHeights(ServiceTest):
    def test_a_hole_that_the_header_doesnt_declare_is_used_and_named(self):
        start = "ncols 3\nnrows 3\nxllcenter 0\nyllcenter 0\ncellsize 1\n"
        for rest, height, total in [
            ("100 -500 9000\n100 -32768 100\n100 32767 100\n", "-32768.000", "32868.000"),
            (
                "NODATA_value -9999.9\n100 100 100\n100 -9999.900390625 100\n100 100 100\n",
                "-9999.900", "10099.900",
            ),
        ]:
            self.write("a.asc", start + rest)
            service = self.start()
            self.assertEqual(service.ask("0 1 2 1 1"), HEADING + (
                "        0.000        0.000        1.000      100.000\n"
                f"        1.000        1.000        1.000 {height:>12}\n"
                "        2.000        2.000        1.000      100.000\n"
                f"climb {total} descent {total}\n"
            ))
            self.assertEqual(service.finish(), 0)
            self.assertEqual(service.log(), may_be_hole("a.asc", height) + ready(1))

    def test_just_the_used_tiles_with_an_unlikely_height_are_named_once_with_their_first(self):
        likely = ["0", "-0.001", "8848.86", "-500", "-5e2", "-499.999", "9000", "9000.000"]
        unlikely = ["-500.0001", "-500.001", "9000.001", "-9999", "-32768", "32767", "-1e6", "1e6"]
        rng, expected, used = random.Random(1), [], 0
        for number in range(400):
            nodata = rng.choice(["-9999", "-32768", "32767", "0", "nan", LOWEST_FLOAT32])
            words = rng.choices([*likely, nodata], k=9)
            for _ in range(rng.randint(0, 3)):
                drawn = f"{rng.uniform(-2000, 12000):.5f}"
                words[rng.randrange(9)] = rng.choice([rng.choice(unlikely), drawn])
            y, last = rng.choices([(0, words[8]), (0.5, words[8]), (0, "1e7")], [8, 1, 1])[0]

            # Neighbors share an edge, where the mean of their readings could hide one.
            name = f"{number:03}.asc"
            start = f"ncols 3 nrows 3 xllcenter {2 * number} yllcenter {y} cellsize 1"
            self.write(name, f"{start} NODATA_value {nodata} {' '.join(words[:8])} {last}\n")
            if y == 0 and last == words[8]:
                used += 1
                heights = [Decimal(word) for word in words if word != nodata]
                odd = [height for height in heights if not -500 <= height <= 9000]
                expected += [may_be_hole(name, f"{height:.3f}") for height in odd[:1]]

        service = self.start()
        first = service.ask("0 1 0 1 1")
        service.kill_module()
        self.assertEqual(service.ask("0 1 0 1 1"), first)
        self.assertIn(ready(used), service.log())
        self.assertEqual(re.findall(r".*has a height.*\n", service.log()), expected)
        self.assertGreater(len(expected), 100)


if __name__ == "__main__":
    unittest.main()
