#!/usr/bin/env python3
"""Has the Python module try to reach files other than the tiles, under the built program."""
import os
import re
import sys
import tempfile
import unittest

sys.dont_write_bytecode = True
from harness import ServiceTest
from surveys import tile_text

TILE = tile_text(0, 0, 2, lambda x, y: 7)

# Each time that the module loads the region, it makes each of ATTEMPTS, and says how it went.
MAKE_ATTEMPTS = """
def fill_voids(region, fill=fill_voids):
    for attempt in ATTEMPTS:
        try:
            eval(attempt)
            outcome = "allowed"
        except PermissionError:
            outcome = "denied"
        os.write(2, f"{outcome}: {attempt}\\n".encode())
    fill(region)
"""


def read(path):
    return f"open({path!r}).read()"


class Sandbox(ServiceTest):
    def setUp(self):
        super().setUp()
        self.parent = os.path.abspath(self.folder)
        self.folder = f"{self.parent}/tiles"
        os.mkdir(self.folder)
        self.write("a.asc", TILE)

    def secret_in(self, folder):
        """Makes a file that the program's user can read, and returns its path."""
        os.makedirs(folder, exist_ok=True)
        file = self.enterContext(tempfile.NamedTemporaryFile("w", dir=folder))
        print(tile_text(2, 0, 2, lambda x, y: 9), file=file, flush=True)
        return os.path.abspath(file.name)

    def test_the_module_can_read_the_tiles_and_touch_nothing_else(self):
        beside_tiles, tile = self.secret_in(self.parent), f"{self.folder}/a.asc"
        os.symlink(beside_tiles, f"{self.folder}/link")
        allowed = [read(tile), f"os.listdir({self.folder!r})"]
        denied = [
            read(beside_tiles),
            read(f"{self.folder}/../{os.path.basename(beside_tiles)}"),
            read(f"{self.folder}/link"),
            read(self.secret_in(f"{self.folder}-private")),
            read(self.secret_in(".")),
            read(self.secret_in(tempfile.gettempdir())),
            f"os.listdir({self.parent!r})",
            f"open({tile!r}, 'a')",
            f"open({self.folder + '/new.asc'!r}, 'w')",
            f"os.remove({tile!r})",
        ]
        self.rig_module(f"import os\nATTEMPTS = {allowed + denied!r}\n{MAKE_ATTEMPTS}")

        # The process that replaces a crashed one has to be held just as tightly.
        service = self.start()
        first = service.ask("0 0 1 1 1")
        service.kill_module()
        self.assertEqual(service.ask("0 0 1 1 1"), first)

        outcomes = [f"allowed: {each}" for each in allowed] + [f"denied: {each}" for each in denied]
        self.assertEqual(re.findall("(?:allowed|denied): .*", service.log()), outcomes * 2)

    def test_the_module_gets_the_tiles_of_a_moved_folder_and_no_access_to_it(self):
        moved = f"{self.parent}/moved"
        denied = [read(f"{moved}/a.asc"), read(f"{moved}/private"), f"os.listdir({moved!r})"]
        self.rig_module(f"import os\nATTEMPTS = {denied!r} * os.path.exists({moved!r})\n{MAKE_ATTEMPTS}")
        service = self.start()
        first = service.ask("0 0 1 1 1")

        os.rename(self.folder, moved)
        os.symlink(moved, self.folder)
        self.write("private", "a secret")
        service.kill_module()
        self.assertEqual(service.ask("0 0 1 1 1"), first)
        outcomes = re.findall("(?:allowed|denied): .*", service.log())
        self.assertEqual(outcomes, [f"denied: {each}" for each in denied])

    def test_a_tile_that_links_out_of_the_folder_is_left_out(self):
        os.symlink(self.secret_in(self.parent), f"{self.folder}/b.asc")
        service = self.start()
        self.assertEqual(service.ask("3 0 3 0 1"), "error: there's no elevation data at 3.000 0.000\n")
        self.assertIn("left out b.asc: Permission denied", service.log())


if __name__ == "__main__":
    unittest.main()
