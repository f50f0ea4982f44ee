#!/usr/bin/env python3
"""Crashes the real Python module under the built program."""
import os
import random
import shutil
import sys
import tempfile
import time
import unittest

sys.dont_write_bytecode = True
from harness import ServiceTest
from surveys import NODATA, rough, tile_text

REQUESTS = ["0 0 40 20 0.7", "20 0 20 20 1", "40 3 0 17.5 2.5", "0 0 50 0 1"]
ADVICE = "Put it back, or restart"


def has_used_cpu(pid, seconds):
    with open(f"/proc/{pid}/stat") as file:
        ticks = int(file.read().rpartition(")")[2].split()[11])
    return ticks >= seconds * os.sysconf("SC_CLK_TCK")


class Crashes(ServiceTest):
    def setUp(self):
        super().setUp()
        self.write("west.asc", tile_text(0, 0, 21, rough))
        self.write("east.asc", tile_text(20, 0, 21, rough))
        uninterrupted = self.start()
        self.expected = [uninterrupted.ask(request) for request in REQUESTS]
        self.assertEqual([" filled" in answer for answer in self.expected], [True] * 3 + [False])

    def check_answers(self, service):
        self.assertEqual([service.ask(request) for request in REQUESTS], self.expected)

    def check_lost(self, service, name_and_reason):
        self.assertEqual(service.ask(REQUESTS[0]), f"error: can't load {name_and_reason}\n")

    def spare_folder(self):
        return self.enterContext(tempfile.TemporaryDirectory(dir="."))

    def kill_while_busy(self, service):
        """Half a second of work is past the inspections, and well short of filling a large void."""
        while not any(has_used_cpu(pid, 0.5) for pid in service.module_pids()):
            time.sleep(0.01)
        service.kill_module()

    def test_answers_are_the_same_after_each_crash(self):
        service = self.start()
        for _ in range(5):
            self.check_answers(service)
            service.kill_module()
        self.check_answers(service)

    def test_the_module_stays_loaded_between_requests(self):
        service = self.start()
        self.check_answers(service)
        os.remove(f"{self.folder}/west.asc")
        self.check_answers(service)

    def test_a_tile_that_crashes_the_module_is_left_out(self):
        self.write("short.asc", tile_text(40, 0, 21, rough)[:-200])
        self.write("long.asc", tile_text(40, 0, 21, rough) + "1\n")
        service = self.start()
        self.check_answers(service)
        for name in ["short.asc", "long.asc"]:
            self.assertIn(f"left out {name}: the Python module crashed", service.log())
        service.kill_module()
        self.check_answers(service)

    def test_a_crash_during_the_first_load_or_a_reload_is_survived(self):
        self.write("slow.asc", tile_text(1000, 0, 300, lambda x, y: NODATA if y else x))
        service = self.start()
        self.kill_while_busy(service)
        self.assertNotIn("ready", service.log())
        self.check_answers(service)

        service.kill_module()
        service.send(REQUESTS[0])
        self.kill_while_busy(service)
        self.assertEqual(service.receive(), self.expected[0])

    def test_a_reload_ignores_a_new_tile(self):
        service = self.start()
        self.check_answers(service)
        self.write("new.asc", tile_text(30, 0, 21, lambda x, y: 500))
        service.kill_module()
        self.check_answers(service)

    def test_a_reload_refuses_a_changed_tile_until_it_is_put_back(self):
        service = self.start()
        self.check_answers(service)
        service.kill_module()
        for text in [tile_text(0, 0, 21, lambda x, y: 1), tile_text(0, 0, 21, rough)[:-200]]:
            self.write("west.asc", text)
            self.check_lost(service, f"'west.asc': it has changed since the start. {ADVICE}")
        os.remove(f"{self.folder}/west.asc")
        self.check_lost(service, "'west.asc': it's missing, or isn't a file")

        self.write("west.asc", tile_text(0, 0, 21, rough))
        self.check_answers(service)
        self.assertEqual(service.finish(), 1)

    def test_a_reload_works_once_a_lost_folder_is_restored(self):
        service = self.start()
        self.check_answers(service)
        backup = shutil.copytree(self.folder, f"{self.spare_folder()}/backup")
        shutil.rmtree(self.folder)
        service.kill_module()
        self.check_lost(
            service, f"'east.asc': it's missing, or isn't a file. A folder may have moved. {ADVICE}",
        )

        shutil.copytree(backup, self.folder)
        self.check_answers(service)

    def test_whatever_befell_the_folder_the_answers_return_with_the_tiles(self):
        spare = self.spare_folder()
        backup = shutil.copytree(self.folder, f"{spare}/backup")
        rng = random.Random(1)
        service = self.start()
        self.check_answers(service)
        for turn in range(40):
            steps = rng.choices(["crash", "move", "restore", "damage", "ask"], k=6)
            for number, step in enumerate(steps + ["restore"]):
                if step in ("move", "restore") and os.path.exists(self.folder):
                    os.rename(self.folder, f"{spare}/{turn}_{number}")
                if step == "restore":
                    shutil.copytree(backup, self.folder)
                elif step == "damage" and os.path.exists(self.folder):
                    self.write("west.asc", tile_text(0, 0, 21, lambda x, y: 1))
                elif step == "crash" and service.module_pids():
                    service.kill_module()
                elif step == "ask" and (answer := service.ask(REQUESTS[0])) != self.expected[0]:
                    self.assertRegex(answer, "^error: can't load", steps)
            self.assertEqual(service.ask(REQUESTS[0]), self.expected[0], steps)


if __name__ == "__main__":
    unittest.main()
