#!/usr/bin/env python3
"""Moves folders under the built program, and then crashes the real Python module."""
import contextlib
import os
import random
import shutil
import sys
import unittest

sys.dont_write_bytecode = True
from harness import Service, ServiceTest
from surveys import rough, tile_text

REQUEST = "0 0 40 20 0.7"
MAY_HAVE_MOVED = r"\Aerror: .*A folder may have moved.* Put it back, or restart\n\Z"


class Moves(ServiceTest):
    """The program starts in job/, and `tiles` there is a folder or a link to one."""

    def setUp(self):
        super().setUp()
        self.top = os.path.abspath(self.folder)
        self.folder = f"{self.top}/job/tiles"
        os.makedirs(self.folder)
        self.write("west.asc", tile_text(0, 0, 21, rough))
        self.write("east.asc", tile_text(20, 0, 21, rough))
        self.enterContext(contextlib.chdir(self.top))

    def start_in_job(self):
        with contextlib.chdir("job"):
            self.service = Service(self.program, "tiles")
        self.addCleanup(self.service.close)
        self.expected = self.service.ask(REQUEST)
        self.assertIn(" filled", self.expected)

    def answer_after_crash(self):
        self.service.kill_module()
        return self.service.ask(REQUEST)

    def test_the_folder_is_moved_and_a_link_is_left(self):
        self.start_in_job()
        os.rename("job/tiles", "moved")
        os.symlink("../moved", "job/tiles")
        self.assertEqual(self.answer_after_crash(), self.expected)

    def test_the_folder_is_a_link_that_is_pointed_at_a_copy(self):
        os.rename("job/tiles", "job/v1")
        os.symlink("v1", "job/tiles")
        self.start_in_job()
        shutil.copytree("job/v1", "job/v2")
        os.remove("job/tiles")
        os.symlink("v2", "job/tiles")
        self.assertEqual(self.answer_after_crash(), self.expected)

    def test_the_working_folder_is_renamed(self):
        self.start_in_job()
        os.rename("job", "renamed")
        self.assertEqual(self.answer_after_crash(), self.expected)

    def test_the_programs_folder_is_renamed_and_then_put_back(self):
        home = self.copy_build()
        self.start_in_job()
        os.rename(home, "renamed")
        self.assertRegex(self.answer_after_crash(), MAY_HAVE_MOVED)
        self.assertRegex(self.service.ask(REQUEST), MAY_HAVE_MOVED)
        os.rename("renamed", home)
        self.assertEqual(self.service.ask(REQUEST), self.expected)

    def test_after_any_moves_the_answer_is_the_same_or_the_refusal_is_true(self):
        # One tile's name isn't UTF-8, and it's a link to a file in the folder.
        os.rename("job/tiles/east.asc", "job/tiles/east")
        os.symlink("east", b"job/tiles/\xe9ast.asc")
        shutil.copytree("job/tiles", "backup", symlinks=True)
        home = self.copy_build()
        self.start_in_job()

        rng, job, is_damaged, is_home = random.Random(1), "job", False, True
        answer = self.expected
        for turn in range(150):
            tiles, place = f"{job}/tiles", f"{self.top}/place_{turn}"
            step = rng.choice(["move", "link", "link to copy", "restore", "damage", "job", "program"])
            if not is_home:
                os.rename("program", home)
                is_home = True
            elif step == "program":
                os.rename(home, "program")
                is_home = False
            elif step == "job":
                renamed = f"job_{turn}" if job == "job" else "job"
                os.rename(job, renamed)
                job = renamed
            elif step == "restore" or not os.path.lexists(tiles):
                if os.path.lexists(tiles):
                    os.rename(tiles, place)
                shutil.copytree("backup", tiles, symlinks=True)
                is_damaged = False
            elif step == "damage":
                with open(f"{tiles}/west.asc", "a") as file:
                    file.write(" ")
                is_damaged = True
            elif step == "link to copy":
                shutil.copytree(tiles, place, symlinks=True)
                (os.remove if os.path.islink(tiles) else shutil.rmtree)(tiles)
                os.symlink(place, tiles)
            else:
                os.rename(tiles, place)
                if step == "link":
                    os.symlink(place, tiles)

            # A module that has failed to load is sometimes left running, and has to cope too.
            if self.service.module_pids() and (answer == self.expected or not is_home or turn % 2):
                self.service.kill_module()
            answer = self.service.ask(REQUEST)
            with self.subTest(turn=turn, step=step):
                if not is_home or not os.path.exists(f"{job}/tiles"):
                    self.assertRegex(answer, MAY_HAVE_MOVED)
                elif is_damaged:
                    self.assertRegex(answer, "^error: can't load 'west.asc': it has changed")
                else:
                    self.assertEqual(answer, self.expected)


if __name__ == "__main__":
    unittest.main()
