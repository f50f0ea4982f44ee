#!/usr/bin/env python3
"""Moves folders under the built program, and then crashes the real Python module."""
import contextlib
import os
import shutil
import sys
import unittest

sys.dont_write_bytecode = True
from harness import Service, ServiceTest, rough, tile_text

REQUEST = "0 0 40 20 0.7"
MAY_HAVE_MOVED = r"\Aerror: .*A folder may have moved.* Put it back, or restart\n\Z"


class Moves(ServiceTest):
    """The program starts in job/, and `tiles` there is a folder or a link to one."""

    def setUp(self):
        super().setUp()
        self.top = os.path.abspath(self.folder)
        self.folder = f"{self.top}/job/tiles"
        os.makedirs(self.folder)
        self.write("west.asc", tile_text(0, 0, 21, rough))
        self.write("east.asc", tile_text(20, 0, 21, rough))
        self.enterContext(contextlib.chdir(self.top))

    def start_in_job(self, folder="tiles"):
        with contextlib.chdir("job"):
            self.service = Service(self.program, folder)
        self.addCleanup(self.service.close)
        self.expected = self.service.ask(REQUEST)
        self.assertIn(" filled", self.expected)

    def answer_after_crash(self):
        self.service.kill_module()
        return self.service.ask(REQUEST)

    def test_the_folder_is_moved_and_a_link_is_left(self):
        self.start_in_job()
        os.rename("job/tiles", "moved")
        os.symlink("../moved", "job/tiles")
        self.assertEqual(self.answer_after_crash(), self.expected)

    def test_the_folder_is_a_link_that_is_pointed_at_a_copy(self):
        os.rename("job/tiles", "job/v1")
        os.symlink("v1", "job/tiles")
        self.start_in_job()
        shutil.copytree("job/v1", "job/v2")
        os.remove("job/tiles")
        os.symlink("v2", "job/tiles")
        self.assertEqual(self.answer_after_crash(), self.expected)

    def test_the_working_folder_is_renamed(self):
        self.start_in_job()
        os.rename("job", "renamed")
        self.assertEqual(self.answer_after_crash(), self.expected)

    def test_the_programs_folder_is_renamed_and_then_put_back(self):
        self.rig_module("")
        home = os.path.dirname(self.program)
        self.start_in_job()
        os.rename(home, "renamed")
        self.assertRegex(self.answer_after_crash(), MAY_HAVE_MOVED)
        self.assertRegex(self.service.ask(REQUEST), MAY_HAVE_MOVED)
        os.rename("renamed", home)
        self.assertEqual(self.service.ask(REQUEST), self.expected)


if __name__ == "__main__":
    unittest.main()
