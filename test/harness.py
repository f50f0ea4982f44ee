"""Helpers for the scripts that run the built program, $PROGRAM."""
import contextlib
import glob
import json
import os
import shutil
import signal
import subprocess
import tempfile
import time
import unittest
from decimal import Decimal

HEADING = "     distance            x            y       height\n"
MILLIMETRE = Decimal("0.001")


def children(pid):
    found = []
    for thread in os.listdir(f"/proc/{pid}/task"):
        with contextlib.suppress(FileNotFoundError, ProcessLookupError):  # The thread has ended.
            with open(f"/proc/{pid}/task/{thread}/children") as file:
                found += [int(child) for child in file.read().split()]
    return found


class Service:
    def __init__(self, *command):
        self._log = tempfile.NamedTemporaryFile("r", errors="replace")
        with open(self._log.name, "w") as log:
            self.process = subprocess.Popen(
                command, stdin=subprocess.PIPE, stdout=subprocess.PIPE, stderr=log, text=True,
            )

    def send(self, request):
        print(request, file=self.process.stdin, flush=True)

    def receive(self):
        lines = []
        for line in self.process.stdout:
            lines.append(line)
            if line.startswith(("climb", "error")):
                return "".join(lines)
        raise AssertionError(f"the program ended: {self.log()}")

    def ask(self, request):
        self.send(request)
        return self.receive()

    def ask_json(self, request):
        self.send(request)
        return json.loads(self.process.stdout.readline(), parse_float=Decimal)

    def log(self):
        self._log.seek(0)
        return self._log.read()

    def module_pids(self):
        """The Python module's process is a grandchild, under the one that restarts it."""
        return [pid for child in children(self.process.pid) for pid in children(child)]

    def kill_module(self):
        [pid] = self.module_pids()
        os.kill(pid, signal.SIGKILL)
        while pid in self.module_pids():
            time.sleep(0.01)

    def finish(self):
        self.process.stdin.close()
        return self.process.wait(60)

    def close(self):
        self.process.kill()
        with self.process, self._log:
            pass


class ServiceTest(unittest.TestCase):
    def setUp(self):
        signal.alarm(300)  # A program that stops answering fails the script.
        self.folder = self.enterContext(tempfile.TemporaryDirectory(dir="."))
        self.program = os.environ["PROGRAM"]

    def copy_build(self):
        """From now on, runs a copy of the build that the test may change. Returns its folder."""
        home = os.path.abspath(self.enterContext(tempfile.TemporaryDirectory(dir=".")))
        program = shutil.copy(self.program, home)
        shutil.copytree(f"{self.program}.foreign", f"{program}.foreign", symlinks=True)
        self.program = program
        return home

    def rig_module(self, code):
        """Adds `code` to the end of demtiles/__init__.py, in a copy of the build."""
        home = self.copy_build()
        [module] = glob.glob(f"{glob.escape(home)}/**/demtiles/__init__.py", recursive=True)
        shutil.rmtree(f"{os.path.dirname(module)}/__pycache__", ignore_errors=True)
        with open(module, "a") as file:
            file.write(code)

    def write(self, name, text):
        with open(os.path.join(self.folder, name), "w", encoding="utf-8") as file:
            file.write(text)

    def start(self, *options):
        service = Service(self.program, self.folder, *options)
        self.addCleanup(service.close)
        return service
