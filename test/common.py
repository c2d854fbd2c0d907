"""Shared by the Python tests. $PROGRAM is the built program."""
import json
import os
import reprlib
import subprocess
import sys
import tempfile
import threading
import time
import traceback
from concurrent.futures import ThreadPoolExecutor
from subprocess import PIPE

PROGRAM = os.environ["PROGRAM"]
SIMULATOR = [PROGRAM, "simulate", "--switch-time", "0s", "--read-time", "0s"]
FAKE_HELPER = os.path.join(os.path.dirname(os.path.abspath(__file__)), "fake_helper.sh")


def run_all(cases):
    """Runs each case, which is a function and its arguments, and reports all that fail."""

    def passes(case):
        try:
            case[0](*case[1:])
            return True
        except Exception:
            print(f"{case[0].__name__}{reprlib.repr(case[1:])}: {traceback.format_exc()}")
            return False

    with ThreadPoolExecutor(6) as pool:
        failures = list(pool.map(passes, cases)).count(False)
    if failures:
        sys.exit(f"{failures} of {len(cases)} cases failed")


def eventually(condition):
    deadline = time.monotonic() + 20
    while not condition():
        assert time.monotonic() < deadline, "it never came true"
        time.sleep(0.02)


class Script:
    """A script that makes its own pipes."""

    def __init__(self, broker, name):
        os.mkfifo(f"{broker.pipes}/{name}.in")
        os.mkfifo(f"{broker.pipes}/{name}.out")
        self.commands = open(f"{broker.pipes}/{name}.in", "wb", buffering=0)
        self.answers = open(f"{broker.pipes}/{name}.out")

    def ask(self, line):
        self.commands.write(f"{line}\n".encode())
        return self.answers.readline().rstrip("\n")


class Broker:
    """A broker that runs in a folder of its own.

    It and its scripts are killed after the block, or after `lifetime` seconds.
    """

    def __init__(self, helper=SIMULATOR, stderr=None, options=(), lifetime=60):
        self.home = tempfile.mkdtemp(dir=os.getcwd())
        self.pipes, self.log = f"{self.home}/bench", f"{self.home}/readings"
        command = [PROGRAM, "serve", "--pipes", self.pipes, "--log", self.log, *options]
        command += ["--helper", helper[0], "--", *helper[1:]]
        self.process = subprocess.Popen(command, cwd=self.home, stderr=stderr)
        self.started = [self.process]
        self.watchdog = threading.Timer(lifetime, self.kill)

    def __enter__(self):
        self.watchdog.start()
        eventually(lambda: os.path.exists(self.log))
        return self

    def __exit__(self, *_):
        self.watchdog.cancel()
        self.kill()

    def kill(self):
        for process in self.started:
            process.kill()
            process.wait()

    def connect(self, name, stdin=PIPE, stdout=PIPE, stderr=None):
        command = [PROGRAM, "connect", "--pipes", self.pipes, name]
        script = subprocess.Popen(command, stdin=stdin, stdout=stdout, stderr=stderr, bufsize=0)
        self.started.append(script)
        return script

    def states(self):
        status = subprocess.check_output([PROGRAM, "status", "--pipes", self.pipes], text=True)
        return [line.split()[1] for line in status.splitlines()]

    def entries(self):
        with open(self.log) as log:
            return [json.loads(line) for line in log]

    def logged(self):
        """The names of the scripts whose readings are in the log, without their process ids."""
        return [entry["script"].split("-")[0] for entry in self.entries()]
