"""Shared by the Python tests. $PROGRAM is the built program."""
import json
import os
import signal
import subprocess
import tempfile
import time
from subprocess import PIPE

PROGRAM = os.environ["PROGRAM"]
SIMULATOR = [PROGRAM, "simulate", "--switch-time", "0s", "--read-time", "0s"]


def time_out(*_):
    raise TimeoutError("the test is stuck")


signal.signal(signal.SIGALRM, time_out)
signal.alarm(120)


def eventually(condition):
    deadline = time.monotonic() + 20
    while not condition():
        assert time.monotonic() < deadline, "it never came true"
        time.sleep(0.02)


class Broker:
    """A broker in a folder of its own. It's killed at the end of the block, as are its scripts."""

    def __init__(self, helper=SIMULATOR, stderr=None):
        self.home = tempfile.mkdtemp(dir=".")
        self.pipes, self.log = f"{self.home}/bench", f"{self.home}/readings"
        options = ["--pipes", self.pipes, "--log", self.log, "--helper", helper[0], "--"]
        self.process = subprocess.Popen([PROGRAM, "serve", *options, *helper[1:]], stderr=stderr)
        self.started = [self.process]

    def __enter__(self):
        eventually(lambda: os.path.exists(self.log))
        return self

    def __exit__(self, *_):
        for process in self.started:
            process.kill()
            process.wait()

    def connect(self, name, stdin=PIPE, stdout=PIPE, stderr=None):
        command = [PROGRAM, "connect", "--pipes", self.pipes, name]
        script = subprocess.Popen(command, stdin=stdin, stdout=stdout, stderr=stderr, bufsize=0)
        self.started.append(script)
        return script

    def states(self):
        status = subprocess.check_output([PROGRAM, "status", "--pipes", self.pipes], text=True)
        return [line.split()[1] for line in status.splitlines()]

    def logged(self):
        """The names of the scripts whose readings are in the log, without their process ids."""
        with open(self.log) as log:
            return [json.loads(line)["script"].split("-")[0] for line in log]
