#!/usr/bin/env python3
"""The broker's reports can neither stop it nor fill the disk."""
import contextlib
import itertools
import os
import pty
import shutil
import signal
import socket
import subprocess
import tempfile
import time
from subprocess import PIPE

from common import FAKE_HELPER, PROGRAM, Broker, eventually, run_all


def helper(at_read):
    """A helper that runs this shell command before each reading. It notes that it was asked to stop."""
    return ["sh", FAKE_HELPER, "READ", at_read, "trap ': > stopped; exit' TERM"]


def was_helper_asked_to_stop(broker):
    return os.path.exists(f"{broker.home}/stopped")


def expect_usual_stop(broker):
    start = time.monotonic()
    broker.process.terminate()
    assert broker.process.wait() == -signal.SIGTERM and time.monotonic() - start < 4
    assert was_helper_asked_to_stop(broker), "the helper wasn't asked to stop"


def repeats_go_unread():
    with Broker(helper('echo "$answer"'), stderr=PIPE) as broker:
        assert b"ready" in broker.process.stderr.readline()
        script = broker.connect("a")
        for count in range(5000):
            script.stdin.write(b"READ\n")
            assert script.stdout.readline() == b"READING 1\n", f"no answer after {count} readings"
        assert len(broker.logged()) == 5000 and broker.states() == ["idle"]
        expect_usual_stop(broker)


def helper_is_stuck_printing():
    with tempfile.TemporaryFile(dir=".") as file, Broker(["yes", "READING 1"], file) as broker:
        answer = broker.connect("a").communicate(b"READ\n")[0]
        assert answer == b"ERROR the meter didn't answer in time\n"
        size = os.fstat(file.fileno()).st_size
        assert size < 20_000, f"it wrote {size} bytes"
        assert b"dropped" in os.pread(file.fileno(), size, 0)


@contextlib.contextmanager
def unread(kind):
    """A stream that takes nothing more, since it's full or has no reader."""
    if kind == "socket":
        reader, writer = (end.detach() for end in socket.socketpair())
    else:
        reader, writer = pty.openpty() if kind == "terminal" else os.pipe()
    os.set_blocking(writer, False)
    with contextlib.suppress(BlockingIOError):
        while True:
            os.write(writer, b"x")
    os.set_blocking(writer, True)
    with open(reader, "rb") as reading_end, open(writer, "wb") as stream:
        if kind == "closed pipe":
            reading_end.close()
        yield stream


def nothing_can_be_reported(kind, ending):
    """Gives the broker, and its helper, many kinds of thing to report."""
    with unread(kind) as stream, Broker(helper(". ./trouble"), stream) as broker:
        script = broker.connect("a")

        def ask(line, helper_does=""):
            with open(f"{broker.home}/trouble", "w") as file:
                file.write(helper_does)
            script.stdin.write(line.encode() + b"\n")
            return script.stdout.readline().decode().strip()

        assert ask("READ", "yes READING 1 | head -n 100") == "READING 1"
        assert ask("READ", "seq 100000 >&2") == "READING 1"
        assert ask("READ", "echo ERROR blown fuse; continue") == "ERROR blown fuse"
        assert ask("READ", "exit") == "ERROR the meter's helper isn't running"
        assert ask("BEGIN") == "OK"
        subprocess.run([PROGRAM, "free", "--pipes", broker.pipes, "1"], check=True)
        assert ask("END") == "ERROR the sequence was called off"
        os.remove(broker.log)
        os.mkdir(broker.log)
        assert ask("READ") == "ERROR the reading couldn't be logged"
        os.rmdir(broker.log)
        assert ask("READ") == "READING 1"

        if ending == "signal":
            expect_usual_stop(broker)
        else:
            shutil.rmtree(broker.pipes)
            assert broker.process.wait(4) == 1 and was_helper_asked_to_stop(broker)


def helpers_own_words_are_passed_on():
    code = """trap 'printf "last words" >&2; exit' TERM; seq 100000 >&2; while read -r _; do :; done"""
    said = "".join(f"{number}\n" for number in range(1, 100_001))
    with tempfile.NamedTemporaryFile("r", dir=".") as file, open(file.name, "w") as stream:
        with Broker(["sh", "-c", code], stream) as broker:
            eventually(lambda: os.path.getsize(file.name) > len(said))
            broker.process.terminate()
            broker.process.wait()
            heard = file.read().replace(f"ready for scripts in {broker.pipes}\n", "")
            assert heard == said + "last words"


cases = [(repeats_go_unread,), (helper_is_stuck_printing,), (helpers_own_words_are_passed_on,)]
kinds = ["pipe", "closed pipe", "socket", "terminal"]
cases += [(nothing_can_be_reported, *pair) for pair in itertools.product(kinds, ["signal", "rm"])]
run_all(cases)
