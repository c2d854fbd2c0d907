#!/usr/bin/env python3
"""A command gives up if no broker takes it within 10 seconds, whatever is done to its pipes."""
import itertools
import os
import signal
import subprocess
import tempfile
import time
from concurrent.futures import ThreadPoolExecutor
from subprocess import PIPE

from common import PROGRAM, Broker, eventually, run_all

START_BROKER = '"$PROGRAM" serve --pipes bench --log readings --helper cat'


def run_untaken(arguments, chore, lines, seconds):
    """Does the chore a second after the command has made its pipes, and returns its complaint.

    From when it made them, it has this many seconds to exit with 1, having printed nothing else.
    """
    home = tempfile.mkdtemp(dir=".")
    os.mkdir(f"{home}/bench", 0o700)
    command = [PROGRAM, *arguments, "--pipes", "bench"]
    with subprocess.Popen(command, cwd=home, stdin=PIPE, stdout=PIPE, stderr=PIPE) as script:
        try:
            script.stdin.write(lines)
            script.stdin.close()
            eventually(lambda: len(os.listdir(f"{home}/bench")) == 2)
            start = time.monotonic()
            time.sleep(1)
            subprocess.run(chore, shell=True, cwd=home)
            assert script.wait(start + seconds - time.monotonic()) == 1
            assert script.stdout.read() == b""
            return script.stderr.read()
        finally:
            script.kill()


def gives_up(chore, lines):
    assert b"no broker" in run_untaken(["connect", "a"], chore, lines, seconds=11)


def operator_gives_up(arguments):
    complaint = run_untaken(arguments, "rm bench/*", b"", seconds=3)
    assert complaint == b"benchmeter: the broker didn't answer\n"


def waits_once_taken():
    with Broker() as broker:
        a, b = broker.connect("a"), broker.connect("b")
        eventually(lambda: broker.states() == ["idle", "idle"])
        broker.process.send_signal(signal.SIGSTOP)
        a.stdin.write(b"READ\n")
        time.sleep(11)
        broker.process.send_signal(signal.SIGCONT)
        assert a.communicate()[0] == b"READING 4.998 dcv auto #1\n" and a.returncode == 0
        assert b.communicate()[0] == b"" and b.returncode == 0


def is_taken_at_any_moment():
    """A broker that others keep busy looks at the folder while these are still opening their pipes."""
    with Broker() as broker, ThreadPoolExecutor(8) as pool:
        assert all(states == [] for states in pool.map(lambda _: broker.states(), range(2000)))


chores = [
    "rm bench/*",
    "rm bench/*.in",
    "rm bench/*.out",
    "rm -r bench",
    "rm -r bench; mkdir bench",
    "rm -r bench; touch bench",
    "mv bench old",
    f"rm bench/*; timeout 2 {START_BROKER}",
    # This is what a broker does that finds the second pipe gone after it has opened the first.
    "exec 3< $(ls bench/*.in); rm bench/*; sleep 1",
]
cases = [(gives_up, *pair) for pair in itertools.product(chores, [b"READ\n", b""])]
cases += [(operator_gives_up, arguments) for arguments in [["status"], ["free", "1"]]]
run_all([(waits_once_taken,), (is_taken_at_any_moment,)] + cases)
