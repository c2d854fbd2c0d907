#!/usr/bin/env python3
"""The broker's reports can neither stop it nor fill the disk."""
import os
import signal
import tempfile
import time
from subprocess import PIPE

from common import Broker, run_all


def helper(at_read):
    """A helper that runs this shell command at each READ. It notes that it was asked to stop."""
    note = tempfile.mkdtemp(dir=".") + "/stopped"
    code = f"""
        trap ': > {note}; exit' TERM
        while read -r line; do case $line in
          SYNC*) echo "$line" ;; READ) {at_read} ;; *) echo OK ;;
        esac; done"""
    return ["sh", "-c", code], note


def expect_usual_stop(broker, note):
    start = time.monotonic()
    broker.process.terminate()
    assert broker.process.wait() == -signal.SIGTERM and time.monotonic() - start < 4
    assert os.path.exists(note), "the helper wasn't asked to stop"


def repeats_go_unread():
    command, note = helper("echo READING 1; echo READING 1")
    with Broker(command, stderr=PIPE) as broker:
        assert b"ready" in broker.process.stderr.readline()
        script = broker.connect("a")
        for count in range(5000):
            script.stdin.write(b"READ\n")
            assert script.stdout.readline() == b"READING 1\n", f"no answer after {count} readings"
        assert len(broker.logged()) == 5000 and broker.states() == ["idle"]
        expect_usual_stop(broker, note)


def helper_is_stuck_printing():
    with tempfile.TemporaryFile(dir=".") as file, Broker(["yes", "READING 1"], file) as broker:
        answer = broker.connect("a").communicate(b"READ\n")[0]
        assert answer == b"ERROR the meter didn't answer in time\n"
        size = os.fstat(file.fileno()).st_size
        assert size < 20_000, f"it wrote {size} bytes"
        assert b"dropped" in os.pread(file.fileno(), size, 0)


run_all([(repeats_go_unread,), (helper_is_stuck_printing,)])
