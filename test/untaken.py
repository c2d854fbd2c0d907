#!/usr/bin/env python3
"""`connect` gives up if no broker takes it within 10 seconds, whatever is done to its pipes."""
import os
import subprocess
import tempfile
import time
from subprocess import PIPE

from common import PROGRAM, eventually, run_all

START_BROKER = '"$PROGRAM" serve --pipes bench --log readings --helper cat'


def gives_up(chore):
    home = tempfile.mkdtemp(dir=".")
    os.mkdir(f"{home}/bench")
    start = time.monotonic()
    command = [PROGRAM, "connect", "--pipes", "bench", "a"]
    with subprocess.Popen(command, cwd=home, stdin=PIPE, stdout=PIPE, stderr=PIPE) as script:
        try:
            script.stdin.write(b"READ\n")
            script.stdin.close()
            eventually(lambda: len(os.listdir(f"{home}/bench")) == 2)
            time.sleep(1)
            subprocess.run(chore, shell=True, cwd=home)
            assert script.wait(start + 11 - time.monotonic()) == 1
            assert b"no broker" in script.stderr.read() and script.stdout.read() == b""
        finally:
            script.kill()


chores = ["rm bench/*", "rm -r bench", f"rm bench/*; timeout 2 {START_BROKER}"]
run_all([(gives_up, chore) for chore in chores])
