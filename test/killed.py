#!/usr/bin/env python3
"""A script that runs `connect` leaves the queue once it has closed both its pipes to that."""
import time

from common import Broker, eventually


def waiting_behind_a_sequence(broker, lines):
    a = broker.connect("a")
    a.stdin.write(b"BEGIN\n")
    assert a.stdout.readline() == b"OK\n"
    b = broker.connect("b")
    b.stdin.write(lines)
    eventually(lambda: len(broker.states()) == 2 and broker.states()[1] != "idle")
    return a, b


def end_sequence(a):
    """Returns the reading that the script gets afterward, whose number says how many were taken."""
    return a.communicate(b"END\nREAD\n", timeout=20)[0].removeprefix(b"OK\n")


for lines in [b"READ\n", b"URGENT on\nREAD\n"]:
    with Broker() as broker:
        a, b = waiting_behind_a_sequence(broker, lines)
        b.stdin.close()
        b.stdout.close()
        time.sleep(1)
        assert broker.states() == ["sequence"], f"b is still there: {broker.states()}"
        assert b.poll() == 1
        assert end_sequence(a) == b"READING 4.998 dcv auto #1\n" and broker.logged() == ["a"]

# One that has only ended its input still gets its answers.
with Broker() as broker:
    a, b = waiting_behind_a_sequence(broker, b"READ\n")
    b.stdin.close()
    time.sleep(2)
    assert broker.states() == ["sequence", "waiting"]
    assert end_sequence(a) == b"READING 4.998 dcv auto #2\n"
    assert b.stdout.read() == b"READING 4.998 dcv auto #1\n" and b.wait(20) == 0
