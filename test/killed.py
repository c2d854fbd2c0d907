#!/usr/bin/env python3
"""A script that runs `connect` leaves the queue just when it has closed both its pipes to that."""
import itertools
import os
import signal
import socket
import time
from pathlib import Path
from subprocess import PIPE

from common import Broker, eventually, run_all

FIRST, SECOND = b"READING 4.998 dcv auto #1\n", b"READING 4.998 dcv auto #2\n"
FLOOD = b"READ\n" * 20_000  # This is more than the broker's pipe holds.


def in_a_sequence(broker):
    a = broker.connect("a")
    a.stdin.write(b"BEGIN\n")
    assert a.stdout.readline() == b"OK\n"
    return a


def wait_for_request(broker):
    eventually(lambda: broker.states()[1:] in (["waiting"], ["urgent"]))


def end_sequence(a):
    """Returns the reading that the script gets afterward, whose number says how many were taken."""
    return a.communicate(b"END\nREAD\n")[0].removeprefix(b"OK\n")


def expect_gone(broker, a, b):
    time.sleep(1)
    assert broker.states() == ["sequence"], f"b is still there: {broker.states()}"
    assert b.poll() == 1, f"connect's exit code is {b.poll()}"
    assert end_sequence(a) == FIRST and broker.logged() == ["a"]


def closes_both(lines, streams):
    with Broker() as broker:
        a = in_a_sequence(broker)
        b = broker.connect("b", stderr=PIPE if "stderr" in streams else None)
        b.stdin.write(lines)
        wait_for_request(broker)
        for stream in streams:
            time.sleep(0.3)
            assert len(broker.states()) == 2, "b left while it still had a pipe"
            getattr(b, stream).close()
        expect_gone(broker, a, b)


def reads_from_a_file(lines):
    with Broker() as broker:
        path = Path(broker.home, "commands")
        path.write_bytes(lines)
        with path.open() as file:
            a, b = in_a_sequence(broker), broker.connect("b", stdin=file)
        wait_for_request(broker)
        b.stdout.close()
        expect_gone(broker, a, b)


def goes_before_the_broker_takes_it(lines):
    with Broker() as broker:
        broker.process.send_signal(signal.SIGSTOP)
        b = broker.connect("b")
        b.stdin.write(lines)
        eventually(lambda: len(os.listdir(broker.pipes)) == 2)
        b.stdin.close()
        b.stdout.close()
        broker.process.send_signal(signal.SIGCONT)
        assert b.wait() == 1
        assert broker.connect("a").communicate(b"READ\n")[0] == FIRST and broker.logged() == ["a"]


def only_ends_its_input(has_socket):
    with Broker() as broker:
        a = in_a_sequence(broker)
        if has_socket:
            ours, theirs = socket.socketpair()
            with theirs:
                b, answers = broker.connect("b", stdin=theirs, stdout=theirs), ours.makefile("rb")
            ours.sendall(b"READ\n")
            ours.shutdown(socket.SHUT_WR)
        else:
            b = broker.connect("b")
            answers = b.stdout
            b.stdin.write(b"READ\n")
            b.stdin.close()
        wait_for_request(broker)
        time.sleep(2)
        assert broker.states() == ["sequence", "waiting"] and end_sequence(a) == SECOND
        assert answers.read() == FIRST and b.wait() == 0


def has_had_its_answers(streams):
    with Broker() as broker:
        b = broker.connect("b")
        b.stdin.write(b"READ\n")
        assert b.stdout.readline() == FIRST
        for stream in streams:
            getattr(b, stream).close()
        assert b.wait() == 0


orders = [["stdin", "stdout"], ["stdout", "stdin"], ["stderr", "stdin", "stdout"]]
requests = [b"READ\n", b"URGENT on\nREAD\n", b"BEGIN\nREAD\nEND\n", b"READ\nREAD", FLOOD]
cases = [(closes_both, *pair) for pair in itertools.product(requests, orders)]
cases += [(reads_from_a_file, lines) for lines in [b"READ\n", FLOOD]]
cases += [(goes_before_the_broker_takes_it, lines) for lines in [b"READ\n", b"READ"]]
cases += [(only_ends_its_input, has_socket) for has_socket in [False, True]]
cases += [(has_had_its_answers, streams) for streams in orders[:2]]
run_all(cases)
