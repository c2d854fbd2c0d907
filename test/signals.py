#!/usr/bin/env python3
"""A signal stops the broker and its helper, and no waiting script is served on the way."""
import os
import signal

from common import PROGRAM, Broker, Script, eventually, run_all

# The simulated meter, in a shell that notes a SIGTERM even if the meter has ended first.
HELPER = ["sh", "-c", """trap ': > stopped; exit' TERM; "$0" simulate; sleep 5 & wait""", PROGRAM]
SIGNALS = [signal.SIGINT, signal.SIGHUP, signal.SIGTERM]


def ends_by(number):
    with Broker(HELPER) as broker:
        a, b = Script(broker, "a"), Script(broker, "b")
        assert a.ask("BEGIN") == "OK" and a.ask("READ") == "READING 4.998 dcv auto #1"
        b.commands.write(b"READ\n")
        eventually(lambda: broker.states() == ["sequence", "waiting"])

        broker.process.send_signal(number)
        assert broker.process.wait() == -number
        assert os.path.exists(f"{broker.home}/stopped"), "the helper got no SIGTERM"
        assert a.answers.read() == b.answers.read() == "" and broker.logged() == ["a"]


# A broker would inherit any that this test was started ignoring, as under nohup.
for number in SIGNALS:
    signal.signal(number, signal.SIG_DFL)
run_all([(ends_by, number) for number in SIGNALS])
