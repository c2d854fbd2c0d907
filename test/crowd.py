#!/usr/bin/env python3
"""Many scripts use the broker at once, while some readings are late and two scripts misbehave."""
import random
import threading
from concurrent.futures import ThreadPoolExecutor

from common import SIMULATOR, Broker, Script

SCRIPTS = 100
ROUNDS = 10
LATE_EVERY = 400
TIMED_OUT = "ERROR the meter didn't answer in time"


def measure(broker, number):
    """Returns the log entries that this script's readings should have, and its timeouts."""
    name, rng = f"script{number}", random.Random(number)
    script, entries, timeouts = Script(broker, name), [], 0
    for _ in range(ROUNDS):
        mode, scale = rng.choice(["dcv", "aca", "ohms"]), rng.choice(["auto", "2", "200"])
        assert script.ask(f"MODE {mode}") == "OK" and script.ask(f"RANGE {scale}") == "OK"
        assert script.ask("URGENT on" if rng.random() < 0.2 else "URGENT off") == "OK"
        in_sequence = rng.random() < 0.3
        if in_sequence:
            assert script.ask("BEGIN") == "OK"

        # The simulated meter numbers its readings, so a gap in a sequence would show.
        first_serials = set()
        for position in range(3 if in_sequence else 1):
            answer = script.ask("READ")
            if answer == TIMED_OUT:
                timeouts += 1
                continue
            word, _, read_mode, read_scale, serial = answer.split()
            assert (word, read_mode, read_scale) == ("READING", mode, scale), answer
            assert int(serial[1:]) % LATE_EVERY != 0, f"a late reading got through: {answer}"
            first_serials.add(int(serial[1:]) - position)
            entries.append((name, mode, scale, answer.removeprefix("READING "), in_sequence))

        assert len(first_serials) <= 1, "a sequence was broken"
        if in_sequence:
            assert script.ask("END") == "OK"
    return entries, timeouts


def flood(script, line):
    """Writes until the broker has gone, and never reads an answer."""
    try:
        while True:
            script.commands.write(line * 1000)
    except BrokenPipeError:
        pass


helper = SIMULATOR + ["--late-every", str(LATE_EVERY), "--late-by", "2500ms"]
with Broker(helper, options=["--timeout", "2s", "--linger", "1ms"], lifetime=120) as broker:
    for name, line in [("deaf", b"SYNC 1\n"), ("endless", b"x")]:
        threading.Thread(target=flood, args=(Script(broker, name), line), daemon=True).start()
    with ThreadPoolExecutor(SCRIPTS) as pool:
        results = list(pool.map(lambda number: measure(broker, number), range(SCRIPTS)))

received = [entry for entries, _ in results for entry in entries]
timeouts = sum(count for _, count in results)
fields = ["script", "mode", "range", "reading", "in_sequence"]
logged = [tuple(entry[field] for field in fields) for entry in broker.entries()]

assert sorted(logged) == sorted(received), "the log differs from what the scripts received"
assert len({entry[3] for entry in received}) == len(received), "a reading went to two scripts"
assert timeouts == (len(received) + timeouts) // LATE_EVERY > 0, f"{timeouts} timeouts"
