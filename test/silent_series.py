#!/usr/bin/env python3
"""A series that has gone silent costs a query little, however often it reported before."""
import sys
import time

sys.dont_write_bytecode = True
from largest import ask, at, post, run

HOSTS, STEPS = 450, 1100

# The number of samples that each host sends, all between the first two steps.
BURSTS = {"calm": 1, "busy": 50}


def post_bursts():
    for metric, count in BURSTS.items():
        for second in range(119 - count, 119):
            post([
                {"metric": metric, "time": at(second), "value": 1, "labels": {"host": f"h{host}"}}
                for host in range(HOSTS)
            ])


def seconds_to_ask(metric):
    began = time.monotonic()
    answer = ask(STEPS, select={"metric": metric, "aggregate": "sum"})
    assert answer == [[None] + [HOSTS] * 5 + [None] * (STEPS - 6)]
    return time.monotonic() - began


def compare():
    # Each is judged by its best run, since the machine may be busy.
    runs = [(seconds_to_ask("calm"), seconds_to_ask("busy")) for _ in range(7)]
    calm, busy = map(min, zip(*runs))
    assert busy < 25 * calm, f"{busy:.3f} s after a burst, and {calm:.3f} s without"


run(post_bursts, compare)
