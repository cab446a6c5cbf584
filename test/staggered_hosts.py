#!/usr/bin/env python3
"""A largest ratio takes about as long whether its hosts first report at one step or at many."""
import sys
import time

sys.dont_write_bytecode = True
from largest import ask, at, call, post, run

HOSTS = STEPS = 500

# The seconds between one host's first sample and the next host's.
GAPS = {"together": 0, "staggered": 60}
PADDING = {chr(97 + i) * 64: '"' * 200 for i in range(14)}


def post_hosts():
    # Each host brings a label of its own, which changes the labels that tell sources apart.
    for metric, gap in GAPS.items():
        call("PATCH", f"/metrics/{metric}", {"stale_after_seconds": 86_400})
        post([
            {"metric": metric, "time": at(60 + host * gap), "value": 1,
             "labels": {"host": f"h{host}", f"own{host}": "v", **PADDING}}
            for host in range(HOSTS)
        ])


def seconds_to_ask(metric):
    total = {"metric": metric, "aggregate": "sum"}
    began = time.monotonic()
    assert ask(STEPS, select=total, divide_by=total) == [[1] * STEPS]
    return time.monotonic() - began


def compare():
    # Each is judged by its best run, since the machine may be busy.
    runs = [(seconds_to_ask("together"), seconds_to_ask("staggered")) for _ in range(7)]
    together, staggered = map(min, zip(*runs))
    assert staggered < 10 * together, f"{staggered:.3f} s at many steps, and {together:.3f} s at one"


run(post_hosts, compare)
