#!/usr/bin/env -S python3 -B
"""Asks for one host's share of a full metric whose series' keys wouldn't fit in a request's memory.

Run it after `stet build`. It needs a machine with 6 GB of memory, and 2 GB of disk.
"""
import by_hand
from harness import LARGEST_CAP, ask, at, call, fresh_store, longest_labels, post, run


def post_long_labels():
    padding = longest_labels(15)
    call("PATCH", "/metrics/long", {"max_series": LARGEST_CAP})
    for first in range(0, LARGEST_CAP, 500):
        post([
            {"metric": "long", "time": at(0), "value": 1, "labels": {"host": f"h{host}", **padding}}
            for host in range(first, first + 500)
        ])


def ask_for_share():
    whole = {"metric": "long", "aggregate": "sum"}
    part = {**whole, "labels": {"host": "h0"}}
    assert ask(4, select=part, divide_by=whole) == [[1 / LARGEST_CAP] * 4]
    assert ask(4, select=whole, divide_by=part) == [[LARGEST_CAP] * 4]


with fresh_store(STET_MEMORY="20G"):  # Series may take only a fifth of this.
    run(post_long_labels, ask_for_share)
