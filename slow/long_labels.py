#!/usr/bin/env python3
"""Asks for one host's share of a full metric whose series' keys wouldn't fit in a request's memory.

Run it after `stet build`. It needs a machine with 6 GB of memory, and 2 GB of disk.
"""
import os
import pathlib
import sys
import tempfile

PROJECT = pathlib.Path(__file__).resolve().parent.parent
sys.dont_write_bytecode = True
sys.path.insert(0, str(PROJECT / "test"))
from largest import LARGEST_CAP, ask, at, call, post, run


def post_long_labels():
    padding = {chr(97 + i) * 64: '"' * 200 for i in range(15)}
    call("PATCH", "/metrics/long", {"max_series": LARGEST_CAP})
    for first in range(0, LARGEST_CAP, 500):
        post([
            {"metric": "long", "time": at(0), "value": 1, "labels": {"host": f"h{host}", **padding}}
            for host in range(first, first + 500)
        ])


def ask_for_share():
    whole = {"metric": "long", "aggregate": "sum"}
    part = {**whole, "labels": {"host": "h0"}}
    assert ask(4, select=part, divide_by=whole) == [[1 / LARGEST_CAP] * 4]
    assert ask(4, select=whole, divide_by=part) == [[LARGEST_CAP] * 4]


with tempfile.TemporaryDirectory() as data:
    port = os.environ.setdefault("PORT", "8091")
    os.environ.update(PROGRAM=str(PROJECT / "tmp/main"), URL=f"http://127.0.0.1:{port}", DATA=data)
    os.environ.update(STET_MEMORY="20G")  # Series may take only a fifth of this.
    run(post_long_labels, ask_for_share)
