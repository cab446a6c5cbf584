#!/usr/bin/env python3
"""Posts five days of samples to a store that's full of series, and then to one that isn't.

Run it after `stet build`. It takes about 20 minutes, and needs 2 GB of disk.
"""
import os
import pathlib
import sys

PROJECT = pathlib.Path(__file__).resolve().parent.parent
sys.dont_write_bytecode = True
sys.path.insert(0, str(PROJECT / "test"))
from full_store import pile_up

port = os.environ.setdefault("PORT", "8091")
os.environ.update(PROGRAM=str(PROJECT / "tmp/main"), URL=f"http://127.0.0.1:{port}")
pile_up("256M", batches=28_800, batches_per_query=1200, least_series=20_000)
pile_up("256M", batches=28_800, batches_per_query=1200)
