"""Sets up what `stet test` gives the scripts in test/. Each script here imports this first.

Run those after `stet build`. To run several at once, give each a PORT of its own.
"""
import os
import pathlib
import sys

PROJECT = pathlib.Path(__file__).resolve().parent.parent
sys.path.insert(0, str(PROJECT / "test"))

port = os.environ.setdefault("PORT", "8091")
os.environ.update(PROGRAM=str(PROJECT / "tmp/main"), URL=f"http://127.0.0.1:{port}")
