#!/usr/bin/env python3
"""One write token posts more batches, each with its own idempotency key, than the store keeps keys.

Run it after `stet build`.
"""
import concurrent.futures
import json
import os
import pathlib
import sys
import tempfile

PROJECT = pathlib.Path(__file__).resolve().parent.parent
sys.dont_write_bytecode = True
sys.path.insert(0, str(PROJECT / "test"))
from largest import at, call, run

BATCHES = 100_100


def post_with_keys():
    token = json.loads(call("POST", "/tokens", {"name": "agents", "scope": "write"}))["token"]

    def post(number):
        batch = {"samples": [{"metric": "cpu", "time": at(number), "value": 1}]}
        headers = {"authorization": f"Bearer {token}", "idempotency-key": f"batch-{number}"}
        assert json.loads(call("POST", "/samples", batch, headers)) == {"recorded": 1, "refused": []}

    with concurrent.futures.ThreadPoolExecutor(4) as pool:
        list(pool.map(post, range(BATCHES)))


with tempfile.TemporaryDirectory() as data:
    port = os.environ.setdefault("PORT", "8091")
    os.environ.update(PROGRAM=str(PROJECT / "tmp/main"), URL=f"http://127.0.0.1:{port}", DATA=data)
    run(post_with_keys)
