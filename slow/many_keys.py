#!/usr/bin/env -S python3 -B
"""One write token posts more batches, each with its own idempotency key, than the store keeps keys.

Run it after `stet build`.
"""
import concurrent.futures
import json

import by_hand
from harness import at, call, fresh_store, run

BATCHES = 100_100


def post_with_keys():
    token = json.loads(call("POST", "/tokens", {"name": "agents", "scope": "write"}))["token"]

    def post(number):
        batch = {"samples": [{"metric": "cpu", "time": at(number), "value": 1}]}
        headers = {"authorization": f"Bearer {token}", "idempotency-key": f"batch-{number}"}
        assert json.loads(call("POST", "/samples", batch, headers)) == {"recorded": 1, "refused": []}

    with concurrent.futures.ThreadPoolExecutor(4) as pool:
        list(pool.map(post, range(BATCHES)))


with fresh_store():
    run(post_with_keys)
