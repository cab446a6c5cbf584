#!/usr/bin/env -S python3 -B
"""A store that's full of series has to keep recording and answering as its samples pile up.

slow/five_days.py does the same with more memory, and five days of samples.
"""
import json
import os
import tempfile

from harness import at, call, post, run

HOSTS = 1000
DAY = 24 * 3600
ORDINARY = {f"label_{i}": "an-ordinary-value" for i in range(8)}


def post_cpu(number):
    time = at(15 * number)
    post([{"metric": "cpu", "time": time, "value": host % 100, "labels": {"host": f"h{host}"}}
          for host in range(HOSTS)])


def fill():
    """Posts new series until some are refused, and returns how many were taken."""
    for batch in range(1000):
        samples = [{"metric": f"m{batch}", "time": at(0), "value": 1, "labels": {"host": f"h{host}", **ORDINARY}}
                   for host in range(1000)]
        receipt = json.loads(call("POST", "/samples", {"samples": samples}))
        if receipt["refused"]:
            assert all(it["reason"] == "store_full" for it in receipt["refused"])
            return batch * 1000 + receipt["recorded"]
    raise AssertionError("the server never filled up")


def check_first_day(last_batch):
    query = {"select": {"metric": "cpu", "aggregate": "average"}, "start": at(0), "end": at(DAY), "step_seconds": 300}
    [group] = json.loads(call("POST", "/query", query))["groups"]
    assert [(point["value"], point["live"]) for point in group["points"]] == [
        (49.5, HOSTS) if second <= 15 * last_batch + 300 else (None, 0) for second in range(0, DAY + 1, 300)
    ]


def pile_up(memory, batches, batches_per_query, least_series=None):
    """Fills the store first, unless `least_series` is None. It then has to have room at the end."""
    def record():
        post_cpu(0)
        if least_series is not None:
            taken = fill()
            print(f"{taken} series were taken")
            assert taken >= least_series, "new series were refused too soon"
        for number in range(1, batches + 1):
            post_cpu(number)
            if number % batches_per_query == 0:
                check_first_day(number)
        if least_series is None:
            post([{"metric": "before_restart", "time": at(0), "value": 1}])

    def after_restart():
        check_first_day(batches)
        for number in range(batches + 1, batches + 6):
            post_cpu(number)
        if least_series is None:
            post([{"metric": "after_restart", "time": at(0), "value": 1}])

    with tempfile.TemporaryDirectory() as data:
        os.environ.update(DATA=data, STET_MEMORY=memory)
        run(record, after_restart)


if __name__ == "__main__":
    pile_up("96M", batches=1800, batches_per_query=300, least_series=7000)
