#!/usr/bin/env -S python3 -B
"""Posts five days of samples to a store that's full of series, and then to one that isn't.

Run it after `stet build`. It takes about 20 minutes, and needs 2 GB of disk.
"""
import by_hand
from filling import carry_on, check_full_store, pile_up, post_cpu
from harness import at, fresh_store, post, run

BATCHES, BATCHES_PER_QUERY = 28_800, 1200


def samples_leave_room_for_series():
    post_cpu(0)
    pile_up(BATCHES, BATCHES_PER_QUERY)
    post([{"metric": "before_restart", "time": at(0), "value": 1}])


def after_restart():
    carry_on(BATCHES)
    post([{"metric": "after_restart", "time": at(0), "value": 1}])


check_full_store("256M", least_series=20_000, batches=BATCHES, batches_per_query=BATCHES_PER_QUERY)
with fresh_store(STET_MEMORY="256M"):
    run(samples_leave_room_for_series, after_restart)
