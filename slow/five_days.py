#!/usr/bin/env -S python3 -B
"""Posts five days of samples to a store that's full of series, and then to one that isn't.

Run it after `stet build`. It takes about 20 minutes, and needs 2 GB of disk.
"""
import by_hand
from full_store import pile_up

pile_up("256M", batches=28_800, batches_per_query=1200, least_series=20_000)
pile_up("256M", batches=28_800, batches_per_query=1200)
