#!/usr/bin/env -S python3 -B
"""A store that's full of series has to keep recording and answering as its samples pile up.

slow/five_days.py does the same with more memory, and five days of samples.
"""
from filling import check_full_store

check_full_store("96M", least_series=7000, batches=1800, batches_per_query=300)
