#!/usr/bin/env -S python3 -B
"""A largest ratio takes about as long whether its hosts first report at one step or at many."""
from harness import ask, at, best_times, call, longest_labels, post, run

HOSTS = STEPS = 500

# The seconds between one host's first sample and the next host's.
GAPS = {"together": 0, "staggered": 60}
PADDING = longest_labels(14)


def post_hosts():
    # Each host brings a label of its own, which changes the labels that tell sources apart.
    for metric, gap in GAPS.items():
        call("PATCH", f"/metrics/{metric}", {"stale_after_seconds": 86_400})
        post([
            {"metric": metric, "time": at(60 + host * gap), "value": 1,
             "labels": {"host": f"h{host}", f"own{host}": "v", **PADDING}}
            for host in range(HOSTS)
        ])


def divide_by_itself(metric):
    total = {"metric": metric, "aggregate": "sum"}
    assert ask(STEPS, select=total, divide_by=total) == [[1] * STEPS]


def check_that_staggering_costs_little():
    together, staggered = best_times(lambda: divide_by_itself("together"), lambda: divide_by_itself("staggered"))
    assert staggered < 10 * together, f"{staggered:.3f} s at many steps, and {together:.3f} s at one"


run(post_hosts, check_that_staggering_costs_little)
