#!/usr/bin/env -S python3 -B
"""A series that has gone silent costs a query little, however often it reported before."""
from harness import ask, at, best_times, post, run

HOSTS, STEPS = 450, 1100

# The number of samples that each host sends, all between the first two steps.
BURSTS = {"calm": 1, "busy": 50}


def post_bursts():
    for metric, count in BURSTS.items():
        for second in range(119 - count, 119):
            post([
                {"metric": metric, "time": at(second), "value": 1, "labels": {"host": f"h{host}"}}
                for host in range(HOSTS)
            ])


def ask_about(metric):
    answer = ask(STEPS, select={"metric": metric, "aggregate": "sum"})
    assert answer == [[None] + [HOSTS] * 5 + [None] * (STEPS - 6)]


def check_that_bursts_cost_little():
    calm, busy = best_times(lambda: ask_about("calm"), lambda: ask_about("busy"))
    assert busy < 25 * calm, f"{busy:.3f} s after a burst, and {calm:.3f} s without"


run(post_bursts, check_that_bursts_cost_little)
