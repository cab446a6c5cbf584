#!/usr/bin/env -S python3 -B
"""Asks about the most samples that a query's spans may have, and then about one more.

Run it after `stet build`. It needs 2 GB of disk.
"""
import concurrent.futures
import os

import by_hand
from harness import Refused, ask, at, fresh_store, post, run

HOSTS, SAMPLES, PER_HOUR = 200, 50_000, 240

# The first step is at 60 s, so this is just inside its span.
FIRST_SECOND = 60 - 3600 + 15

# Each sample's value is its number, and these are the last of each hour.
PEAKS = [min(first + PER_HOUR, SAMPLES) - 1 for first in range(0, SAMPLES, PER_HOUR)]


def sample(host, number):
    return {"metric": "cpu", "time": at(FIRST_SECOND + 15 * number), "value": number,
            "labels": {"host": f"h{host}"}}


def cpu(within_step):
    return {"metric": "cpu", "aggregate": "max", "within_step": within_step}


def hourly(within_step, **fields):
    return ask(len(PEAKS), 3600, select=cpu(within_step), **fields)


def expect_too_many(within_step, **fields):
    try:
        hourly(within_step, **fields)
    except Refused as refusal:
        assert refusal.status == 400 and "too_many_samples" in str(refusal), refusal
    else:
        raise AssertionError("the query was answered")


def post_samples():
    for first in range(0, SAMPLES, 25):
        post([sample(host, number) for number in range(first, first + 25) for host in range(HOSTS)])


def ask_at_the_limit():
    assert hourly("max", by=["host"]) == [PEAKS] * HOSTS
    assert hourly("min") == [[0] + PEAKS[:-1]]
    assert sum(hourly("increase")[0]) == SAMPLES - 1
    assert hourly("average")[0][1:-1] == [peak - 120.5 for peak in PEAKS[1:-1]]
    assert hourly("max", divide_by=cpu("latest")) == [[1] * (len(PEAKS) - 1) + [None]]
    expect_too_many("max", divide_by={**cpu("max"), "labels": {"host": "h0"}})


def ask_while_agents_post():
    with concurrent.futures.ThreadPoolExecutor(max_workers=12) as pool:
        answers = [pool.submit(hourly, "max") for _ in range(4)]

        def keep_posting(host):
            number = 0
            while not all(answer.done() for answer in answers):
                post([{**sample(host, number), "metric": "load"}])
                number += 1

        list(pool.map(keep_posting, range(8)))
    assert all(answer.result() == [PEAKS] for answer in answers)


def ask_for_a_week():
    assert ask(7 * 24, 3600, select=cpu("max")) == [PEAKS[:7 * 24]]


def ask_past_the_limit():
    post([sample(0, SAMPLES)])
    expect_too_many("max")
    assert hourly("latest") == [PEAKS[:-1] + [None]]


with fresh_store():
    run(post_samples, ask_at_the_limit, ask_while_agents_post, ask_past_the_limit)

    # The week's times and values alone would take twice this much.
    os.environ.update(STET_MEMORY="64M")
    run(ask_for_a_week)
