#!/usr/bin/env -S python3 -B
"""Sends the largest batches and queries to the built server, which is killed in between."""
import json

from harness import LARGEST_CAP, ask, at, call, longest_labels, post, run

HOSTS, MINUTES = 1000, 500
OTHER_LABELS = {chr(97 + i): "v" for i in range(15)}


def post_largest():
    # Every host reports the minute's number, each at its own second of that minute.
    for first in range(0, MINUTES, 5):
        post([
            {"metric": "cpu", "time": at(minute * 60 + 1 + host % 59), "value": minute,
             "labels": {"host": f"h{host}", "rack": f"r{host % 25}"}}
            for minute in range(first, first + 5) for host in range(HOSTS)
        ])

    longest = longest_labels(16)
    post([{"metric": "m" * 64, "time": at(i), "value": 1e100, "labels": longest} for i in range(500)])

    call("PATCH", "/metrics/wide", {"max_series": LARGEST_CAP})
    for first in range(0, LARGEST_CAP, 5000):
        post([
            {"metric": "wide", "time": at(0), "value": 1,
             "labels": {"host": f"h{host}", "region": "eu", "tier": "web"}}
            for host in range(first, first + 5000)
        ])

    call("PATCH", "/metrics/labeled", {"max_series": LARGEST_CAP})
    for first in range(0, LARGEST_CAP, 1000):
        post([
            {"metric": "labeled", "time": at(0), "value": 1, "labels": {"host": f"h{host}", **OTHER_LABELS}}
            for host in range(first, first + 1000)
        ])


def post_most_faults():
    def with_bad_labels(count):
        return {"labels": {f"{i:x}": 0 for i in range(count)}}

    good = {"metric": "sound", "time": at(0), "value": 1}
    for invalid in [[with_bad_labels(80)] * 4999, [with_bad_labels(300_000)], [with_bad_labels(300_000)["labels"]]]:
        reply = call("POST", "/samples", {"samples": invalid + [good]})
        receipt = json.loads(reply)
        assert receipt["recorded"] == 1 and len(receipt["refused"]) == len(invalid)
        assert len(reply) < 1000 * len(invalid)


def ask_largest():
    cpu = {"metric": "cpu", "aggregate": "average"}
    minutes = list(range(MINUTES))
    assert ask(MINUTES, select=cpu) == [minutes]
    assert ask(MINUTES, select=cpu, by=["host"]) == [minutes] * HOSTS
    assert ask(250, select=cpu, divide_by=cpu, by=["host"]) == [[None] + [1] * 249] * HOSTS
    [seconds] = ask(11_000, 1, select={**cpu, "labels": {"rack": "r0"}})
    assert seconds[::60] == minutes[:184]
    assert ask(1, select={"metric": "m" * 64, "aggregate": "sum"}) == [[1e100]]
    assert len(json.loads(call("GET", "/metrics/cpu/series?limit=1000"))["items"]) == HOSTS

    wide = {"metric": "wide", "aggregate": "sum"}
    assert ask(5, select=wide) == [[LARGEST_CAP] * 5]
    assert ask(2, select=wide, divide_by=wide) == [[1, 1]]
    one_host = {**wide, "labels": {"host": "h0"}}
    assert ask(4, select=one_host, divide_by=wide) == [[1 / LARGEST_CAP] * 4]

    # The most groups, each with the most labels, come close to a request's limit on memory.
    labeled = {"metric": "labeled", "aggregate": "sum"}
    assert ask(5, select=labeled, by=["host", *OTHER_LABELS]) == [[1] * 5] * LARGEST_CAP


def ask_largest_spans():
    peak = {"metric": "cpu", "aggregate": "max", "within_step": "max"}
    counted = {"metric": "cpu", "aggregate": "sum", "within_step": "increase"}
    assert ask(MINUTES, select=peak, by=["host"]) == [list(range(MINUTES))] * HOSTS
    assert ask(2, MINUTES * 60, select=counted) == [[0, HOSTS * (MINUTES - 1)]]
    assert ask(250, select=counted, divide_by=counted, by=["host"]) == [[None] + [1] * 249] * HOSTS

    wide = {"metric": "wide", "aggregate": "sum", "within_step": "average"}
    assert ask(2, 120, select=wide, divide_by=wide) == [[1, 1]]
    labeled = {"metric": "labeled", "aggregate": "min", "within_step": "min"}
    assert ask(5, 61, select=labeled, by=["host", *OTHER_LABELS]) == [[1] * 5] * LARGEST_CAP


def ask_largest_without_data():
    # These steps come before any sample, and few numbers take more digits to write than this one.
    number = -1.2345678901234567e-100
    before = {"start": at(-MINUTES * 60), "end": at(-60)}
    cpu = {"metric": "cpu", "aggregate": "sum", "if_no_data": number}
    assert ask(MINUTES, select=cpu, by=["host"], **before) == [[number] * MINUTES] * HOSTS

    no_host = {**cpu, "labels": {"host": "none"}}
    rates = ask(MINUTES, select=no_host, divide_by=cpu, by=["host"], **before)
    assert rates == [[1] * MINUTES] * HOSTS

    labeled = {**cpu, "metric": "labeled"}
    most_groups = ask(5, select=labeled, by=["host", *OTHER_LABELS], start=at(-300), end=at(-60))
    assert most_groups == [[number] * 5] * LARGEST_CAP


run(post_largest, post_most_faults, ask_largest, ask_largest_spans, ask_largest_without_data)
