#!/usr/bin/env -S python3 -B
"""Agents invent series until a small server is full. Existing series have to keep recording."""
import concurrent.futures
import json
import os
import pathlib
import tempfile
import time

from harness import Refused, ask, at, call, post, run, start_server

HOSTS = 1000
MEMORY_MIB = 256

# Each series' other labels, and how many such series go in a batch.
SHAPES = {
    "no other labels": ({}, 4000),
    "ordinary labels": ({f"label_{i}": "an-ordinary-value" for i in range(8)}, 4000),
    "the most labels": ({chr(97 + i): "v" for i in range(15)}, 4000),
    "a few long labels": ({chr(97 + i): "v" * 130 for i in range(4)}, 2000),
    "the longest labels": ({chr(97 + i) * 64: '"' * 200 for i in range(15)}, 250),
}


def cpu(host, second):
    return {"metric": "cpu", "time": at(second), "value": 1, "labels": {"host": f"h{host}"}}


def post_alone(samples):
    return json.loads(call("POST", "/samples", {"samples": samples}))


def post_in_crowd(samples):
    """Many large batches at once run a small server short of memory, but only while they last."""
    for _ in range(100):
        try:
            return post_alone(samples)
        except Refused as refusal:
            if refusal.status not in (500, 503, 507):
                raise
            time.sleep(0.1)
    return post_alone(samples)


def invent_series(send, agent, labels, count):
    """Posts new series until some are refused. Each batch ends with a series that exists."""
    for batch in range(1000):
        invented = [
            {"metric": f"m{agent}-{batch}-{i // HOSTS}", "time": at(0), "value": 1,
             "labels": {"host": f"h{i}", **labels}}
            for i in range(count)
        ]
        refused = send(invented + [cpu(0, -1 - agent * 1000 - batch)])["refused"]
        assert all(it["index"] < count and it["reason"] == "store_full" for it in refused), refused
        if refused:
            return (batch + 1) * count - len(refused)
    raise AssertionError("the server never filled up")


def fill(agents, labels, count):
    post([cpu(host, 0) for host in range(HOSTS)])
    send = post_alone if agents == 1 else post_in_crowd
    with concurrent.futures.ThreadPoolExecutor(agents) as pool:
        stored = sum(pool.map(lambda agent: invent_series(send, agent, labels, count), range(agents)))

    stored += invent_series(post_alone, agents, labels, count)  # This takes any room that's left.
    print(f"{stored} series were stored")
    assert stored >= 5 * count, "new series were refused too soon"


def record_and_ask(first):
    for second in range(first, first + 20):
        post([cpu(host, second) for host in range(HOSTS)])
    assert ask(100, 1, select={"metric": "cpu", "aggregate": "sum"}, by=["host"]) == [[1] * 100] * HOSTS


def check_room_for_samples():
    """Samples come to need about two fifths of the memory, and queries stop once 70% is in use."""
    server = start_server()
    try:
        status = pathlib.Path(f"/proc/{server.pid}/status").read_text()
    finally:
        server.kill()
        server.wait()
    used_mib = int(status.split("RssAnon:")[1].split()[0]) // 1024
    print(f"{used_mib} MiB are in use at the start")
    assert used_mib <= MEMORY_MIB * 0.3, "the series leave too little memory for their samples"


for shape, (labels, count) in SHAPES.items():
    for agents in [1, 16]:
        def fill_up():
            fill(agents, labels, count)
            record_and_ask(1)

        def after_restart():
            invent_series(post_alone, agents + 1, labels, count)  # A restart mustn't make too much room.
            record_and_ask(21)

        print(f"{shape}, {agents} at a time")
        with tempfile.TemporaryDirectory() as data:
            os.environ.update(DATA=data, STET_MEMORY=f"{MEMORY_MIB}M")
            run(fill_up, after_restart)
            check_room_for_samples()
