#!/usr/bin/env -S python3 -B
"""Agents fill a small server with series of each shape, alone and in a crowd.

New series have to be refused in time, but not too soon, and existing ones have to keep recording.
"""
import concurrent.futures
import pathlib
import time

from filling import HOSTS, ORDINARY_LABELS, cpu, invent_series
from harness import Refused, ask, fresh_store, longest_labels, post, run, send_batch, start_server

MEMORY_MIB = 256

# Each series' other labels, and how many such series go in a batch.
SHAPES = {
    "no other labels": ({}, 4000),
    "ordinary labels": (ORDINARY_LABELS, 4000),
    "the most labels": ({chr(97 + i): "v" for i in range(15)}, 4000),
    "a few long labels": ({chr(97 + i): "v" * 130 for i in range(4)}, 2000),
    "the longest labels": (longest_labels(15), 250),
}


def send_in_crowd(samples):
    """Many large batches at once run a small server short of memory, but only while they last."""
    for _ in range(100):
        try:
            return send_batch(samples)
        except Refused as refusal:
            if refusal.status not in (500, 503, 507):
                raise
            time.sleep(0.1)
    return send_batch(samples)


def fill(agents, labels, count):
    post([cpu(host, 0) for host in range(HOSTS)])
    send = send_batch if agents == 1 else send_in_crowd
    with concurrent.futures.ThreadPoolExecutor(agents) as pool:
        stored = sum(pool.map(lambda agent: invent_series(labels, count, agent, send), range(agents)))

    stored += invent_series(labels, count, agent=agents)  # This takes any room that's left.
    print(f"{stored} series were stored")
    assert stored >= 5 * count, "new series were refused too soon"


def record_and_ask(first):
    for second in range(first, first + 20):
        post([cpu(host, second) for host in range(HOSTS)])
    assert ask(100, 1, select={"metric": "cpu", "aggregate": "sum"}, by=["host"]) == [[1] * 100] * HOSTS


def check_room_for_samples():
    """Samples come to need about two fifths of the memory, and queries stop once 70% is in use."""
    server = start_server()
    try:
        status = pathlib.Path(f"/proc/{server.pid}/status").read_text()
    finally:
        server.kill()
        server.wait()
    used_mib = int(status.split("RssAnon:")[1].split()[0]) // 1024
    print(f"{used_mib} MiB are in use at the start")
    assert used_mib <= MEMORY_MIB * 0.3, "the series leave too little memory for their samples"


for shape, (labels, count) in SHAPES.items():
    for agents in [1, 16]:
        def fill_up():
            fill(agents, labels, count)
            record_and_ask(1)

        def after_restart():
            invent_series(labels, count, agent=agents + 1)  # A restart mustn't make too much room.
            record_and_ask(21)

        print(f"{shape}, {agents} at a time")
        with fresh_store(STET_MEMORY=f"{MEMORY_MIB}M"):
            run(fill_up, after_restart)
            check_room_for_samples()
