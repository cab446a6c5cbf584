"""Starts the built server and calls it, for the scripts here and in slow/. It isn't a test itself.

The environment's PROGRAM, PORT and URL say which program to run, and where.
"""
import contextlib
import datetime
import json
import os
import subprocess
import tempfile
import time
import unittest.mock
import urllib.error
import urllib.request

ADMIN_TOKEN = "the-administrators-token"
START = datetime.datetime(2026, 1, 1, tzinfo=datetime.timezone.utc)
LARGEST_CAP = 100_000
opener = urllib.request.build_opener(urllib.request.ProxyHandler({}))


class Refused(Exception):
    def __init__(self, status, detail):
        super().__init__(f"{status} for {detail}")
        self.status = status


def call(method, path, body=None, headers={}):
    request = urllib.request.Request(
        os.environ["URL"] + path,
        method=method,
        data=None if body is None else json.dumps(body).encode(),
        headers={"authorization": f"Bearer {ADMIN_TOKEN}", "content-type": "application/json", **headers},
    )
    try:
        with opener.open(request, timeout=60) as reply:
            return reply.read()
    except urllib.error.HTTPError as refusal:
        raise Refused(refusal.code, f"{method} {path}: {refusal.read()}")


def start_server():
    server = subprocess.Popen([os.environ["PROGRAM"]], env={**os.environ, "ADMIN_TOKEN": ADMIN_TOKEN})
    for _ in range(600):
        try:
            call("GET", "/healthz")
            return server
        except OSError:
            time.sleep(0.1)
    server.kill()
    raise AssertionError("the server didn't start")


def at(seconds):
    return (START + datetime.timedelta(seconds=seconds)).isoformat()


def send_batch(samples):
    """Returns the batch's receipt."""
    return json.loads(call("POST", "/samples", {"samples": samples}))


def post(samples):
    """Sends a batch that has to be recorded whole."""
    receipt = send_batch(samples)
    assert receipt == {"recorded": len(samples), "refused": []}, receipt


def ask(steps, step_seconds=60, **fields):
    """Returns each group's values. The first step is at 60 s, unless `fields` has a start and an end."""
    began = time.monotonic()
    times = {"start": at(60), "end": at(60 + (steps - 1) * step_seconds), "step_seconds": step_seconds}
    reply = call("POST", "/query", {**times, **fields})
    print(f"{time.monotonic() - began:.2f} s, {len(reply)} bytes: {steps} steps of {fields}")
    return [[point["value"] for point in group["points"]] for group in json.loads(reply)["groups"]]


def longest_labels(count):
    """A quote takes two bytes in a series' key, so these labels make the longest one."""
    return {chr(97 + i) * 64: '"' * 200 for i in range(count)}


def best_times(*jobs):
    """Returns how many seconds each job takes. Each is judged by its best run, since the machine may be busy."""
    def seconds_for(job):
        began = time.monotonic()
        job()
        return time.monotonic() - began

    runs = [[seconds_for(job) for job in jobs] for _ in range(7)]
    return [min(times) for times in zip(*runs)]


@contextlib.contextmanager
def fresh_store(**settings):
    """The servers that start inside this share a new data folder, and have these environment variables."""
    with tempfile.TemporaryDirectory() as data, unittest.mock.patch.dict(os.environ, DATA=data, **settings):
        yield


def run(*phases):
    """Calls each phase with a server of its own, which is then killed. They all use the same data."""
    for phase in phases:
        server = start_server()
        try:
            began = time.monotonic()
            phase()
            print(f"{time.monotonic() - began:.2f} s: {phase.__name__}")
        finally:
            server.kill()
            server.wait()
