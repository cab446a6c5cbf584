#!/usr/bin/env -S python3 -B
"""Runs README.md's own commands to start the server, take a backup and restore it."""
import json

from readme import commands_after, run_in_shell


def post(value, time):
    samples = [{"metric": "cpu", "time": time, "value": value, "labels": {"host": "a"}}]
    return f"api $WRITE /samples --json '{json.dumps({'samples': samples})}'"


def points(answer):
    return [(point["value"], point["live"]) for point in json.loads(answer)["groups"][0]["points"]]


FIRST, LATER = "2027-01-01T00:00:00Z", "2027-01-01T00:01:00Z"
QUERY = {"select": {"metric": "cpu", "aggregate": "sum"}, "start": FIRST, "end": LATER, "step_seconds": 60}
ASK = f"api $READ /query --json '{json.dumps(QUERY)}'"

HARMS = [
    "rm -r data",
    "kill -9 $SERVER; wait $SERVER || true; rm -r data",
    "kill -9 $SERVER; wait $SERVER || true; truncate -s 100 data/state.[01]",
]

for harm in HARMS:
    _, _, first, _, later, _, _, restored, again, at_end = run_in_shell([
        commands_after("## Running it"),
        commands_after("The administrator issues a token"),
        post(20, FIRST),
        commands_after("**To take a backup,**"),
        post(30, LATER),
        harm,
        commands_after("**To restore one,**"),
        ASK,
        post(40, LATER),
        ASK,
    ])

    for receipt in [first, later, again]:
        assert json.loads(receipt) == {"recorded": 1, "refused": []}, receipt
    assert points(restored) == [(20, 1), (20, 1)]
    assert points(at_end) == [(20, 1), (40, 1)]
